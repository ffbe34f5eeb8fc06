import test_tabs { css, role }
import ./helpers { fates, finish_roll, open_game, pick_field, point_to, settings }

with test_tabs

test "a bale can be chosen, aimed and pushed with the keys, even after a button was clicked" {
  tab = open_game()
  tab.click("Start over")
  for key in ["n", "n", "shift+right", "left", "left", "up", "up", "down"] { tab.press(key) }
  expect settings(tab) == ["88° E", "52%"]
  tab.press("space")
  expect fates(tab) == ["Waiting", "Waiting", "Rolling"]
  tab.press("r")
  expect fates(tab) == ["Waiting", "Waiting", "Waiting"]
}

test "holding Space pushes just one bale, and the keys can't steer it" {
  tab = open_game()
  tab.key_down("space")
  for key in ["shift+left", "n"] { tab.press(key) }
  expect settings(tab) == ["90° E", "50%"]
  finish_roll(tab)
  tab.key_repeat("space")
  expect fates(tab) == ["In the barn", "Waiting", "Waiting"]
}

test "a slider keeps its own arrow keys" {
  tab = open_game()
  tab.press_in("Strength", "right")
  expect settings(tab) == ["90° E", "51%"]
}

test "a drag that outlasts its bale doesn't aim the next" {
  tab = open_game()
  point_to(tab, 50.0, 25.0)
  tab.pointer_down()
  tab.press("space")
  finish_roll(tab)
  point_to(tab, 13.0, 40.0)
  expect fates(tab)[0] == "In the barn" and settings(tab) == ["99° E", "50%"]
}

test "Space pushes after a click on Start over, or on a bale in the list" {
  tab = open_game()
  tab.click("Start over")
  tab.press("space")
  expect fates(tab) == ["Rolling", "Waiting", "Waiting"]
  tab.click("Start over")
  tab.click("Bale 2 Waiting")
  tab.press("space")
  expect fates(tab) == ["Waiting", "Rolling", "Waiting"]
}

test "Space pushes after a click on Mute, or on a field" {
  tab = open_game()
  tab.click("Mute")
  tab.press("space")
  expect fates(tab) == ["Rolling", "Waiting", "Waiting"] and tab.is_visible("Unmute")
  pick_field(tab, "The Scarp")
  tab.press("space")
  expect fates(tab) == ["Rolling", "Waiting", "Waiting"] and not tab.is_visible(role(:dialog))
  expect tab.texts(css("h2")) == ["The Scarp"]
}

test "Space opens Help that was reached by Tab, and pushes nothing" {
  tab = open_game()
  for _ in 0..3 { tab.press("tab") }
  tab.press("space")
  expect tab.is_visible(role(:dialog, "How to play"))
  expect fates(tab) == ["Waiting", "Waiting", "Waiting"]
  tab.press("space")
  expect fates(tab) == ["Waiting", "Waiting", "Waiting"]
}
