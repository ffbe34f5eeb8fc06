import test_tabs
import ./helpers { fates, finish_roll, open_game, point_to, settings }

with test_tabs

test "a bale can be chosen, aimed and pushed with the keys, even after a button was clicked" {
  tab = open_game()
  tab.click("Start over")
  for key in ["n", "n", "shift+right", "left", "left", "up", "up", "down"] { tab.press(key) }
  expect settings(tab) == ["88° E", "52%"]
  tab.press("space")
  expect fates(tab) == ["Waiting", "Waiting", "Rolling"]
  tab.press("r")
  expect fates(tab) == ["Waiting", "Waiting", "Waiting"]
}

test "holding Space pushes just one bale, and the keys can't steer it" {
  tab = open_game()
  tab.key_down("space")
  for key in ["shift+left", "n"] { tab.press(key) }
  expect settings(tab) == ["90° E", "50%"]
  finish_roll(tab)
  tab.key_repeat("space")
  expect fates(tab) == ["In the barn", "Waiting", "Waiting"]
}

test "a slider keeps its own arrow keys" {
  tab = open_game()
  tab.press_in("Strength", "right")
  expect settings(tab) == ["90° E", "51%"]
}

test "a drag that outlasts its bale doesn't aim the next" {
  tab = open_game()
  point_to(tab, 50.0, 25.0)
  tab.pointer_down()
  tab.press("space")
  finish_roll(tab)
  point_to(tab, 13.0, 40.0)
  expect fates(tab)[0] == "In the barn" and settings(tab) == ["99° E", "50%"]
}
