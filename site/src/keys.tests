import test_tabs { BrowserTab, css, role, wait }
import ./helpers {
  Hand, chosen_bale, click_with, fates, finish_roll, open_game, pick_field, play_perfect_day,
  settings, shove_bale,
}

with test_tabs

test "a bale can be chosen, aimed and pushed with the keys, even after a button was clicked" {
  tab = open_game()
  tab.click("Start over")
  for key in ["n", "n", "shift+right", "left", "left", "up", "up", "down"] { tab.press(key) }
  expect settings(tab) == ["88° E", "52%"]
  tab.press("space")
  expect fates(tab) == ["Waiting", "Waiting", "Rolling"]
  tab.press("r")
  expect fates(tab) == ["Waiting", "Waiting", "Waiting"]
}

test "N goes round the bales that are waiting, and passes over one that has gone" {
  tab = open_game()
  shove_bale(tab, 2, 90, 100)
  expect fates(tab)[1] == "In the barn" and chosen_bale(tab) == "Bale 1"
  for next in ["Bale 3", "Bale 1", "Bale 3"] {
    tab.press("n")
    expect chosen_bale(tab) == next
  }
}

test "holding Space pushes just one bale, and the keys can't steer it" {
  tab = open_game()
  tab.key_down("space")
  for key in ["shift+left", "n"] { tab.press(key) }
  expect settings(tab) == ["90° E", "50%"]
  finish_roll(tab)
  tab.key_repeat("space")
  expect fates(tab) == ["In the barn", "Waiting", "Waiting"]
}

test "a slider keeps its own arrow keys" {
  tab = open_game()
  tab.press_in("Strength", "right")
  expect settings(tab) == ["90° E", "51%"]
}

test "Space pushes after a click on Start over, or on a bale in the list" {
  tab = open_game()
  tab.click("Start over")
  tab.press("space")
  expect fates(tab) == ["Rolling", "Waiting", "Waiting"]
  tab.click("Start over")
  tab.click("Bale 2 Waiting")
  tab.press("space")
  expect fates(tab) == ["Waiting", "Rolling", "Waiting"]
}

test "Space pushes after a click on Mute, or on a field" {
  tab = open_game()
  tab.click("Mute")
  tab.press("space")
  expect fates(tab) == ["Rolling", "Waiting", "Waiting"] and tab.is_visible("Unmute")
  pick_field(tab, "The Scarp")
  tab.press("space")
  expect fates(tab) == ["Rolling", "Waiting", "Waiting"] and not tab.is_visible(role(:dialog))
  expect tab.texts(css("h2")) == ["The Scarp"]
}

test "Space opens Help that was reached by Tab, and pushes nothing" {
  tab = open_game()
  for _ in 0..3 { tab.press("tab") }
  tab.press("space")
  expect tab.is_visible(role(:dialog, "How to play"))
  expect fates(tab) == ["Waiting", "Waiting", "Waiting"]
  tab.press("space")
  expect fates(tab) == ["Waiting", "Waiting", "Waiting"]
}

// Space sends the chosen bale, and no button takes it as well.
fn expect_space_only_pushes(tab: BrowserTab) {
  header = tab.texts(css("header button"))
  chosen = chosen_bale(tab)
  tab.press("space")
  expect tab.texts(css(".fate-rolling b")) == [chosen]
  expect tab.texts(css("header button")) == header and not tab.is_visible(role(:dialog))
}

// The buttons are read from the page, so one that's added later is tried too.
test "after a click or a tap on any button, Space pushes, even if the button had the focus" {
  set_time_limit(2m)
  (tab, hand, had_focus) = (open_game(), each(Hand.all), each(true, false))
  for index in 0..tab.count(css("button:enabled")) {
    button = tab.texts(css("button:enabled"))[index]
    if had_focus { tab.focus(button) }
    click_with(tab, hand, button)
    if tab.is_visible(role(:dialog)) { click_with(tab, hand, "Close") }
    if fates(tab).has("Rolling") {
      click_with(tab, hand, "Hurry")
      finish_roll(tab)
    }

    expect_space_only_pushes(tab)
    tab.press("r")
  }
}

test "after a click on the button that opened a dialog, Space pushes, however that was closed" {
  tab = open_game()
  for (opener, key) in [("Help", "escape"), ("Help", "space"), ("Fields", "enter")] {
    tab.click(opener)
    tab.press(key)
    expect_space_only_pushes(tab)
    tab.press("r")
  }
}

test "after a click that closed a dialog, Space pushes, though the keyboard opened it" {
  tab = open_game()
  for (opener, closer) in [("Help", "Close"), ("Fields", css(".place", showing: "Sidelong"))] {
    tab.press_in(opener, "enter")
    tab.click(closer)
    expect_space_only_pushes(tab)
    tab.press("r")
  }
}

test "after a click that left the evening report, Space pushes" {
  set_time_limit(2m)
  tab = open_game()
  play_perfect_day(tab)
  tab.press("escape")
  tab.press_in("Read the report", "enter")
  tab.click(css("dialog button", text: each("Try again", "Next field", "Take back")))
  expect_space_only_pushes(tab)
}

test "a button that's reached by the keyboard keeps its Space and Enter, after a click too" {
  (tab, key) = (open_game(), each("space", "enter"))
  tab.click("Start over")
  for _ in 0..12 {
    if not tab.is_focused("Mute") { tab.press("shift+tab") }
  }

  for label in ["Unmute", "Mute"] {
    tab.press(key)
    expect tab.is_focused(label)
  }

  tab.press("shift+tab")
  for is_open in [true, false, true] {
    tab.press(key)
    expect tab.is_visible(role(:dialog)) == is_open
  }

  expect fates(tab) == ["Waiting", "Waiting", "Waiting"]
}

test "Space doesn't push while a dialog is open, even after a click on its words" {
  tab = open_game()
  tab.click(each("Help", "Fields"))
  tab.click(css("dialog h2"))
  tab.press("space")
  expect fates(tab) == ["Waiting", "Waiting", "Waiting"]
}

test "a Space that has pushed doesn't go on to press a button in a dialog" {
  tab = open_game()
  tab.key_down("space")
  tab.click(each("Help", "Fields"))
  tab.key_repeat("space")
  tab.key_up("space")
  expect tab.is_visible(role(:dialog)) and fates(tab) == ["Rolling", "Waiting", "Waiting"]
}

test "a Space that has pushed doesn't go on to press a button that Tab reaches" {
  tab = open_game()
  tab.key_down("space")
  tab.focus("Start over")
  tab.key_repeat("space")
  tab.key_up("space")
  expect fates(tab) == ["Rolling", "Waiting", "Waiting"]
}

test "holding Space on the Push button pushes one bale, when it's let go" {
  tab = open_game()
  tab.focus("Push!")
  tab.key_down("space")
  for _ in 0..2 {
    tab.key_repeat("space")
    wait(10s)
  }

  tab.key_up("space")
  finish_roll(tab)
  expect fates(tab) == ["In the barn", "Waiting", "Waiting"]
}

test "a slider that's clicked keeps its arrows, and Space still pushes" {
  tab = open_game()
  tab.click("Strength")
  tab.press("right")
  expect settings(tab) == ["90° E", "56%"]
  expect_space_only_pushes(tab)
}

test "a tap on a button below the map doesn't scroll the page" {
  tab = open_game()
  tab.resize(390, 400)
  tab.focus("Bale 3 Waiting")
  before = tab.bounding_box(css("#map")).y
  tab.tap("Bale 3 Waiting")
  wait(500ms)
  expect before < 0.0 and tab.bounding_box(css("#map")).y == before
}

test "after a click on a button that's disabled, Space pushes" {
  tab = open_game()
  tab.focus("Mute")

  // In a wide window, Take back is at the end of the first row.
  tab.point_at(css(".go"), tab.bounding_box(css(".go")).width - 20.0, 20.0)
  tab.pointer_down()
  tab.pointer_up()
  expect_space_only_pushes(tab)
}
