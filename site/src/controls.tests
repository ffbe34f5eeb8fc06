import test_tabs { wait }
import ./helpers {
  chosen_bale, fates, news, open_game, pick_field, set_sliders, settings, shove, shove_bale,
  shows_straw, tally,
}
import ./rules/vector { Vector }

with test_tabs

test "a good shove delivers a bale, and the next one is chosen" {
  tab = open_game()
  expect shows_straw(tab, Vector(24.9, 25.0))
  shove(tab, 90, 80)
  expect fates(tab) == ["In the barn", "Waiting", "Waiting"]
  expect news(tab) == "Bale 1 is home and dry."
  expect chosen_bale(tab) == "Bale 2"
  expect not shows_straw(tab, Vector(24.9, 25.0))
}

test "nothing can be aimed, chosen or pushed while a bale rolls" {
  tab = open_game()
  tab.double_click("Push!")
  expect fates(tab) == ["Rolling", "Waiting", "Waiting"]
  for control in ["Push!", "Bearing", "Strength"] { expect tab.is_disabled(control) }
  expect tab.is_disabled("Bale 2 Waiting")
}

test "bales go in any order, and each keeps its own aim" {
  tab = open_game()
  set_sliders(tab, 45, 33)
  tab.click("Bale 3 Waiting")
  shove(tab, 270, 10)
  expect fates(tab) == ["Waiting", "Waiting", "Stranded"]
  expect settings(tab) == ["45° NE", "33%"]
}

test "starting over in the middle of a roll puts the bale back, with its aim" {
  tab = open_game()
  set_sliders(tab, 92, 80)
  tab.click("Push!")
  wait(2s)
  tab.click("Start over")
  wait(10s)
  expect fates(tab) == ["Waiting", "Waiting", "Waiting"] and settings(tab) == ["92° E", "80%"]
  expect shows_straw(tab, Vector(24.9, 25.0))
}

test "hurrying speeds up one roll, and not the next" {
  tab = open_game()
  tab.click("Push!")
  tab.click("Hurry")
  wait(3s)
  expect fates(tab) == ["In the barn", "Waiting", "Waiting"]
  tab.click("Push!")
  wait(3s)
  expect fates(tab)[1] == "Rolling" and tab.is_enabled("Hurry")
}

test "the tally shows a loss as soon as a fence is down" {
  tab = open_game()
  shove(tab, 65, 100)
  expect tally(tab) == ["0/3", "2", "0", "−£30"]
}

test "a bale that gets home through a pond fetches half price, and the news says so" {
  set_time_limit(2m)
  tab = open_game()
  pick_field(tab, "Duck Bottom")
  shove_bale(tab, 4, 59, 100)
  expect news(tab) == "Bale 4 is home, but soggy hay fetches half price."
  expect tally(tab) == ["1/4", "0", "1", "£20"]
}
