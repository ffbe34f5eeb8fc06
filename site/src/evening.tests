import test_tabs { becomes_true, css, role, wait }
import ./helpers {
  aim_last_bale, chosen_bale, fates, finish_roll, is_drawn_over, land_color, open_game, pick_field,
  play_perfect_day, play_poor_day, reach_dusk, set_sliders, settings, shove, tally,
}
import ./rules/vector { Vector }

with test_tabs

test "the report lists the hay delivered, the fences flattened and the ponds visited" {
  set_time_limit(2m)
  tab = open_game()
  play_poor_day(tab)
  expect tab.texts(css("dialog tbody tr")) == [
    "Hay delivered: 1 of 3 1 dry at £40 £40",
    "Fences flattened: 1 £15 a section −£15",
    "Ponds visited: 1 Horse Pond",
  ]
  expect tab.texts(css(".total b")) == ["£25"] and tab.is_visible(role(:img, "1 of 3 stars"))

  tab.click("See the field")
  expect fates(tab) == ["In the barn", "Stranded", "In a pond"]
  expect tally(tab) == ["1/3", "1", "1", "£25"]

  // Reading it again doesn't charge for the fence again.
  tab.click("Read the report")
  expect tab.texts(css(".total b")) == ["£25"]
  tab.click("Try again")
  expect tally(tab) == ["0/3", "0", "0", "£0"] and not tab.is_visible(role(:dialog))
}

test "a perfect day leads on to the next field, with its own map and no old tracks" {
  set_time_limit(2m)
  tab = open_game()
  play_perfect_day(tab)
  expect tab.texts(css(".total b")) == ["£120"] and tab.is_visible(role(:img, "3 of 3 stars"))
  tab.click("Next field")
  wait(500ms)
  expect tab.texts(css("h2")) == ["Sidelong"] and settings(tab) == ["106° E", "50%"]
  low_pond = land_color(tab, Vector(43.0, 42.0))
  expect low_pond.b > low_pond.g
  expect not is_drawn_over(tab, Vector(45.0, 25.0))
}

test "a day with nothing delivered has no stars, and its main button is Try again" {
  set_time_limit(2m)
  tab = open_game()
  for _ in 0..3 { shove(tab, 270, 10) }
  expect fates(tab) == ["Stranded", "Stranded", "Stranded"]
  expect tab.texts(css("dialog .details")) == ["Not a wisp", "All standing", "Ducks undisturbed"]
  expect tab.texts(css(".total b")) == ["£0"] and tab.is_visible(role(:img, "0 of 3 stars"))
  expect tab.texts(css(".verdict")) == ["The farmer sighs, and goes to fetch the tractor."]
  expect tab.texts(css("dialog .primary")) == ["Try again"] and tab.is_focused("Try again")
  expect tab.is_visible("Next field")
}

test "a perfect day in the last field has no Next field, and Enter plays the same one again" {
  set_time_limit(2m)
  tab = open_game()
  pick_field(tab, "The Long Way Home")
  for (bearing, strength) in [(83, 85), (67, 95), (56, 100), (51, 80), (34, 100)] {
    shove(tab, bearing, strength)
  }

  expect tab.texts(css(".total b")) == ["£200"] and tab.is_visible(role(:img, "3 of 3 stars"))
  expect tab.texts(css("dialog button")) == ["See the field", "Take back", "Try again"]
  tab.press("enter")
  expect tab.texts(css("h2")) == ["The Long Way Home"] and fates(tab) == List.filled(5, "Waiting")
  expect chosen_bale(tab) == "Bale 1" and settings(tab) == ["83° E", "85%"]
}

test "the amounts aren't cut off on a phone" {
  set_time_limit(2m)
  tab = open_game()
  tab.resize(340, 700)
  play_poor_day(tab)
  frame = tab.bounding_box(role(:dialog))
  expect tab.bounding_boxes(css("td")).all(cell => cell.x + cell.width < frame.x + frame.width)
}

test "starting over just before the report opens calls it off" {
  set_time_limit(2m)
  tab = open_game()
  aim_last_bale(tab, 90)
  reach_dusk(tab)
  tab.click("Start over")
  wait(3s)
  expect not tab.is_visible(role(:dialog))
}

test "soggy hay and several ponds are spelled out" {
  report = Report {
    bales: 5,
    delivered_dry: 1,
    delivered_soggy: 3,
    sections_charged: 7,
    repairs: 105,
    ponds_visited: ["Duck Pond", "The Dip"],
  }

  expect entries(report).map(entry => "{entry.item} | {entry.details} | {entry.amount}") == [
    "Hay delivered: 4 of 5 | 1 dry at £40, 3 soggy at £20 | £100",
    "Fences flattened: 7 | £15 a section | −£105",
    "Ponds visited: 2 | Duck Pond, The Dip | ",
  ]
}

test "holding Space through the last roll doesn't skip the report" {
  set_time_limit(2m)
  tab = open_game()
  aim_last_bale(tab, 90)
  tab.key_down("space")
  finish_roll(tab)
  tab.key_repeat("space")
  tab.key_up("space")
  expect tab.texts(css("h2")) == ["Home Paddock", "Evening report"]
}

test "only a fresh press of a key leaves the report, and not one that was down as it opened" {
  set_time_limit(2m)
  (key, is_good_day) = (each("space", "enter"), each(true, false))
  tab = open_game()
  for _ in 0..2 {
    shove(tab, if is_good_day { 90 } else { 270 }, 100)
  }

  tab.click("Push!")
  tab.key_down(key)
  finish_roll(tab)
  for _ in 0..3 { tab.key_repeat(key) }
  tab.key_up(key)
  expect tab.is_visible("Evening report") and not fates(tab).has("Waiting")

  tab.press(key)
  expect fates(tab) == ["Waiting", "Waiting", "Waiting"]
  expect tab.texts(css("h2")) == [if is_good_day { "Sidelong" } else { "Home Paddock" }]
}

test "the report opens by itself just if it hasn't been read, on each evening" {
  set_time_limit(2m)
  tab = open_game()
  aim_last_bale(tab, 90)
  reach_dusk(tab)
  wait(each(0ms, 2s))
  if not tab.is_visible(role(:dialog)) { tab.click("Read the report") }
  if each(true, false) { tab.press("escape") } else { tab.click("See the field") }
  expect not becomes_true(3s, () => tab.is_visible(role(:dialog)))

  tab.click("Start over")
  play_perfect_day(tab)
  expect tab.is_visible(role(:dialog))
}

test "taking back closes the report until the day ends again, and the best day stands" {
  set_time_limit(2m)
  tab = open_game()
  play_perfect_day(tab)
  expect tab.texts(css(".total b")) == ["£120"] and tab.is_visible(role(:img, "3 of 3 stars"))
  tab.press("z")
  expect not tab.is_visible(role(:dialog)) and fates(tab)[2] == "Waiting" and tally(tab)[3] == "£80"

  shove(tab, 111, 100)
  expect tab.texts(css(".total b")) == ["£80"] and tab.is_visible(role(:img, "2 of 3 stars"))
  expect tab.has_text(role(:dialog), "Horse Pond")
  tab.click(css("dialog button", text: "Take back"))
  expect not tab.is_visible(role(:dialog))
  tab.click("Fields")
  tab.press("z")
  expect fates(tab) == ["In the barn", "In the barn", "Waiting"]
  expect tab.texts(css(".best"))[0] == "Best £120 ★★★"
}

test "taking back at dusk calls off the report, and each day that ends counts" {
  set_time_limit(2m)
  tab = open_game()
  for _ in 0..2 { shove(tab, 90, 100) }
  for (bearing, best) in [(111, "Best £80 ★★☆"), (90, "Best £120 ★★★")] {
    set_sliders(tab, bearing, 100)
    reach_dusk(tab)
    tab.click("Take back")
    expect not becomes_true(3s, () => tab.is_visible(role(:dialog)))
    tab.click("Fields")
    expect tab.texts(css(".best"))[0] == best
    tab.click("Close")
  }
}

test "Z is the only key of the game that works in the report, and only a fresh press of it" {
  set_time_limit(2m)
  tab = open_game()
  aim_last_bale(tab, 90)
  reach_dusk(tab)
  tab.focus("Take back")
  wait(2s)
  tab.click(css("dialog h2"))
  tab.press("r")
  expect tab.is_visible("Evening report")
  tab.key_down("z")
  tab.key_repeat("z")
  expect fates(tab) == ["In the barn", "In the barn", "Waiting"]

  // Space pushes, though a button had the focus before the report opened.
  tab.press("space")
  expect fates(tab)[2] == "Rolling"
  finish_roll(tab)
  tab.key_repeat("z")
  expect tab.is_visible("Evening report")
}

test "Z closes a report that has opened over Help, and then does nothing in Help" {
  set_time_limit(2m)
  tab = open_game()
  aim_last_bale(tab, 90)
  reach_dusk(tab)
  tab.click("Help")
  wait(2s)
  expect tab.is_visible("Evening report")
  for _ in 0..2 { tab.press("z") }
  expect fates(tab) == ["In the barn", "In the barn", "Waiting"]
  expect tab.texts(css("dialog h2")) == ["How to play"]
}
