import test_tabs { css, open_blank_tab }
import ./helpers { fates, open_game, pick_field, play_perfect_day, play_poor_day, settings, shove }

with test_tabs

test "a field keeps its best day, through a worse one and a reload" {
  set_time_limit(2m)
  tab = open_game()
  play_poor_day(tab)
  tab.click("Try again")
  play_perfect_day(tab)
  tab.click("Try again")
  play_poor_day(tab)
  tab.reload()
  tab.click("Fields")
  expect tab.texts(css(".best"))[..2] == ["Best £120 ★★★", "Not yet finished"]
  expect tab.is_visible("3 of 24 stars")
}

test "two tabs that play at once each keep their record" {
  set_time_limit(2m)
  (first, second) = (open_game(), open_game())
  pick_field(second, "Sidelong")
  for bearing in [79, 62, 53] {
    shove(first, 90, 100)
    shove(second, bearing, 85)
  }

  first.click("See the field")
  first.click("Fields")
  expect first.is_visible("6 of 24 stars")
}

test "leaving with the fifth bale rolling starts a smaller field afresh, and that's remembered" {
  tab = open_game()
  pick_field(tab, "The Long Way Home")
  tab.click("Bale 5 Waiting")
  tab.click("Push!")
  pick_field(tab, "Gate Close")
  expect fates(tab) == ["Waiting", "Waiting", "Waiting"]
  tab.reload()
  expect tab.texts(css("h2")) == ["Gate Close"]
}

test "picking the field that's under way keeps the day so far" {
  tab = open_game()
  shove(tab, 90, 100)
  pick_field(tab, "Home Paddock")
  expect fates(tab) == ["In the barn", "Waiting", "Waiting"]
}

test "a diary that can't be read doesn't stop the game" {
  tab = open_blank_tab()
  tab.store(:local, "hay-bale-diary", `{"place":"the_moon"}`)
  tab.visit("/")
  expect tab.texts(css("h2")) == ["Home Paddock"]
}

test "picking the same field in the evening keeps the aims" {
  set_time_limit(2m)
  tab = open_game()
  play_perfect_day(tab)
  tab.click("See the field")
  pick_field(tab, "Home Paddock")
  expect fates(tab) == ["Waiting", "Waiting", "Waiting"] and settings(tab) == ["90° E", "100%"]
}

test "a best day that was edited by hand, to the greatest loss there is, can still be shown" {
  tab = open_blank_tab()
  diary = `{"bests":{"home_paddock":{"takings":-9223372036854775808,"stars":0}}}`
  tab.store(:local, "hay-bale-diary", diary)
  tab.visit("/")
  tab.click("Fields")
  expect tab.texts(css(".best"))[0] == "Best −£9223372036854775808 ☆☆☆"
}
