import test_tabs { BrowserTab, wait }
import ../helpers { color_on, fates, is_drawn_over, open_game, pick_field, set_sliders, shove }

with test_tabs

test "a bale leaves a track where it rolled" {
  tab = open_game()
  expect not is_drawn_over(tab, Vector(45.0, 25.0))
  shove(tab, 90, 100)
  expect is_drawn_over(tab, Vector(45.0, 25.0))
  expect not is_drawn_over(tab, Vector(45.0, 29.0))
}

fn are_on_tracks(tab: BrowserTab, spots: [Vector]) -> List<Bool> {
  wait(500ms)
  spots.map(spot => color_on(tab, "#tracks", spot).a > 0)
}

test "a track follows a rolling bale, outlasts a resize, and goes with its push or its day" {
  set_time_limit(2m)
  tab = open_game()
  spots = [Vector(26.0, 25.0), Vector(15.0, 16.0)]
  shove(tab, 90, 100)
  set_sliders(tab, 90, 100)
  tab.click("Push!")
  wait(1s)
  expect fates(tab)[1] == "Rolling" and are_on_tracks(tab, spots) == [true, true]
  tab.click("Take back")
  expect are_on_tracks(tab, spots) == [true, false]
  tab.resize(390, 800)
  expect are_on_tracks(tab, spots) == [true, false]
  if each(true, false) { tab.click("Start over") } else { pick_field(tab, "Sidelong") }
  expect are_on_tracks(tab, spots) == [false, false]
}
