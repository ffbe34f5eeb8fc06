import test_tabs { BrowserTab, TestColor, css, open_tab, wait }
import ./helpers {
  color_on, fates, is_warning_red, land_color, open_game, pick_field, set_sliders, shove,
  shows_straw,
}
import ./rules/aim { Aim }
import ./rules/day { Day }
import ./rules/farm { Place }
import ./rules/ground { Ground }
import ./rules/vector { Vector }

with test_tabs

// Walks east, as a bale would, until the ground has fallen to this height.
fn descend_to(meters: F64, land: Ground, take point: Vector) -> Vector {
  while land.height_at(point) > meters { point.x += 0.01 }
  point
}

fn is_contour_ink(color: TestColor) -> Bool { color.g < 125 and color.r > color.g }

test "contours are drawn where a bale would find those heights, and not between them" {
  tab = open_tab("/")
  tab.resize(1280, 800, pixel_ratio: 2.0)
  wait(100ms)
  paddock = Place.home_paddock.field().ground
  for meters in [21.0, 20.0, 19.0] {
    on_line = descend_to(meters, paddock, Vector(3.0, 21.0))
    between = descend_to(meters - 0.12, paddock, on_line)
    expect is_contour_ink(land_color(tab, on_line))
    expect not is_contour_ink(land_color(tab, between))
  }
}

test "the pond and the barn are drawn where the field has them" {
  tab = open_tab("/")
  wait(100ms)
  water = land_color(tab, Vector(53.0, 41.0))
  roof = land_color(tab, Vector(73.0, 22.0))
  expect water.b > water.g > water.r
  expect roof.r > 2 * roof.g
}

test "a bale that crosses the scarp's red wedges aslant tips, and is drawn there all day" {
  tab = open_game()
  pick_field(tab, "The Scarp")
  wait(500ms)
  expect is_warning_red(land_color(tab, Vector(27.5, 24.5)))
  expect not is_warning_red(land_color(tab, Vector(10.5, 24.5)))

  var expected = Day(Place.the_scarp.field())
  expect expected.push(0, Aim(70, 80))
  while expected.rolling_bale() is not none { _ = expected.tick() }
  spot = expected.bales[0].motion.position
  expect not shows_straw(tab, spot)

  shove(tab, 70, 80)
  shove(tab, 102, 60)
  expect fates(tab) == ["On its end", "In the barn", "Waiting"] and shows_straw(tab, spot)
}

test "only the section that was flattened is missing from the fence" {
  tab = open_game()
  (first, second) = (Vector(62.375, 34.875), Vector(63.125, 38.625))
  expect color_on(tab, "#action", first).a == 255

  // The valley bends this push north, into the first section.
  shove(tab, 110, 100)
  wait(2s)
  expect color_on(tab, "#action", first).a < 200 and color_on(tab, "#action", second).a == 255
}

test "the map is drawn again for a sharper screen, though its size is the same" {
  tab = open_game()
  for (ratio, pixels) in [(1.0, "960"), (2.0, "1920")] {
    tab.resize(1280, 800, pixel_ratio: ratio)
    wait(500ms)
    expect tab.attribute(css("#land"), "width") == pixels
  }
}

fn are_on_tracks(tab: BrowserTab, spots: [Vector]) -> List<Bool> {
  wait(500ms)
  spots.map(spot => color_on(tab, "#tracks", spot).a > 0)
}

test "a track follows a rolling bale, outlasts a resize, and goes with its push or its day" {
  set_time_limit(2m)
  tab = open_game()
  spots = [Vector(26.0, 25.0), Vector(15.0, 16.0)]
  shove(tab, 90, 100)
  set_sliders(tab, 90, 100)
  tab.click("Push!")
  wait(1s)
  expect fates(tab)[1] == "Rolling" and are_on_tracks(tab, spots) == [true, true]
  tab.click("Take back")
  expect are_on_tracks(tab, spots) == [true, false]
  tab.resize(390, 800)
  expect are_on_tracks(tab, spots) == [true, false]
  if each(true, false) { tab.click("Start over") } else { pick_field(tab, "Sidelong") }
  expect are_on_tracks(tab, spots) == [false, false]
}
