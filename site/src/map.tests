import test_tabs { TestColor, css, open_tab, wait }
import ./helpers { fates, is_warning_red, land_color, open_game, pick_field, shove, shows_straw }
import ./rules/aim { Aim }
import ./rules/farm { Place }
import ./rules/ground { Ground }
import ./rules/helpers as rule_helpers { play }
import ./rules/vector { Vector }

with test_tabs

// Walks east, as a bale would, until the ground has fallen to this height.
fn descend_to(meters: F64, land: Ground, take point: Vector) -> Vector {
  while land.height_at(point) > meters { point.x += 0.01 }
  point
}

fn is_contour_ink(color: TestColor) -> Bool { color.g < 125 and color.r > color.g }

test "contours are drawn where a bale would find those heights, and not between them" {
  tab = open_tab("/")
  tab.resize(1280, 800, pixel_ratio: 2.0)
  wait(100ms)
  paddock = Place.home_paddock.field().ground
  for meters in [21.0, 20.0, 19.0] {
    on_line = descend_to(meters, paddock, Vector(3.0, 21.0))
    between = descend_to(meters - 0.12, paddock, on_line)
    expect is_contour_ink(land_color(tab, on_line))
    expect not is_contour_ink(land_color(tab, between))
  }
}

test "the pond and the barn are drawn where the field has them" {
  tab = open_tab("/")
  wait(100ms)
  water = land_color(tab, Vector(53.0, 41.0))
  roof = land_color(tab, Vector(73.0, 22.0))
  expect water.b > water.g > water.r
  expect roof.r > 2 * roof.g
}

test "a bale that crosses the scarp's red wedges aslant tips, and is drawn there all day" {
  tab = open_game()
  pick_field(tab, "The Scarp")
  wait(500ms)
  expect is_warning_red(land_color(tab, Vector(27.5, 24.5)))
  expect not is_warning_red(land_color(tab, Vector(10.5, 24.5)))

  spot = play(Place.the_scarp.field(), [Aim(70, 80)]).bales[0].motion.position
  expect not shows_straw(tab, spot)

  shove(tab, 70, 80)
  shove(tab, 102, 60)
  expect fates(tab) == ["On its end", "In the barn", "Waiting"] and shows_straw(tab, spot)
}

test "the map is drawn again for a sharper screen, though its size is the same" {
  tab = open_game()
  for (ratio, pixels) in [(1.0, "960"), (2.0, "1920")] {
    tab.resize(1280, 800, pixel_ratio: ratio)
    wait(500ms)
    expect tab.attribute(css("#land"), "width") == pixels
  }
}
