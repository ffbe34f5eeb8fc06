import test_tabs { TestColor, open_tab, wait }
import ./helpers { color_on }
import ./rules/ground { Ground }
import ./rules/vector { Vector }
import ./rules/farm { Place }

with test_tabs

// Walks east, as a bale would, until the ground has fallen to this height.
fn descend_to(meters: F64, land: Ground, take point: Vector) -> Vector {
  while land.height_at(point) > meters { point.x += 0.01 }
  point
}

fn is_contour_ink(color: TestColor) -> Bool { color.g < 125 and color.r > color.g }

test "contours are drawn where a bale would find those heights, and not between them" {
  tab = open_tab("/")
  tab.resize(1280, 800, pixel_ratio: 2.0)
  wait(100ms)
  paddock = Place.home_paddock.field().ground
  for meters in [21.0, 20.0, 19.0] {
    on_line = descend_to(meters, paddock, Vector(3.0, 21.0))
    between = descend_to(meters - 0.12, paddock, on_line)
    expect is_contour_ink(color_on(tab, "#land", on_line))
    expect not is_contour_ink(color_on(tab, "#land", between))
  }
}

test "the pond and the barn are drawn where the field has them" {
  tab = open_tab("/")
  wait(100ms)
  water = color_on(tab, "#land", Vector(53.0, 41.0))
  roof = color_on(tab, "#land", Vector(73.0, 22.0))
  expect water.b > water.g > water.r
  expect roof.r > 2 * roof.g
}
