import test_tabs { BrowserTab, TestColor, wait }
import ../helpers { is_warning_red, land_color, open_game, pick_field }
import ../rules/farm { Place }
import ../rules/field { Surface }

with test_tabs

fn is_water(color: TestColor) -> Bool { color.b > color.g > color.r }
fn is_earth(color: TestColor) -> Bool { color.r > color.g and color.g < 130 }
fn is_leaf(color: TestColor) -> Bool { color.g > color.r and color.b < 75 }
fn is_roof(color: TestColor) -> Bool { color.r > 2 * color.g }
fn is_doorway(color: TestColor) -> Bool { color.r < 60 and color.g < 40 }

// The edge of something is drawn between these two points. A contour or a reed may be drawn over
// either, so this tries a small triangle at each, which no one line can cover.
fn expect_edge(
  tab: BrowserTab,
  inside: Vector,
  outside: Vector,
  is_its_color: fn(TestColor) -> Bool,
) {
  step = (outside - inside).unit() * 0.25
  triangle = [Vector {}, step + step.right(), step - step.right()]
  expect triangle.any(corner => is_its_color(land_color(tab, inside - corner)))
  expect triangle.any(corner => not is_its_color(land_color(tab, outside + corner)))
}

// Goes out from the middle of a patch, to where a bale no longer feels it.
fn expect_drawn_as_felt(tab: BrowserTab, field: Field, middle: Vector, surface: Surface) {
  expect field.surface_at(middle) == surface
  for way in directions() {
    var edge = middle
    while field.surface_at(edge) == surface { edge += way * 0.01 }
    expect_edge(tab, edge - way * 0.3, edge + way * 0.3, color => if surface == :water {
      is_water(color)
    } else {
      is_earth(color)
    })
  }
}

fn directions() -> List<Vector> {
  List.filled_by(5, step => Vector.along(F64(step) * tau / 5.0))
}

fn expect_barn(tab: BrowserTab, barn: Barn) {
  middle = barn.point(barn_depth / 2.0, 0.0)
  for wall in barn.walls() {
    inward = (middle - wall.at(0.5)).unit() * 0.5
    expect barn.has(wall.at(0.4) + inward) and not barn.has(wall.at(0.4) - inward)
    expect_edge(tab, wall.at(0.4) + inward, wall.at(0.4) - inward, is_roof)
  }

  for across in [-4.0, 4.0] {
    expect_edge(tab, barn.point(0.3, across), barn.point(-0.3, across), is_doorway)
  }
}

test "in every field, whatever a bale can meet is drawn where it meets it" {
  set_time_limit(2m)
  place = each(Place.all)
  (tab, field) = (open_game(), place.field())
  pick_field(tab, place.title)
  wait(500ms)

  for molehill in field.molehills { expect_drawn_as_felt(tab, field, molehill, :molehill) }
  for patch in field.mud { expect_drawn_as_felt(tab, field, patch.center, :mud) }
  for pond in field.ponds { expect_drawn_as_felt(tab, field, pond.water.center, :water) }
  for tree in field.trees {
    for way in directions() {
      outside = tree + way * (tree_radius + 0.4)
      if field.trees.any(other => other.distance_to(outside) < tree_radius + 0.3) { continue }
      expect_edge(tab, tree + way * (tree_radius - 0.6), outside, is_leaf)
    }
  }

  for hedge in hedges {
    (spot, inward) = (hedge.at(0.5), (hedge.to - hedge.from).unit().right())
    expect_edge(
      tab,
      spot + inward * (hedge_width - 0.3),
      spot + inward * (hedge_width + 0.5),
      is_leaf,
    )
  }

  expect_barn(tab, field.barn)
}

// Points all over the north arrow and its N, and for a meter round them.
fn around_north_arrow() -> List<Vector> {
  List.filled_by(9 * 16, step => {
    north_arrow + Vector(F64(step % 9) * 0.4 - 1.6, F64(step / 9) * 0.4 - 3.5)
  })
}

test "in every field, the north arrow is drawn on open ground, away from any wedge or steep slope" {
  set_time_limit(2m)
  place = each(Place.all)
  (tab, field) = (open_game(), place.field())
  for spot in around_north_arrow() {
    expect field.ground.slope_at(spot).length() <= 0.25
    expect field.surface_at(spot) == :stubble and not field.barn.has(spot)
    expect (field.trees + field.bales).all(thing => thing.distance_to(spot) > tree_radius)
    expect field.fence_sections.all(fence => fence.nearest_to(spot).distance_to(spot) > 0.5)
  }

  pick_field(tab, place.title)
  wait(500ms)
  expect not around_north_arrow().any(spot => is_warning_red(land_color(tab, spot)))
  expect land_color(tab, north_arrow) == TestColor { r: 77, g: 51, b: 28, a: 255 }

  // No contour runs between the needle and its N.
  for step in -3..=3 {
    between = north_arrow + Vector(F64(step) * 0.2, -1.25)
    expect land_color(tab, between) == TestColor { r: 251, g: 245, b: 223, a: 255 }
  }
}
