// Contour lines, which are made by slicing each facet of the ground at a level.
import ./edges
import ./ground { Facet, Ground, Millimeters, Peg }
import ./rounding
import ./vector { Vector }

// The rise from one contour to the next.
pub const interval: Millimeters = 250

// A contour passes between these two pegs, `share` of the way up from the lower one.
pub data Crossing { below: Peg, above: Peg, share: F64 }

pub fn Crossing.position(self) -> Vector { @below.position().toward(@above.position(), @share) }

// The straight piece of a contour that runs over one facet.
pub data Stroke { facet: Facet, from: Crossing, to: Crossing }

pub data Contour { level: Millimeters, strokes: List<Stroke> }

// The crossing is on an edge of the facet, at a point that's within a micron of the level.
spec fn is_on_level(land: Ground, facet: Facet, crossing: Crossing, level: Millimeters) -> Bool {
  (low, high) = (land.height_of(crossing.below), land.height_of(crossing.above))
  facet.has_corner(crossing.below)
    and facet.has_corner(crossing.above)
    and low < level <= high
    and (crossing.share * F64(high - low) - F64(level - low)).abs() <= 0.001
    and is_drawn_on_level(land, crossing, level)
}

// The point that's drawn is on the crossing's edge. A bale there, going by the facet that it's on
// and the slope that it feels, is within a micron of the level.
spec fn is_drawn_on_level(land: Ground, crossing: Crossing, level: Millimeters) -> Bool {
  opaque
  point = crossing.position()
  edges.is_along(point, crossing.below, crossing.above, crossing.share, 1e-13)
    and (land.height_at(point) * 1000.0 - F64(level)).abs() <= 0.001
}

proof fn meets_the_level(land: Ground, facet: Facet, crossing: Crossing, level: Millimeters) {
  spec low = land.height_of(crossing.below)
  spec high = land.height_of(crossing.above)

  require facet.has_corner(crossing.below), facet.has_corner(crossing.above), low < level <= high
  require identical(crossing.share, F64(level - low) / F64(high - low))

  claim is_drawn_on_level(land, crossing, level)

  rounding.divides(low, level, high, land.height_at(crossing.position()) * 1000.0)
  edges.rises_evenly(land, facet, crossing.below, crossing.above, crossing.share)
}

spec fn is_true_to(land: Ground, stroke: Stroke, level: Millimeters) -> Bool {
  is_on_level(land, stroke.facet, stroke.from, level)
    and is_on_level(land, stroke.facet, stroke.to, level)
    and (stroke.from.below, stroke.from.above) != (stroke.to.below, stroke.to.above)
}

spec fn spans(land: Ground, facet: Facet, level: Millimeters) -> Bool {
  (a, b, c) = facet.corners()
  (first, second, third) = (land.height_of(a), land.height_of(b), land.height_of(c))
  min(first, min(second, third)) < level <= max(first, max(second, third))
}

spec fn has_no_gap(land: Ground, strokes: [Stroke], facet: Facet, level: Millimeters) -> Bool {
  not spans(land, facet, level) or strokes.any(stroke => stroke.facet == facet)
}

// Where the level is met on the edge between two pegs that are on opposite sides of it.
fn cross(land: Ground, a: Peg, b: Peg, level: Millimeters) -> Crossing {
  (below, above) = if land.height_of(a) < level { (a, b) } else { (b, a) }
  (low, high) = (land.height_of(below), land.height_of(above))
  Crossing { below, above, share: F64(level - low) / F64(high - low) }
}

fn slice(land: Ground, facet: Facet, level: Millimeters) -> Stroke? {
  claim (result is not none) == spans(land, facet, level)
  claim if result is some(stroke) { stroke.facet == facet and is_true_to(land, stroke, level) }

  // The contour cuts off whichever corner is alone on its side of the level.
  (a, b, c) = facet.corners()
  sides = (land.height_of(a) < level, land.height_of(b) < level, land.height_of(c) < level)
  (alone, left, right) = match sides {
    (true, true, true) | (false, false, false) => return none
    (true, false, false) | (false, true, true) => (a, b, c)
    (false, true, false) | (true, false, true) => (b, c, a)
    (false, false, true) | (true, true, false) => (c, a, b)
  }

  (from, to) = (cross(land, alone, left, level), cross(land, alone, right, level))
  proof meets_the_level(land, facet, from, level)
  proof meets_the_level(land, facet, to, level)
  Stroke { facet, from, to }
}

pub fn trace_level(land: Ground, level: Millimeters) -> Contour {
  claim result.level == level
  claim every stroke in result.strokes { is_true_to(land, stroke, level) }
  claim every facet: Facet { has_no_gap(land, result.strokes, facet, level) }

  var strokes = List<Stroke>()
  for row in 0..ground.rows {
    // The facets that have been passed have no gaps.
    invariant every facet: Facet {
      if facet.row < row { has_no_gap(land, strokes, facet, level) }
    }

    for column in 0..ground.columns {
      invariant every facet: Facet {
        if (facet.row, facet.column) < (row, column) { has_no_gap(land, strokes, facet, level) }
      }

      north_east = Facet { column, row, is_north_east: true }
      south_west = Facet { column, row, is_north_east: false }
      if slice(land, north_east, level) is some(stroke) { strokes.push(stroke) }
      if slice(land, south_west, level) is some(stroke) { strokes.push(stroke) }
    }
  }

  Contour { level, strokes }
}

// Every contour of the ground, from the lowest up.
pub fn trace_all(land: Ground) -> List<Contour> {
  claim every contour in result {
    every stroke in contour.strokes { is_true_to(land, stroke, contour.level) }
  }

  claim every contour in result {
    every facet: Facet { has_no_gap(land, contour.strokes, facet, contour.level) }
  }

  // There's one at each quarter of a meter that the ground passes through, and none in between.
  claim every facet: Facet {
    every level: Millimeters {
      if level % 250 == 0 and spans(land, facet, level) { result.any(it => it.level == level) }
    }
  }

  claim every contour in result { contour.level % 250 == 0 }
  claim every i in 1..result.size { result[i].level == result[i - 1].level + 250 }

  (lowest, highest) = land.range()
  var found = List<Contour>()
  for step in lowest.floor_div(interval) + 1..=highest.floor_div(interval) {
    found.push(trace_level(land, step * interval))
  }

  found
}
