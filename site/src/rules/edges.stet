// A proof that along any edge of the mesh, a bale finds the ground rising evenly from one peg to
// the other. That's where a contour's points are. Rounding can put one on either side of its edge,
// or on any of the facets round a peg, so this shows that those all agree. None of this file runs.
import ./ground { Facet, Ground, Peg, facet_under, is_in_field }
import ./rounding { climb, is_at_finish, is_at_start, is_between }
import ./vector { Vector }

pub proof fn rises_evenly(land: Ground, facet: Facet, from: Peg, to: Peg, share: F64) {
  require facet.has_corner(from), facet.has_corner(to), 0.0 <= share <= 1.0

  spec point = from.position().toward(to.position(), share)
  spec millimeters = land.height_at(point) * 1000.0
  claim is_along(point, from, to, share, 1e-13)
  claim is_between(millimeters, land.height_of(from), land.height_of(to), share, 2e-4)

  spec under = facet_under(point)
  rounding.interpolates(from.column, to.column, share)
  rounding.interpolates(from.row, to.row, share)
  prove identical(millimeters, height_on(land, under, point))
  shares_the_edge(facet, under, from, to, share, point)
  if under.has_corner(from) and under.has_corner(to) {
    is_flat(land, under, from, to, share, point)
  } else {
    spec peg = if under.has_corner(from) { from } else { to }
    rounding.place_is_at_an_end(point.x, from.column, to.column, share)
    rounding.place_is_at_an_end(point.y, from.row, to.row, share)
    is_flat(land, under, peg, peg, share, point)
    rounding.height_is_at_an_end(millimeters, land.height_of(from), land.height_of(to), share)
  }
}

// The point is `share` of the way from one peg to the other, give or take `error` meters.
pub spec fn is_along(point: Vector, from: Peg, to: Peg, share: F64, error: F64) -> Bool {
  is_in_field(point)
    and is_between(point.x, from.column, to.column, share, error)
    and is_between(point.y, from.row, to.row, share, error)
}

// The height of a facet's plane at a point, in millimeters.
spec fn height_on(land: Ground, facet: Facet, point: Vector) -> F64 {
  (corner, slope) = (facet.corners().0, land.slope_of(facet))
  (east, south) = (point.x - F64(facet.column), point.y - F64(facet.row))
  (F64(land.height_of(corner)) / 1000.0 + (slope.x * east + slope.y * south)) * 1000.0
}

// Any facet that covers a point of an edge has both of its pegs, unless the point is at one end.
proof fn shares_the_edge(
  facet: Facet,
  other: Facet,
  from: Peg,
  to: Peg,
  share: F64,
  point: Vector,
) {
  require facet.has_corner(from), facet.has_corner(to)
  require is_along(point, from, to, share, 1e-13), other.covers(point)

  claim other.has_corner(from) or is_at_finish(share)
  claim other.has_corner(to) or is_at_start(share)

  spec (east, south) = (point.x - F64(other.column), point.y - F64(other.row))
  spec (from_east, to_east) = (from.column - other.column, to.column - other.column)
  spec (from_south, to_south) = (from.row - other.row, to.row - other.row)
  rounding.shifts(point.x, from.column, to.column, share, 1e-13, other.column)
  rounding.shifts(point.y, from.row, to.row, share, 1e-13, other.row)
  rounding.keeps_its_ends(east, from_east, to_east, share)
  rounding.keeps_its_ends(south, from_south, to_south, share)
  if other.is_north_east {
    rounding.keeps_its_side(east, south, (from_east, from_south), (to_east, to_south), share)
  } else {
    rounding.keeps_its_side(south, east, (from_south, from_east), (to_south, to_east), share)
  }
}

// Going by its slope, a facet rises evenly between any two of its own corners.
proof fn is_flat(land: Ground, facet: Facet, from: Peg, to: Peg, share: F64, point: Vector) {
  require facet.has_corner(from), facet.has_corner(to)
  require is_along(point, from, to, share, 2e-12), facet.covers(point)

  spec millimeters = height_on(land, facet, point)
  claim is_between(millimeters, land.height_of(from), land.height_of(to), share, 1e-4)

  spec (a, b, c) = facet.corners()
  spec rises = (land.height_of(b) - land.height_of(a), land.height_of(c) - land.height_of(b))
  spec (eastward, southward) = if facet.is_north_east { rises } else { (rises.1, rises.0) }
  spec (east, south) = (point.x - F64(facet.column), point.y - F64(facet.row))
  spec (from_east, to_east) = (from.column - facet.column, to.column - facet.column)
  spec (from_south, to_south) = (from.row - facet.row, to.row - facet.row)
  rounding.shifts(point.x, from.column, to.column, share, 2e-12, facet.column)
  rounding.shifts(point.y, from.row, to.row, share, 2e-12, facet.row)
  rounding.scales(east, from_east, to_east, share, eastward)
  rounding.scales(south, from_south, to_south, share, southward)
  rounding.adds(
    land.height_of(a),
    F64(eastward) / 1000.0 * east,
    F64(southward) / 1000.0 * south,
    (climb(eastward, from_east), climb(southward, from_south)),
    (climb(eastward, to_east), climb(southward, to_south)),
    share,
  )
}
