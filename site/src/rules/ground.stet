// The ground is a mesh of flat triangles, stretched between pegs that stand a meter apart. The
// bales roll on these triangles and the contours are cut from them, so the two can't disagree.
import ./vector { Vector }

pub const columns = 80
pub const rows = 50

// The size of every field, in meters.
pub const extent = Vector(F64(columns), F64(rows))

// Heights are whole numbers, so that it's never in doubt which side of a contour a peg is on.
pub type Millimeters = Int where -1_000_000 <= it <= 1_000_000

pub data Peg { column: Int, row: Int } where 0 <= column <= columns and 0 <= row <= rows

pub fn Peg.position(self) -> Vector { Vector(F64(@column), F64(@row)) }

// Each square of pegs is cut from its north-west corner to its south-east one, into two facets.
pub data Facet { column: Int, row: Int, is_north_east: Bool }
  where 0 <= column < columns and 0 <= row < rows

pub fn Facet.corners(self) -> (Peg, Peg, Peg) {
  (column, row) = (@column, @row)
  middle = if @is_north_east {
    Peg { column: column + 1, row }
  } else {
    Peg { column, row: row + 1 }
  }

  (Peg { column, row }, middle, Peg { column: column + 1, row: row + 1 })
}

pub spec fn Facet.has_corner(self, peg: Peg) -> Bool {
  (a, b, c) = @corners()
  peg == a or peg == b or peg == c
}

// The point is inside the triangle, or on its edge.
pub spec fn Facet.covers(self, point: Vector) -> Bool {
  (east, south) = (point.x - F64(@column), point.y - F64(@row))
  if @is_north_east { 0.0 <= south <= east <= 1.0 } else { 0.0 <= east <= south <= 1.0 }
}

// `corners` and `covers` describe the same triangle.
pub proof fn covers_just_its_corners(facet: Facet, peg: Peg) {
  claim facet.covers(peg.position()) == facet.has_corner(peg)

  prove F64(peg.column) - F64(facet.column) == F64(peg.column - facet.column)
  prove F64(peg.row) - F64(facet.row) == F64(peg.row - facet.row)
}

pub spec fn is_in_field(point: Vector) -> Bool {
  0.0 <= point.x <= F64(columns) and 0.0 <= point.y <= F64(rows)
}

// A point outside the field gets a facet at the edge.
pub fn facet_under(point: Vector) -> Facet {
  claim if is_in_field(point) { result.covers(point) }

  column = point.x.floor().to_int_clamped(0, columns - 1)
  row = point.y.floor().to_int_clamped(0, rows - 1)
  proof if is_in_field(point) {
    prove point.x - point.x.floor() <= 1.0 and point.y - point.y.floor() <= 1.0
    prove 0.0 <= point.x - F64(column) <= 1.0 by { cases point.x < F64(columns) }
    prove 0.0 <= point.y - F64(row) <= 1.0 by { cases point.y < F64(rows) }
  }

  Facet { column, row, is_north_east: point.x - F64(column) >= point.y - F64(row) }
}

const peg_count = (columns + 1) * (rows + 1)

pub type Ground { heights: List<Millimeters> } where heights.size == peg_count

// Measures a landscape at every peg. The landscape isn't kept, so nothing can consult it later.
pub fn Ground.survey(meters_at: fn(Vector) -> F64) -> Ground {
  heights = List<Millimeters>.filled_by(peg_count, index => {
    peg = Peg { column: index % (columns + 1), row: index / (columns + 1) }
    (meters_at(peg.position()) * 1000.0).round().to_int_clamped(-1_000_000, 1_000_000)
  })

  Ground { heights }
}

pub fn to_meters(millimeters: Int) -> F64 { F64(millimeters) / 1000.0 }

pub fn Ground.height_of(self, peg: Peg) -> Millimeters {
  @heights[peg.row * (columns + 1) + peg.column]
}

// A facet has one side that runs east and one that runs south. Its slope is the rise along each.
pub spec fn Ground.slope_of(self, facet: Facet) -> Vector {
  (first, middle, last) = facet.corners()
  (west, east) = if first.row == middle.row { (first, middle) } else { (middle, last) }
  (north, south) = if first.column == middle.column { (first, middle) } else { (middle, last) }
  Vector(
    F64(@height_of(east) - @height_of(west)) / 1000.0,
    F64(@height_of(south) - @height_of(north)) / 1000.0,
  )
}

// Points uphill. Its length is the rise in meters for each meter traveled.
pub fn Ground.slope_at(self, point: Vector) -> Vector {
  claim identical(result, @slope_of(facet_under(point)))

  @slope_on(facet_under(point))
}

pub fn Ground.slope_on(self, facet: Facet) -> Vector {
  (first, middle, last) = facet.corners()
  first_rise = to_meters(@height_of(middle) - @height_of(first))
  last_rise = to_meters(@height_of(last) - @height_of(middle))
  if facet.is_north_east { Vector(first_rise, last_rise) } else { Vector(last_rise, first_rise) }
}

// In meters.
pub fn Ground.height_at(self, point: Vector) -> F64 {
  (corner, _, _) = facet_under(point).corners()
  to_meters(@height_of(corner)) + @slope_at(point).dot(point - corner.position())
}

// The heights of the lowest peg and the highest.
pub fn Ground.range(self) -> (Millimeters, Millimeters) {
  claim every peg: Peg { result.0 <= @height_of(peg) <= result.1 }

  (@heights.min() else 0, @heights.max() else 0)
}
