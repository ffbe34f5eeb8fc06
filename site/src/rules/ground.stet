// The ground is a mesh of flat triangles, stretched between pegs that stand a meter apart. The
// bales roll on these triangles and the contours are cut from them, so the two can't disagree.
import ./vector { Vector }

pub const columns = 80
pub const rows = 50

// The size of every field, in meters.
pub const extent = Vector(F64(columns), F64(rows))

// Heights are whole numbers, so that it's never in doubt which side of a contour a peg is on.
pub type Millimeters = Int where -1_000_000 <= it <= 1_000_000

pub data Peg { column: Int, row: Int } where 0 <= column <= columns and 0 <= row <= rows

pub fn Peg.position(self) -> Vector { Vector(F64(@column), F64(@row)) }

// Each square of pegs is cut from its north-west corner to its south-east one, into two facets.
pub data Facet { column: Int, row: Int, is_north_east: Bool }
  where 0 <= column < columns and 0 <= row < rows

pub fn Facet.corners(self) -> (Peg, Peg, Peg) {
  (column, row) = (@column, @row)
  middle = if @is_north_east {
    Peg { column: column + 1, row }
  } else {
    Peg { column, row: row + 1 }
  }

  (Peg { column, row }, middle, Peg { column: column + 1, row: row + 1 })
}

// A point outside the field gets a facet at the edge.
fn facet_under(point: Vector) -> Facet {
  column = point.x.floor().to_int_clamped(0, columns - 1)
  row = point.y.floor().to_int_clamped(0, rows - 1)
  Facet { column, row, is_north_east: point.x - F64(column) >= point.y - F64(row) }
}

const peg_count = (columns + 1) * (rows + 1)

pub type Ground { heights: List<Millimeters> } where heights.size == peg_count

// Measures a landscape at every peg. The landscape isn't kept, so nothing can consult it later.
pub fn Ground.survey(meters_at: fn(Vector) -> F64) -> Ground {
  heights = List<Millimeters>.filled_by(peg_count, index => {
    peg = Peg { column: index % (columns + 1), row: index / (columns + 1) }
    (meters_at(peg.position()) * 1000.0).round().to_int_clamped(-1_000_000, 1_000_000)
  })

  Ground { heights }
}

pub fn to_meters(millimeters: Int) -> F64 { F64(millimeters) / 1000.0 }

pub fn Ground.height_of(self, peg: Peg) -> Millimeters {
  @heights[peg.row * (columns + 1) + peg.column]
}

// Points uphill. Its length is the rise in meters for each meter traveled.
pub fn Ground.slope_at(self, point: Vector) -> Vector {
  facet = facet_under(point)
  (first, middle, last) = facet.corners()
  first_rise = to_meters(@height_of(middle) - @height_of(first))
  last_rise = to_meters(@height_of(last) - @height_of(middle))
  if facet.is_north_east { Vector(first_rise, last_rise) } else { Vector(last_rise, first_rise) }
}

// In meters.
pub fn Ground.height_at(self, point: Vector) -> F64 {
  (corner, _, _) = facet_under(point).corners()
  to_meters(@height_of(corner)) + @slope_at(point).dot(point - corner.position())
}

// The heights of the lowest peg and the highest.
pub fn Ground.range(self) -> (Millimeters, Millimeters) {
  claim every peg: Peg { result.0 <= @height_of(peg) <= result.1 }

  (@heights.min() else 0, @heights.max() else 0)
}
