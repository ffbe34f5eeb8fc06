// A field is everything that stays the same through a day's work.
import ./ground { Ground }
import ./shapes { Line, Patch }
import ./vector { Vector }

pub const molehill_radius = 0.9
pub const tree_radius = 2.0
pub const hedge_width = 1.0
pub const barn_width = 10.0
pub const barn_depth = 7.0

// The whole of a barn's front is open. `outward` is the unit vector that points out of that door.
pub data Barn { door: Vector, outward: Vector }

// The point that's `inside` meters in from the door, and `across` meters from the middle.
pub fn Barn.point(self, inside: F64, across: F64) -> Vector {
  @door - @outward * inside + @outward.right() * across
}

pub fn Barn.corners(self) -> [Vector; 4] {
  side = barn_width / 2.0
  [@point(0.0, -side), @point(barn_depth, -side), @point(barn_depth, side), @point(0.0, side)]
}

pub fn Barn.walls(self) -> [Line; 3] {
  [a, b, c, d] = @corners()
  [Line(a, b), Line(b, c), Line(c, d)]
}

pub fn Barn.has(self, point: Vector) -> Bool {
  offset = @door - point
  0.0 < offset.dot(@outward) < barn_depth and offset.dot(@outward.right()).abs() < barn_width / 2.0
}

pub data Pond { name: Text, water: Patch }

pub data Field {
  ground: Ground,
  barn: Barn,
  // Where the bales lie in the morning.
  bales: List<Vector>,
  fence_sections: List<Line> = [],
  ponds: List<Pond> = [],
  mud: List<Patch> = [],
  molehills: List<Vector> = [],
  trees: List<Vector> = [],
}

// `drag` is how fast the surface slows a bale that has both ends on it, in meters a second squared.
pub table Surface | drag: F64 {
  stubble         | 0.55
  mud             | 3.6
  molehill        | 9.0
  water           | 6.0
}

pub fn Field.surface_at(self, point: Vector) -> Surface {
  if @ponds.any(pond => pond.water.has(point)) { return :water }
  if @molehills.any(molehill => molehill.distance_to(point) < molehill_radius) { return :molehill }
  if @mud.any(patch => patch.has(point)) { :mud } else { :stubble }
}
