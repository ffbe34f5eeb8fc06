import ./field { Barn, Field }
import ./ground { Ground }
import ./vector { Vector }

// An even slope with nothing on it, and its barn out of the way in the north-east corner.
pub fn bare_field(slope: Vector = Vector {}) -> Field {
  Field {
    ground: Ground.survey(point => point.dot(slope)),
    barn: Barn { door: Vector(70.0, 8.0), outward: Vector(-1.0, 0.0) },
    bales: [Vector(10.0, 25.0)],
  }
}
