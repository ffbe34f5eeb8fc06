import ./aim { Aim }
import ./day { Day }
import ./motion { ticks_per_second }
import ./field { Barn, Field }
import ./ground { Ground }
import ./vector { Vector }

// An even slope with nothing on it, and its barn out of the way in the north-east corner.
pub fn bare_field(slope: Vector = Vector {}) -> Field {
  Field {
    ground: Ground.survey(point => point.dot(slope)),
    barn: Barn { door: Vector(70.0, 8.0), outward: Vector(-1.0, 0.0) },
    bales: [Vector(10.0, 25.0)],
  }
}

// Gives the first bales these pushes, in order. Each has to come to rest within a minute.
pub fn play(field: Field, aims: [Aim]) -> Day {
  var today = Day(field)
  for index, aim in aims {
    expect today.push(index, aim)
    for _ in 0..60 * ticks_per_second { _ = today.tick() }
    expect today.rolling_bale() is none
  }

  today
}
