// Draws the flying straw, splinters and spray that mark an event.
import ../cues { Cue }
import ../rules/motion { Motion }
import ../rules/shapes { Line }
import ../rules/vector { Vector }
import ./bales { golden_angle }
import ./pen { Pen }

pub const lifetime = 1.4

// `reach` is how many meters the pieces fly.
data Spray { pieces: Int, reach: F64, color: Literal }

table spray_of(cue: Cue) -> Spray {
  :shove    => Spray { pieces: 10, reach: 2.6, color: "#d9a52e" }
  :thump    => Spray { pieces: 12, reach: 3.0, color: "#d9a52e" }
  :crack    => Spray { pieces: 16, reach: 5.0, color: "#6b4726" }
  :splash   => Spray { pieces: 30, reach: 4.6, color: "#f2fbff" }
  :tip      => Spray { pieces: 20, reach: 3.6, color: "#b07a1a" }
  :delivery => Spray { pieces: 36, reach: 7.0, color: "#ffd84d" }
}

// `motion` is the bale's at the time, and `age` is in seconds.
pub data Burst { cue: Cue, motion: Motion, caption: Text, age: F64 = 0.0 }

// A burst that has faded is kept until they all have, or a caption would jump into its place.
pub fn grow_older(edit showing: List<Burst>, seconds: F64) {
  for edit burst in showing { burst.age += seconds }
  if showing.all(burst => burst.age >= lifetime) { showing.clear() }
}

pub fn draw(pen: Pen, burst: Burst) {
  if burst.age >= lifetime { return }
  left = 1.0 - burst.age / lifetime
  if burst.cue == :delivery { draw_going_in(pen, burst) }
  spray = spray_of(burst.cue)
  lines = pieces(spray, burst.motion.position, 1.0 - left.powi(4))
  pen.faded(left * left, () => pen.lines(lines, 0.2, spray.color))
}

fn pieces(spray: Spray, center: Vector, spread: F64) -> List<Line> {
  List.filled_by(spray.pieces, index => {
    angle = F64(index) * golden_angle
    distance = 1.0 + (spray.reach - 1.0) * spread * F64(index + 1) / F64(spray.pieces)
    piece = center + Vector.along(angle) * distance
    Line(piece, piece + Vector.along(angle + spread * F64(index % 5)) * 0.5)
  })
}

// A delivered bale rolls on a little way, into the dark.
fn draw_going_in(pen: Pen, burst: Burst) {
  share = min(burst.age / 0.3, 1.0)
  position = burst.motion.position + burst.motion.velocity.unit() * (1.5 * share)
  pen.faded(1.0 - share, () => bales.draw_on_side(pen, Motion { ..burst.motion, position }))
}
