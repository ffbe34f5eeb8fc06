// Draws the flying straw, splinters and spray that mark an event.
import ../rules/motion { Motion }
import ../rules/vector { Vector }
import ./bales { golden_angle }
import ./pen { Pen }
import ../rules/shapes { Line }

pub const lifetime = 1.4

// `reach` is how many meters the pieces fly.
pub table Cue | pieces: Int | reach: F64 | color: Str {
  shove       | 10          | 2.6        | "#d9a52e"
  thump       | 12          | 3.0        | "#d9a52e"
  crack       | 16          | 5.0        | "#6b4726"
  splash      | 30          | 4.6        | "#f2fbff"
  tip         | 20          | 3.6        | "#b07a1a"
  delivery    | 36          | 7.0        | "#ffd84d"
}

// `motion` is the bale's at the time, and `age` is in seconds.
pub data Burst { cue: Cue, motion: Motion, caption: Text, age: F64 = 0.0 }

// A burst that has faded is kept until they all have, or a caption would jump into its place.
pub fn grow_older(edit showing: List<Burst>, seconds: F64) {
  for edit burst in showing { burst.age += seconds }
  if showing.all(burst => burst.age >= lifetime) { showing.clear() }
}

pub fn draw(pen: Pen, burst: Burst) {
  if burst.age >= lifetime { return }
  left = 1.0 - burst.age / lifetime
  if burst.cue == :delivery { draw_going_in(pen, burst) }
  pen.faded(left * left, () => pen.lines(pieces(burst, 1.0 - left.powi(4)), 0.2, burst.cue.color))
}

fn pieces(burst: Burst, spread: F64) -> List<Line> {
  List.filled_by(burst.cue.pieces, index => {
    angle = F64(index) * golden_angle
    distance = 1.0 + (burst.cue.reach - 1.0) * spread * F64(index + 1) / F64(burst.cue.pieces)
    piece = burst.motion.position + Vector.along(angle) * distance
    Line(piece, piece + Vector.along(angle + spread * F64(index % 5)) * 0.5)
  })
}

// A delivered bale rolls on a little way, into the dark.
fn draw_going_in(pen: Pen, burst: Burst) {
  share = min(burst.age / 0.3, 1.0)
  position = burst.motion.position + burst.motion.velocity.unit() * (1.5 * share)
  pen.faded(1.0 - share, () => bales.draw_on_side(pen, Motion { ..burst.motion, position }))
}
