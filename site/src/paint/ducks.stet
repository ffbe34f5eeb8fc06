// Draws the ducks, which paddle round their pond until a bale drives them onto the bank.
import math { pi }
import ../rules/day { Day }
import ../rules/vector { Vector }
import ./pen { Pen }

pub fn draw(pen: Pen, today: Day, seconds: F64) {
  for index, pond in today.field.ponds {
    remoteness = if today.was_visited(index) { 1.35 } else { 0.7 }
    for place_in_line in 0..4 {
      angle = seconds * 0.15 + F64(index) - F64(place_in_line) * 0.42
      pen.placed(pond.water.point_at(angle, remoteness), angle + pi / 2.0, () => {
        if place_in_line == 0 {
          draw_duck(pen, 0.6, "#fffdf5")
        } else {
          draw_duck(pen, 0.34, "#ffe36b")
        }
      })
    }
  }
}

fn draw_duck(pen: Pen, size: F64, color: Str) {
  pen.oval(Vector {}, size * 1.2, size * 0.85, "#17475f44")
  pen.oval(Vector {}, size, size * 0.65, color)
  pen.oval(Vector(size * 1.4, 0.0), size * 0.35, size * 0.2, "#e8862a")
  pen.disc(Vector(size * 0.9, 0.0), size * 0.42, color)
}
