// Draws what helps the player to aim: the farmer, the arrow, the forecast and earlier tries.
import browser
import ../rules/aim { Aim }
import ../rules/bale { Bale }
import ../rules/tries { Try }
import ../rules/vector { Vector }
import ./colors { cream, guide_blue, shadow }
import ./pen { Pen }

pub fn draw_arrow(pen: Pen, start: Vector, aim: Aim) {
  length = aim.arrow().length()
  pen.placed(start, aim.heading(), () => {
    neck = length - 1.5
    one_side = [Vector(0.0, 0.3), Vector(neck, 0.3), Vector(neck, 0.9), Vector(length, 0.0)]
    outline = one_side + one_side.reversed().map(point => Vector(point.x, -point.y))
    pen.path(outline, 0.3, cream)
    pen.polygon(outline, guide_blue)
  })
}

// The dots are evenly spaced in time, so they spread out where the bale would gather speed.
pub fn draw_forecast(pen: Pen, points: [Vector]) {
  for index, point in points {
    size = 0.24 - 0.1 * F64(index) / F64(points.size)
    pen.disc(point, size + 0.08, guide_blue)
    pen.disc(point, size, cream)
  }
}

// How each listed try is marked, from the newest. The lengths are in meters. They have letters,
// since the bales and the heights have numbers.
pub table Mark | letter: Str | width: F64 | dash: F64 | gap: F64 {
  bold         | "A"         | 0.42       | 1.0       | 0.0
  dashed       | "B"         | 0.32       | 1.0       | 0.8
  dotted       | "C"         | 0.26       | 0.1       | 0.6
}

// The contours show through this.
const try_ink = "{guide_blue}b0"

pub fn draw_tries(pen: Pen, tries: [Try]) {
  for age, attempt in reverse tries {
    mark = Mark.all[age]
    pen.context.set_line_dash([mark.dash, mark.gap])
    pen.path(attempt.path, mark.width, try_ink)
    pen.context.set_line_dash(List<F64>())
    if attempt.path.last() is some(end) { pen.ring(end, 0.6, 0.2, try_ink) }
  }
}

pub fn draw_letters(pen: Pen, tries: [Try], bales: [Bale]) {
  bumpers = bales.filter(it => it.is_bumper()).map(it => it.motion.position)
  for age, spot in letter_spots(tries, bumpers) {
    pen.disc(spot, 1.05, cream)
    pen.ring(spot, 1.05, 0.14, guide_blue)
    pen.label(Mark.all[age].letter, spot, 1.6, guide_blue)
  }
}

// A letter goes at the end of its path. Paths often end together, as in the barn or a pond, so it
// moves back along its own until it covers no letter or bale. If that's too short, it goes beside.
fn letter_spots(tries: [Try], bales: [Vector]) -> List<Vector> {
  var spots = List<Vector>()
  for attempt in tries {
    end = attempt.path[attempt.path.size - 1]
    beside = [1.1, -1.1, 0.0, 2.2, -2.2].map(
      turn => end + Vector.along(attempt.aim.heading() + turn) * 3.0
    )
    clear = (attempt.path.reversed() + beside).first_where(point => {
      is_clear_of(spots, point) and is_clear_of(bales, point)
    })

    spots.push(clear else end)
  }

  spots
}

fn is_clear_of(others: [Vector], point: Vector) -> Bool {
  others.all(other => other.distance_to(point) > 2.3)
}

// The farmer stands behind the bale, and leans further into a stronger push.
pub fn draw_farmer(pen: Pen, bale: Vector, aim: Aim) {
  effort = F64(aim.strength) / 100.0
  shoulders = -2.5 + 0.3 * effort
  heels = shoulders - 0.7 - 1.3 * effort
  pen.placed(bale, aim.heading(), () => {
    pen.oval(Vector((shoulders + heels) / 2.0, 0.2), 1.4, 0.95, shadow)
    for side in [-1.0, 1.0] {
      (hand, heel) = (Vector(-1.3, side * 0.7), Vector(heels + side * 0.25, side * 0.4))
      pen.oval(heel - Vector(0.15, 0.0), 0.36, 0.26, "#2c2118")
      pen.path([Vector(shoulders, side * 0.3), heel], 0.55, "#35608c")
      pen.path([Vector(shoulders, side * 0.8), hand], 0.42, "#c2402a")
      pen.disc(hand, 0.22, "#e8b48a")
    }

    hat = Vector(shoulders, 0.0)
    for (size, color) in [
      (0.8, "#7d5f26"), (0.73, "#f1dc9c"), (0.47, "#8f2f1f"), (0.37, "#f9ebba"),
    ] {
      pen.disc(hat, size, color)
    }
  })
}
