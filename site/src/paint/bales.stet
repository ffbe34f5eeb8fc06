// Draws the bales from above.
import browser
import math { tau }
import ../rules/bale { Bale }
import ../rules/day { Day }
import ../rules/motion { Motion, corner_radius, radius }
import ../rules/shapes { Line }
import ../rules/vector { Vector }
import ./colors { shadow }
import ./pen { Pen }

const outline = "#5d3d0c"
const shadow_offset = Vector(0.4, 0.4)
const corner = Vector(radius, radius)

// Steps of this angle spread things evenly round a circle, with no pattern to catch the eye.
pub const golden_angle = 2.39996

pub fn draw(pen: Pen, today: Day) {
  for index, bale in today.bales { draw_bale(pen, bale, index + 1) }
}

fn draw_bale(pen: Pen, bale: Bale, number: Int) {
  // Just a tipped bale stands on its end, and each is drawn where it is.
  claim draw_on_end.calls.size == if bale.fate == :tipped { 1 } else { 0 }
  claim draw_on_side.calls.size == if bale.fate is :tipped | :delivered { 0 } else { 1 }
  claim before draw_on_end(_, center) { identical(center, bale.motion.position) }
  claim before draw_on_side(_, lying) { identical(lying, bale.motion) }

  position = bale.motion.position
  match bale.fate {
    :waiting => {
      draw_on_side(pen, bale.motion)
      pen.label("{number}", position, 1.3, "#4a2c06")
    }
    :rolling | :stranded => draw_on_side(pen, bale.motion)
    :tipped => draw_on_end(pen, position)
    :sunk => {
      draw_on_side(pen, bale.motion)
      pen.disc(position, 1.8, "#74b7cf77")
      pen.ring(position, 1.8, 0.12, "#ffffffaa")
    }
    :delivered => return
  }
}

pub fn draw_on_side(pen: Pen, motion: Motion) {
  pen.placed(
    motion.position + shadow_offset,
    motion.heading,
    () => pen.rectangle(-corner, corner, shadow),
  )
  pen.placed(motion.position, motion.heading, () => {
    draw_barrel(pen)
    pen.lines(straws(motion.rolled / radius), 0.07, "#8a5c12aa")
    pen.lines(straws(motion.rolled / radius + 1.0), 0.06, "#fff3bdcc")

    twine = [-0.6, 0.6].map(y => Line(Vector(-radius, y), Vector(radius, y)))
    pen.lines(twine, 0.1, "#a8371f")
  })
}

fn draw_barrel(pen: Pen) {
  shading = pen.context.create_linear_gradient(-radius, 0, radius, 0)
  for index, color in ["#b07a1a", "#f0bf3e", "#ffdf75", "#f0bf3e", "#b07a1a"] {
    shading.add_color_stop(F64(index) / 4.0, color)
  }

  pen.context.begin_path()
  pen.context.round_rect(-radius, -radius, 2.0 * radius, 2.0 * radius, corner_radius)
  pen.context.fill_style = shading
  pen.context.fill()
  pen.stroke(0.12, outline)
}

// The straws that are on top, once the bale has turned through this angle.
fn straws(turned: F64) -> List<Line> {
  var seen = List<Line>()
  for index in 0..26 {
    angle = turned + F64(index) * golden_angle
    if angle.cos() < 0.2 { continue }
    start = Vector(angle.sin() * radius, F64(index) / 26.0 * 1.6 - 1.08)
    seen.push(Line(start, start + Vector(0.0, 0.6)))
  }

  seen
}

fn draw_on_end(pen: Pen, center: Vector) {
  pen.path([center, center + shadow_offset * 1.6], 2.0 * radius, shadow)
  pen.disc(center, radius, "#f5cf5f")
  pen.ring(center, radius, 0.12, outline)
  spiral = List.filled_by(80, index => {
    share = F64(index) / 80.0
    center + Vector.along(share * 3.5 * tau) * (share * radius)
  })

  pen.path(spiral, 0.1, "#a06c16")
}
