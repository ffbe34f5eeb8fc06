// Draws each section of fence as it is now: standing, flattened or mended.
import ../rules/day { Day }
import ../rules/shapes { Line }
import ../rules/vector { Vector }
import ./colors { dark_brown, shadow }
import ./pen { Pen }

pub fn draw(pen: Pen, today: Day) {
  for index, section in today.field.fence_sections {
    if today.fences.is_down[index] {
      draw_splinters(pen, section)
    } else {
      draw_rails(pen, section)
      if today.fences.is_mended(index) { draw_battens(pen, section) }
    }
  }
}

fn draw_rails(pen: Pen, section: Line) {
  pen.placed(Vector(0.3, 0.3), 0.0, () => pen.lines([section], 0.35, shadow))
  pen.lines([section], 0.46, dark_brown)
  pen.lines([section], 0.26, "#fbf3df")
  for post in [section.from, section.to] {
    pen.disc(post, 0.36, dark_brown)
    pen.disc(post, 0.2, "#c9a573")
  }
}

// A mended section has two battens nailed across it.
fn draw_battens(pen: Pen, section: Line) {
  aside = (section.to - section.from).unit().right() * 0.7
  battens = [0.37, 0.63].map(share => Line(section.at(share) - aside, section.at(share) + aside))
  pen.lines(battens, 0.46, dark_brown)
  pen.lines(battens, 0.18, "#e9b45a")
}

fn draw_splinters(pen: Pen, section: Line) {
  aside = (section.to - section.from).unit().right()
  planks = [
    Line(section.at(0.05), section.at(0.32) + aside * 0.9),
    Line(section.at(0.95), section.at(0.7) - aside * 0.7),
    Line(section.at(0.4) - aside * 1.3, section.at(0.6) - aside * 0.9),
  ]

  pen.lines(planks, 0.34, "{dark_brown}88")
  pen.lines(planks, 0.18, "#e6d8b8")
}
