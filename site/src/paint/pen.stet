// A canvas to draw on in meters, with the few shapes that the pictures are made of.
import browser
import math { tau }
import ../camera { Camera }
import ../rules/shapes { Line }
import ../rules/vector { Vector }
import ./colors { paper }

pub type Pen { pub context: CanvasRenderingContext2D, pub camera: Camera }

// Gives the canvas the camera's size, and wipes it.
pub fn Pen.on_blank(canvas: HTMLCanvasElement, camera: Camera) -> Pen? {
  (width, height) = (camera.width.to_int_clamped(), camera.height.to_int_clamped())
  if canvas.width != width { canvas.width = width }
  if canvas.height != height { canvas.height = height }

  context = try canvas.get_context("2d")
  context.reset_transform()
  context.clear_rect(0, 0, width, height)
  context.translate(camera.origin().x, camera.origin().y)
  context.rotate(camera.rotation())
  context.scale(camera.pixels_per_meter(), camera.pixels_per_meter())
  context.line_cap = :round
  context.line_join = :round
  Pen { context, camera }
}

// Draws with the origin at `position`, and the x axis turned to `angle`.
pub fn Pen.placed(self, position: Vector, angle: F64, draw: fn()) {
  @context.save()
  @context.translate(position.x, position.y)
  @context.rotate(angle)
  draw()
  @context.restore()
}

pub fn Pen.faded(self, opacity: F64, draw: fn()) {
  @context.global_alpha = opacity
  draw()
  @context.global_alpha = 1
}

fn Pen.fill(self, color: Str) {
  @context.fill_style = color
  @context.fill()
}

pub fn Pen.stroke(self, width: F64, color: Str) {
  @context.line_width = width
  @context.stroke_style = color
  @context.stroke()
}

fn Pen.follow(self, points: [Vector]) {
  @context.begin_path()
  for point in points { @context.line_to(point.x, point.y) }
}

pub fn Pen.oval(self, center: Vector, along: F64, across: F64, color: Str) {
  @context.begin_path()
  @context.ellipse(center.x, center.y, along, across, 0, 0, tau)
  @fill(color)
}

pub fn Pen.disc(self, center: Vector, radius: F64, color: Str) {
  @oval(center, radius, radius, color)
}

pub fn Pen.ring(self, center: Vector, radius: F64, width: F64, color: Str) {
  @context.begin_path()
  @context.arc(center.x, center.y, radius, 0, tau)
  @stroke(width, color)
}

pub fn Pen.rectangle(self, corner: Vector, opposite: Vector, color: Str) {
  @polygon([corner, Vector(opposite.x, corner.y), opposite, Vector(corner.x, opposite.y)], color)
}

pub fn Pen.polygon(self, corners: [Vector], color: Str) {
  @follow(corners)
  @fill(color)
}

pub fn Pen.path(self, points: [Vector], width: F64, color: Str) {
  @follow(points)
  @stroke(width, color)
}

pub fn Pen.lines(self, lines: [Line], width: F64, color: Str) {
  @context.begin_path()
  for line in lines {
    @context.move_to(line.from.x, line.from.y)
    @context.line_to(line.to.x, line.to.y)
  }

  @stroke(width, color)
}

// Browsers lay out tiny fonts badly, so text is set at this size and then scaled down to meters.
const font_pixels = 20.0

const usual_halo = "{paper}cc"

// Centered text that's `size` meters high, with a halo to set it off from the map.
pub fn Pen.label(self, text: Str, center: Vector, size: F64, color: Str, halo: Str = usual_halo) {
  @placed(center, -@camera.rotation(), () => {
    @context.scale(size / font_pixels, size / font_pixels)
    @context.font = "bold {font_pixels}px system-ui, sans-serif"
    @context.text_align = :center
    @context.text_baseline = :middle
    @context.line_width = font_pixels / 4.0
    @context.stroke_style = halo
    @context.stroke_text(text, 0, 0)
    @context.fill_style = color
    @context.fill_text(text, 0, 0)
  })
}
