// The words that float up from bursts. They're laid out on the canvas as it's seen, in meters from
// its top left corner, since they stay upright when the field is turned.
import ../camera { Camera }
import ../rules/vector { Vector }
import ./bursts { Burst, lifetime }
import ./colors { cream }
import ./pen { Pen }

const letter_size = 2.0

// A caption and its halo are given this much room, which is plenty in a wide font.
const letter_width = 1.6
const line_height = 2.6

// A caption begins this far above its burst, and floats this much further before it has faded.
const clearance = 2.5
const rise = 2.0

data Caption { text: Text, middle: Vector, age: F64 }

fn width_of(text: Str) -> F64 { F64(text.char_count()) * letter_width }

spec fn overlap(first: Caption, second: Caption) -> Bool {
  reach = (width_of(first.text) + width_of(second.text)) / 2.0
  (first.middle.x - second.middle.x).abs() < reach
    and (first.middle.y - second.middle.y).abs() < line_height
}

fn lay_out(showing: [Burst], camera: Camera) -> List<Caption> {
  // Each burst that has words gets a caption of its own, and none covers another.
  claim result.map(it => it.text) == showing.map(it => it.caption).filter(it => it != "")
  claim every later in 0..result.size {
    every earlier in 0..later { not overlap(result[earlier], result[later]) }
  }

  var placed = List<Caption>()
  for burst in showing {
    if burst.caption != "" { placed.push(place(burst, camera, placed)) }
  }

  placed
}

// All captions rise at the same speed, so each makes way for the earlier ones just as it did when
// it began. It does that toward the middle of the map, where there's most room.
fn place(burst: Burst, camera: Camera, earlier: [Caption]) -> Caption {
  claim result.text == burst.caption and earlier.all(other => not overlap(other, result))

  start = start_of(burst, camera)
  step = if start.y < camera.size_in_meters().y / 2.0 { 0.25 } else { -0.25 }
  middle = start - Vector(0.0, rise * burst.age / lifetime)
  var caption = Caption { text: burst.caption, middle, age: burst.age }
  while earlier.any(other => is_in_the_way(other, caption)) { caption.middle.y += step }
  caption
}

// Near a hedge, a caption begins far enough in to stay on the map.
fn start_of(burst: Burst, camera: Camera) -> Vector {
  (spot, margin) = (camera.as_seen(burst.motion.position), width_of(burst.caption) / 2.0)
  Vector(
    min(max(spot.x, margin), camera.size_in_meters().x - margin),
    max(spot.y - clearance, rise + line_height / 2.0),
  )
}

fn is_in_the_way(other: Caption, caption: Caption) -> Bool {
  gap = other.middle - caption.middle
  gap.y.abs() < line_height and gap.x.abs() < (width_of(other.text) + width_of(caption.text)) / 2.0
}

pub fn draw(pen: Pen, showing: [Burst]) {
  for caption in lay_out(showing, pen.camera) {
    if caption.age >= lifetime { continue }
    spot = pen.camera.to_field(caption.middle * pen.camera.pixels_per_meter())
    pen.faded(
      min(3.0 * (1.0 - caption.age / lifetime), 1.0),
      () => pen.label(caption.text, spot, letter_size, "#5a2412", halo: cream),
    )
  }
}
