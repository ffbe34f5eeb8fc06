// The hills and hollows from which a field's ground is made.
import ./ground { Ground }
import ./shapes { Line, Patch }
import ./vector { Vector }

// A negative height turns a hill into a hollow, and a ridge into a valley. A bank is a step right
// across the field, with the high ground to the right of its line.
pub type Landform =
  | tilt(slope: Vector)
  | hill(top: Vector, radius: F64, height: F64)
  | ridge(crest: Line, width: F64, height: F64)
  | bank(middle: Line, width: F64, height: F64)

const base_height = 20.0

fn bell(distance: F64) -> F64 { (-distance * distance).exp() }

fn Landform.height_at(self, point: Vector) -> F64 {
  match self {
    :tilt(slope) => slope.dot(point - ground.extent / 2.0)
    :hill(top, radius, height) => height * bell(point.distance_to(top) / radius)
    :ridge(crest, width, height) =>
      height * bell(point.distance_to(crest.nearest_to(point)) / width)
    :bank(middle, width, height) => {
      uphill = (middle.to - middle.from).unit().right()
      height / 2.0 * ((point - middle.from).dot(uphill) / width).tanh()
    }
  }
}

fn natural_height(forms: [Landform], point: Vector) -> F64 {
  base_height + forms.sum(form => form.height_at(point))
}

// This eases from 1 inside the terrace to 0 some way outside it.
fn leveling(terrace: Patch, point: Vector) -> F64 {
  share = ((2.4 - terrace.remoteness(point)) / 1.4).clamp(0.0, 1.0)
  share * share * (3.0 - 2.0 * share)
}

// Adds up the landforms, and levels each terrace, as a pond or a barn needs.
pub fn shape(forms: [Landform], terraces: [Patch]) -> Ground {
  levels = terraces.map(terrace => natural_height(forms, terrace.center))
  Ground.survey(point => {
    var height = natural_height(forms, point)
    for index, terrace in terraces {
      height += (levels[index] - height) * leveling(terrace, point)
    }

    height
  })
}
