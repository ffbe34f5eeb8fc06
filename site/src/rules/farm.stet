// The farm's fields, in the order that they're meant to be played.
import ./field { Barn, Field, Pond, barn_depth }
import ./landscape { Landform }
import ./shapes { Line, Patch }
import ./vector { Vector }

pub table Place | title: Str {
  home_paddock  | "Home Paddock"
}

pub table advice(place: Place) -> Str {
  :home_paddock => "It's downhill all the way, and the valley does some of the steering. Point each bale at the barn door and give it a good shove."
}

pub fn Place.field(self) -> Field {
  match self {
    :home_paddock => home_paddock()
  }
}

const west = Vector(-1.0, 0.0)
const fence_section_length = 4.0

fn at(x: Int, y: Int) -> Vector { Vector(F64(x), F64(y)) }

fn lay_out(
  land: [Landform],
  barn: Barn,
  bales: [Vector],
  fences: [Line] = [],
  ponds: [Pond] = [],
  mud: [Patch] = [],
  molehills: [Vector] = [],
  trees: [Vector] = [],
) -> Field {
  barn_floor = Patch(barn.point(barn_depth / 2.0, 0.0), 5.0, 5.0)
  ground = landscape.shape(land, [barn_floor] + ponds.map(pond => pond.water))
  fence_sections = fences.flat_map(fence => fence.divide(fence_section_length))
  Field { ground, barn, bales, fence_sections, ponds, mud, molehills, trees }
}

fn home_paddock() -> Field {
  lay_out(
    [:tilt(Vector(-0.055, 0.0)), :hill(at(40, 1), 15.0, 2.6), :hill(at(30, 52), 16.0, 2.4)],
    Barn { door: at(69, 25), outward: west },
    [at(24, 25), at(13, 16), at(10, 35)],
    fences: [Line(at(60, 2), at(62, 17)), Line(at(62, 33), at(65, 48))],
    ponds: [Pond { name: "Horse Pond", water: Patch(at(53, 39), 5.0, 4.0) }],
    molehills: [at(47, 13), at(50, 15), at(38, 37)],
    trees: [at(5, 5), at(72, 8), at(75, 43), at(70, 45)],
  )
}
