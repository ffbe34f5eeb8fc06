// What's in each field, and where. A field is 80 meters from west to east and 50 from north to
// south.
import ./field { Barn, Field, Pond, barn_depth }
import ./landscape { Landform }
import ./shapes { Line, Patch }
import ./vector { Vector }

const north = Vector(0.0, -1.0)
const east = Vector(1.0, 0.0)
const south = Vector(0.0, 1.0)
const west = Vector(-1.0, 0.0)
const fence_section_length = 4.0

fn at(x: Int, y: Int) -> Vector { Vector(F64(x), F64(y)) }

fn lay_out(
  land: [Landform],
  barn: Barn,
  bales: [Vector],
  fences: [Line] = [],
  ponds: [Pond] = [],
  mud: [Patch] = [],
  molehills: [Vector] = [],
  trees: [Vector] = [],
) -> Field {
  barn_floor = Patch(barn.point(barn_depth / 2.0, 0.0), 5.0, 5.0)
  ground = landscape.shape(land, [barn_floor] + ponds.map(pond => pond.water))
  fence_sections = fences.flat_map(fence => fence.divide(fence_section_length))
  Field { ground, barn, bales, fence_sections, ponds, mud, molehills, trees }
}

pub fn home_paddock() -> Field {
  lay_out(
    [:tilt(Vector(-0.055, 0.0)), :hill(at(40, 1), 15.0, 2.6), :hill(at(30, 52), 16.0, 2.4)],
    Barn { door: at(69, 25), outward: west },
    [at(24, 25), at(13, 16), at(10, 35)],
    fences: [Line(at(60, 2), at(62, 17)), Line(at(62, 33), at(65, 48))],
    ponds: [Pond { name: "Horse Pond", water: Patch(at(53, 39), 5.0, 4.0) }],
    molehills: [at(47, 13), at(50, 15), at(38, 37)],
    trees: [at(5, 5), at(72, 8), at(75, 43), at(70, 45)],
  )
}

pub fn sidelong() -> Field {
  lay_out(
    [:tilt(Vector(-0.04, -0.085)), :hill(at(30, 0), 16.0, 1.2), :hill(at(46, 44), 14.0, -0.8)],
    Barn { door: at(69, 27), outward: west },
    [at(20, 13), at(9, 22), at(15, 35)],
    fences: [Line(at(60, 48), at(66, 35))],
    ponds: [Pond { name: "Low Pond", water: Patch(at(47, 41), 7.0, 4.0) }],
    molehills: [at(28, 42), at(31, 44)],
    trees: [at(6, 44), at(66, 6), at(71, 8), at(75, 5)],
  )
}

pub fn gate_close() -> Field {
  lay_out(
    [
      :tilt(Vector(0.045, 0.0)),
      :hill(at(56, 25), 8.0, 1.0),
      :hill(at(24, 4), 15.0, 2.2),
      :hill(at(54, 0), 13.0, 1.6),
      :ridge(Line(at(36, 22), at(14, 28)), 11.0, -1.5),
    ],
    Barn { door: at(11, 29), outward: east },
    [at(65, 9), at(69, 25), at(75, 31)],
    fences: [Line(at(40, 2), at(38, 18)), Line(at(37, 28), at(35, 48))],
    mud: [Patch(at(24, 41), 5.0, 3.0)],
    trees: [at(7, 7), at(12, 6), at(75, 45), at(44, 5)],
  )
}

pub fn mole_meadow() -> Field {
  lay_out(
    [
      :tilt(Vector(-0.04, -0.04)), :hill(at(12, 8), 18.0, 1.2), :hill(at(76, 8), 16.0, 2.0),
      :hill(at(24, 46), 12.0, -0.8),
    ],
    Barn { door: at(60, 39), outward: north },
    [at(33, 22), at(22, 29), at(27, 10)],
    fences: [Line(at(30, 33), at(53, 37))],
    mud: [Patch(at(47, 26), 4.5, 3.0), Patch(at(22, 42), 6.0, 3.5)],
    molehills: [at(52, 18), at(47, 12), at(58, 14), at(63, 22), at(14, 24), at(69, 30)],
    trees: [at(6, 44), at(74, 44), at(42, 44)],
  )
}

pub fn the_scarp() -> Field {
  lay_out(
    [
      :bank(Line(at(42, 0), at(12, 50)), 2.6, 3.4),
      :hill(at(54, 42), 19.0, 4.2),
      :hill(at(6, 4), 15.0, 1.0),
    ],
    Barn { door: at(70, 17), outward: west },
    [at(25, 10), at(12, 7), at(17, 17)],
    fences: [Line(at(56, 2), at(67, 10))],
    ponds: [Pond { name: "The Plunge", water: Patch(at(28, 42), 4.2, 3.0) }],
    trees: [at(75, 5), at(5, 5), at(48, 7), at(75, 44)],
  )
}

pub fn duck_bottom() -> Field {
  lay_out(
    [:tilt(Vector(-0.035, 0.0)), :hill(at(40, 25), 19.0, -3.0)],
    Barn { door: at(70, 25), outward: west },
    [at(10, 13), at(8, 25), at(12, 38), at(22, 27)],
    fences: [Line(at(58, 2), at(68, 14))],
    ponds: [
      Pond { name: "Duck Pond", water: Patch(at(42, 25), 7.0, 5.0) },
      Pond { name: "The Dip", water: Patch(at(66, 42), 4.0, 3.0) },
    ],
    trees: [at(5, 45), at(75, 6), at(20, 5)],
  )
}

pub fn skittle_alley() -> Field {
  lay_out(
    [
      :tilt(Vector(-0.03, 0.035)),
      :hill(at(4, 42), 18.0, 1.4),
      :ridge(Line(at(58, 30), at(58, 12)), 12.0, -1.0),
    ],
    Barn { door: at(58, 11), outward: south },
    [at(42, 29), at(36, 35), at(40, 43), at(59, 30)],
    fences: [Line(at(26, 19), at(51, 21)), Line(at(51, 21), at(52, 13))],
    ponds: [Pond { name: "The Gutter", water: Patch(at(71, 30), 4.5, 5.0) }],
    trees: [at(44, 15), at(37, 13), at(30, 14), at(41, 8), at(8, 7), at(74, 6)],
  )
}

pub fn long_way_home() -> Field {
  lay_out(
    [:tilt(Vector(0.0, -0.06)), :hill(at(42, 26), 25.0, -4.6), :hill(at(4, 6), 16.0, 1.0)],
    Barn { door: at(67, 39), outward: north },
    [at(34, 10), at(23, 7), at(22, 16), at(13, 12), at(9, 21)],
    fences: [Line(at(30, 32), at(52, 37))],
    ponds: [Pond { name: "Mill Pond", water: Patch(at(42, 26), 7.0, 4.5) }],
    mud: [Patch(at(28, 25), 3.5, 3.0)],
    molehills: [at(58, 22), at(73, 23), at(60, 6)],
    trees: [at(74, 6), at(70, 5), at(56, 45), at(30, 44)],
  )
}
