import ./helpers { bare_field }

test "the barn holds only what's behind its door and between its walls" {
  barn = Barn { door: Vector(30.0, 20.0), outward: Vector(0.0, 1.0) }
  expect barn.has(each(Vector(30.0, 19.9), Vector(34.9, 13.1), Vector(25.1, 15.0)))
  for outside in [Vector(30.0, 20.1), Vector(35.1, 15.0), Vector(24.9, 15.0), Vector(30.0, 12.9)] {
    expect not barn.has(outside)
  }
}

test "water lies over mud, and a molehill stands in it" {
  field = Field {
    ..bare_field(),
    mud: [Patch(Vector(30.0, 25.0), 12.0, 12.0)],
    ponds: [Pond { name: "Puddle", water: Patch(Vector(30.0, 25.0), 3.0, 3.0) }],
    molehills: [Vector(37.0, 25.0)],
  }

  surfaces = [30.0, 35.0, 37.5, 50.0].map(x => field.surface_at(Vector(x, 25.0)))
  expect surfaces == [:water, :mud, :molehill, :stubble]
}
