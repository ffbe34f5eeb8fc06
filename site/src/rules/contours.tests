fn rumpled(seed: u8) -> Ground {
  Ground.survey(point => (point.x / 7.0 + F64(seed)).sin() + (point.y / 5.0 * F64(seed % 3)).cos())
}

test "level ground has no contours" { expect trace_all(Ground.survey(_ => 3.0)).is_empty() }

test "an even slope has straight contours, a quarter of a meter apart in height" {
  found = trace_all(Ground.survey(point => point.x * 0.01 - 0.305))
  expect found.map(contour => contour.level) == [-250, 0, 250]
  for index, contour in found {
    x = 5.5 + 25.0 * F64(index)
    expect contour.strokes.size == 100
    expect contour.strokes.all(
      stroke => stroke.from.position().x == x and stroke.to.position().x == x
    )
  }
}

test "all along a contour, a bale finds the ground at that height" (seed: u8) {
  land = rumpled(seed)
  for stroke in trace_level(land, 500).strokes {
    (from, to) = (stroke.from.position(), stroke.to.position())
    for point in [from, from.toward(to, 0.5), to] {
      expect land.height_at(point).is_near(0.5, 1e-9)
    }

    // The slope that pulls on a bale is square to the line.
    expect land.slope_at(from.toward(to, 0.5)).dot(to - from).is_near(0.0, 1e-9)
  }
}

test "the contour round a hill has no gaps" {
  land = Ground.survey(point => 10.0 - point.distance_to(Vector(40.0, 25.0)) / 4.0)
  var meetings = Map<(Peg, Peg), Int>()
  for stroke in trace_level(land, each(5000, 7250, 9750)).strokes {
    for end in [stroke.from, stroke.to] { meetings.get_or_insert((end.below, end.above), 0) += 1 }
  }

  expect meetings.size > 0 and meetings.all((_, count) => count == 2)
}
