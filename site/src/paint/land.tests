test "each label gives the height of the ground under it, and keeps to clear ground" {
  land = Ground.survey(point => 17.3 + point.x * 0.04)
  var labels = List<(Vector, Int)>()
  for level in [18_000, 19_000, 20_000] {
    place_labels(edit labels, contours.trace_level(land, level), spot => 10.0 < spot.y < 30.0)
  }

  expect labels.size == 3
  for (spot, meters) in labels {
    expect land.height_at(spot).is_near(F64(meters), 1e-9) and 10.0 < spot.y < 30.0
  }
}
