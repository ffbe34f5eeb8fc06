test "bearings are a compass's" {
  expect Aim.from_arrow(Vector(0.0, -8.0)) == Aim(0, 50)
  expect Aim.from_arrow(Vector(99.0, 0.0)) == Aim(90, 100)
  expect Aim.from_arrow(Vector(-0.1, 0.1)) == Aim(225, 10)
}

test "pointing at the tip of an arrow keeps its aim" (aim: Aim) {
  expect Aim.from_arrow(aim.arrow()) == aim
}

test "a turn goes on past north, but strength stops at its limits" {
  expect Aim(2, 98).adjusted(turn: -5, harder: 5) == Aim(357, 100)
  expect Aim(359, 10).adjusted(turn: 1, harder: -1) == Aim(0, 10)
}
