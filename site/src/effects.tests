import test_tabs { becomes_true, wait }
import ./helpers { color_on, fates, open_game }
import ./rules/vector { Vector }

test "a delivery puts a price over the barn door, which then fades away" with test_tabs {
  tab = open_game()
  over_door = List.filled_by(8, step => Vector(67.6 + 0.4 * F64(step), 23.2))
  tab.click("Push!")
  expect becomes_true(1m, () => fates(tab)[0] == "In the barn")
  wait(250ms)
  expect over_door.any(spot => color_on(tab, "#action", spot).a == 255)
  wait(2s)
  expect over_door.all(spot => color_on(tab, "#action", spot).a == 0)
}
