import test_tabs { wait }
import ../helpers { color_on, open_close_up, open_game, shove }
import ../rules/farm { Place }

with test_tabs

test "every section of fence is drawn where a bale would hit it" {
  tab = open_close_up(:skittle_alley)
  for section in Place.skittle_alley.field().fence_sections {
    aside = (section.to - section.from).unit().right() * 0.4
    for share in [0.25, 0.75] {
      spots = [-1.0, 0.0, 1.0].map(side => section.at(share) + aside * side)
      expect spots.map(spot => color_on(tab, "#action", spot).a == 255) == [false, true, false]
    }
  }
}

test "only the section that was flattened is missing from the fence" {
  tab = open_game()
  (first, second) = (Vector(62.375, 34.875), Vector(63.125, 38.625))
  expect color_on(tab, "#action", first).a == 255

  // The valley bends this push north, into the first section.
  shove(tab, 110, 100)
  wait(2s)
  expect color_on(tab, "#action", first).a < 200 and color_on(tab, "#action", second).a == 255
}
