import math { tau }
import test_tabs { BrowserTab, TestColor, wait }
import ../helpers { color_on, open_game, pick_field, shove_bale }
import ../rules/farm { Place }
import ../rules/field { Surface }

// What the mother duck is on at each pond. She's looked for all round its water and its bank.
fn under_ducks(tab: BrowserTab) -> List<Surface> {
  wait(500ms)
  (field, white) = (Place.duck_bottom.field(), TestColor { r: 255, g: 253, b: 245, a: 255 })
  field.ponds.map(pond => {
    spots = [0.7, 1.35].flat_map(remoteness => {
      List.filled_by(60, step => pond.water.point_at(F64(step) * tau / 60.0, remoteness))
    })

    duck = spots.first_where(spot => color_on(tab, "#action", spot) == white)
    field.surface_at(duck else panic("{pond.name} has no duck"))
  })
}

test "a bale drives just its own pond's ducks onto the bank, until it's taken back" with test_tabs {
  set_time_limit(2m)
  tab = open_game()
  pick_field(tab, "Duck Bottom")
  shove_bale(tab, 4, 59, 100)

  // Duck Pond is first, and The Dip is second.
  expect under_ducks(tab) == [:stubble, :water]
  tab.click("Take back")
  expect under_ducks(tab) == [:water, :water]
}
