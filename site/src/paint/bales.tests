import test_tabs { BrowserTab, wait }
import ../helpers { color_on, fates, open_close_up, set_sliders, shove }
import ../rules/aim { Aim }
import ../rules/farm { Place }
import ../rules/helpers as rule_helpers { play, roll }

with test_tabs

type Look = on_side | on_end | neither

// Whether a bale is drawn just here. On its side it's square, with two red twines that run the way
// that it rolls. On its end it's round, and they're out of sight.
fn look_of(tab: BrowserTab, lying: Motion) -> Look {
  (forward, right) = (lying.forward(), lying.forward().right())
  var twines = 0, corners = 0
  for (ahead, aside) in [(1.0, 1.0), (1.0, -1.0), (-1.0, 1.0), (-1.0, -1.0)] {
    inner =
      color_on(tab, "#action", lying.position + forward * (0.9 * ahead) + right * (0.6 * aside))
    if inner.a < 255 { return :neither }
    if inner.g < 120 and inner.g < inner.b + 30 and inner.r > inner.g + 20 { twines += 1 }
    corner = color_on(tab, "#action", lying.position + (forward * ahead + right * aside) * 1.05)
    if corner.a == 255 { corners += 1 }
  }

  match (twines, corners) {
    (4, 4) => :on_side
    (0, 0) => :on_end
    else => :neither
  }
}

test "a waiting bale is drawn on its side, facing the way that it's aimed" {
  tab = open_close_up(:home_paddock)
  set_sliders(tab, 30, 50)
  wait(500ms)
  aimed = Motion { position: Vector(24.0, 25.0), heading: (-60.0).to_radians() }
  expect look_of(tab, aimed) == :on_side
  expect look_of(tab, Motion { ..aimed, heading: 30.0.to_radians() }) == :neither
}

test "a rolling bale is drawn on its side, on its way" {
  tab = open_close_up(:home_paddock)
  set_sliders(tab, 80, 60)
  tab.click("Push!")
  wait(1s)
  expect fates(tab)[0] == "Rolling"
  var today = Day(Place.home_paddock.field())
  expect roll(edit today, 0, Aim(80, 60))[80..190].any(it => look_of(tab, it) == :on_side)
}

test "a bale is drawn where it came to rest, on its end only if it tipped, and wet only if it sank" {
  set_time_limit(2m)
  (place, aim, fate, look) = each(
    (Place.the_scarp, Aim(70, 80), "On its end", Look.on_end),
    (Place.home_paddock, Aim(45, 60), "Stranded", Look.on_side),
    (Place.duck_bottom, Aim(105, 70), "In a pond", Look.on_side),
  )

  tab = open_close_up(place)
  shove(tab, aim.bearing, aim.strength)
  wait(1s)
  rest = play(place.field(), [aim]).bales[0].motion
  expect fates(tab)[0] == fate and look_of(tab, rest) == look
  beside = color_on(tab, "#action", rest.position + rest.forward().right() * 1.55)
  expect (beside.b > beside.r) == (fate == "In a pond")
}
