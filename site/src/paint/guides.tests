import test_tabs { BrowserTab, css, wait }
import ../helpers { color_on, open_game, set_sliders, shove, try_out }
import ../rules/farm { Place }
import ../rules/helpers as rule_helpers { first_morning, longest_roll, roll }
import ../rules/tries { latest_try }

// Whether anything is drawn on the two meters east of this point, which is on the first bale's way.
fn is_marked(tab: BrowserTab, x: F64) -> Bool {
  spots = List.filled_by(10, step => Vector(x + 0.2 * F64(step), 25.0))
  spots.any(spot => color_on(tab, "#action", spot).a > 100)
}

test "the dots go on past the arrow, and after starting over the last try goes on past them"
    with test_tabs {
  tab = open_game()
  expect is_marked(tab, 33.0) and not is_marked(tab, 39.0)
  shove(tab, 90, 50)
  tab.click("Start over")
  wait(500ms)
  expect is_marked(tab, 39.0)
}

// The try that the first bale makes in the morning, if it's left to roll for this many ticks.
fn first_try(place: Place, aim: Aim, ticks: Int = longest_roll) -> Try {
  var today = first_morning(place.field())
  track = roll(edit today, 0, aim, ticks: ticks).map(motion => motion.position)
  latest_try(today, track)
}

// Which kind of line is drawn along six meters of a path, going by its shape and not its color.
fn mark_along(tab: BrowserTab, path: [Vector], from_x: F64) -> Mark? {
  var spots = List<Vector>()
  for point in path.filter(it => from_x < it.x < from_x + 6.0) {
    if spots.all(it => it.distance_to(point) > 0.1) { spots.push(point) }
  }

  opacities = spots.map(spot => color_on(tab, "#action", spot).a)
  expect opacities.size > 30 and opacities.all(it => it < 200)
  is_inked = opacities.map(it => it > 90)
  if not is_inked.has(true) { return none }
  gaps = List.filled_by(spots.size - 1, i => is_inked[i] and not is_inked[i + 1]).count(it => it)
  if gaps == 0 { :bold } else if gaps <= 5 { :dashed } else { :dotted }
}

fn shows_letter(tab: BrowserTab, spot: Vector) -> Bool {
  rim = [-0.85, 0.85].map(x => color_on(tab, "#action", spot + Vector(x, 0.0)))
  rim.all(color => color.a == 255 and color.b > 200)
}

test "the chosen bale's listed tries are drawn where they went, each as its row has it"
    with test_tabs {
  set_time_limit(3m)
  tab = open_game()
  aims = [Aim(120, 100), Aim(110, 100), Aim(90, 100), Aim(65, 100)]
  for aim in aims { try_out(tab, aim.bearing, aim.strength) }
  set_sliders(tab, 0, 10)
  tab.resize(1280, 800, pixel_ratio: 2.0)
  wait(500ms)
  paths = aims.map(aim => first_try(:home_paddock, aim).path)
  expect paths.map(path => mark_along(tab, path, 41.0)) == [none, :dotted, :dashed, :bold]
  expect paths.map(path => shows_letter(tab, path[path.size - 1])) == [false, true, true, true]
  expect tab.texts(css(".try text")) == ["A", "B", "C"]
  expect tab.texts(css(".try b")) == ["65° at 100%", "90° at 100%", "110° at 100%"]

  tab.click("Bale 2 Waiting")
  wait(500ms)
  expect paths.all(path => mark_along(tab, path, 41.0) is none)
}

test "a try that's cut short is drawn only as far as it got" with test_tabs {
  set_time_limit(2m)
  tab = open_game()
  set_sliders(tab, 90, 100)
  tab.click("Push!")
  wait(2s)
  tab.click(each("Take back", "Start over"))
  set_sliders(tab, 0, 10)
  wait(500ms)
  path = first_try(:home_paddock, Aim(90, 100)).path
  expect mark_along(tab, path, 30.0) == :bold and mark_along(tab, path, 56.0) is none
}

test "no letter covers another or a bale, though the tries end together or hardly begin" (
  place: Place,
  aim: Aim,
  ticks: [u8; 3],
) {
  tries = ticks.map(count => first_try(place, aim, ticks: Int(count) * count / 16))
  bales = place.field().bales
  spots = letter_spots(tries, bales)
  for index, spot in spots {
    expect spots[..index].all(other => other.distance_to(spot) > 2.1)
    expect bales.all(bale => bale.distance_to(spot) > 2.1)
  }
}
