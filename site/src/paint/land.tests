import test_tabs { BrowserTab, TestColor, css, wait }
import ../helpers {
  color_on, color_through, fates, is_warning_red, land_color, open_close_up, open_game, pick_field,
  pixel_of, shove,
}
import ../rules/aim { Aim }
import ../rules/farm { Place }
import ../rules/field { Field }
import ../rules/helpers as rule_helpers { play }
import ./scenery

test "each label gives the height of the ground under it, and keeps to clear ground" {
  land = Ground.survey(point => 17.3 + point.x * 0.04)
  var labels = List<(Vector, Int)>()
  for level in [18_000, 19_000, 20_000] {
    place_labels(edit labels, contours.trace_level(land, level), spot => 10.0 < spot.y < 30.0)
  }

  expect labels.size == 3
  for (spot, meters) in labels {
    expect land.height_at(spot).is_near(F64(meters), 1e-9) and 10.0 < spot.y < 30.0
  }
}

type Ink = thick | thin | blank

// The brown of a contour has less green in it than any of the ground's colors.
fn ink_at(tab: BrowserTab, point: Vector) -> Ink {
  green = land_color(tab, point).g
  if green < 95 { :thick } else if green < 150 { :thin } else { :blank }
}

// Walks across the field as a bale would, and notes what should be drawn at each eighth of a meter
// in height. This knows nothing of how contours are traced.
fn walk(land: Ground, path: Line) -> List<(Vector, Ink)> {
  var marks = List<(Vector, Ink)>()
  for step in 0..20_000 {
    (here, next) = (path.at(F64(step) / 20_000.0), path.at(F64(step + 1) / 20_000.0))
    (from, to) = ((land.height_at(here) * 8.0).floor(), (land.height_at(next) * 8.0).floor())
    if from == to { continue }
    eighths = max(from, to).to_int_clamped()
    marks.push(
      (here, if eighths % 8 == 0 { :thick } else if eighths % 2 == 0 { :thin } else { :blank })
    )
  }

  marks
}

fn is_near_a_wedge(land: Ground, point: Vector) -> Bool {
  around = List.filled_by(8, step => point + Vector.along(F64(step) * 0.8) * 0.7)
  (around + [point]).any(spot => land.slope_at(spot).length() > 0.24)
}

fn labels_in(field: Field) -> List<(Vector, Int)> {
  var labels = List<(Vector, Int)>()
  for contour in contours.trace_all(field.ground).filter(is_whole_meter) {
    place_labels(edit labels, contour, spot => scenery.is_clear(field, spot))
  }

  labels
}

fn expect_true_contours(tab: BrowserTab, field: Field) {
  labels = labels_in(field)
  paths = [7.3, 19.6, 31.1, 43.8].map(y => Line(Vector(0.0, y), Vector(80.0, y)))
    + [9.2, 29.7, 50.4, 70.9].map(x => Line(Vector(x, 0.0), Vector(x, 50.0)))
  marks = paths.flat_map(path => walk(field.ground, path)).filter(((point, _)) => {
    scenery.is_clear(field, point)
      and not is_near_a_wedge(field.ground, point)
      and labels.all(((spot, _)) => spot.distance_to(point) > 1.2)
  })

  for ink in Ink.all { expect marks.count(mark => mark.1 == ink) >= 5 }
  for (point, ink) in marks { expect (point, ink_at(tab, point)) == (point, ink) }
}

test "in every field, a contour is drawn at each quarter meter that a bale finds, and not between"
    with test_tabs {
  set_time_limit(3m)
  place = each(Place.all)
  expect_true_contours(open_close_up(place), place.field())
}

test "the contours are as true on a phone's turned map" with test_tabs {
  tab = open_close_up(:long_way_home, width: 560)
  expect_true_contours(tab, Place.long_way_home.field())
}

test "a bale that tips on the south-west half of a square was warned by a wedge" with test_tabs {
  today = play(Place.long_way_home.field(), [Aim(16, 100)])
  under = ground.facet_under(today.bales[0].motion.position)
  other_half = today.field.ground.slope_on(Facet { ..under, is_north_east: true })
  expect today.bales[0].fate == :tipped and other_half.length() <= 0.25

  middle = Vector(F64(under.column) + 0.5, F64(under.row) + 0.5)
  expect is_warning_red(land_color(open_close_up(:long_way_home), middle))
}

test "across the scarp, just the steep squares have wedges, and those point downhill"
    with test_tabs {
  set_time_limit(2m)
  (tab, land) = (open_close_up(:the_scarp), Place.the_scarp.field().ground)
  labels = labels_in(Place.the_scarp.field())
  var wedges = 0
  for row in [26, 28, 33] {
    for column in 3..77 {
      middle = Vector(F64(column) + 0.5, F64(row) + 0.5)
      if labels.any(((spot, _)) => spot.distance_to(middle) < 1.2) { continue }
      halves = [0.25, -0.25].map(step => land.slope_at(middle + Vector(step, -step)))
      steep = halves.first_where(slope => slope.length() > 0.25)
      expect is_warning_red(land_color(tab, middle)) == (steep is not none)

      // It's broad at its uphill end, and narrow at the other.
      up = (steep else continue).unit()
      expect is_warning_red(land_color(tab, middle + up * 0.3 + up.right() * 0.1))
      expect not is_warning_red(land_color(tab, middle - up * 0.3 + up.right() * 0.1))
      wedges += 1
    }
  }

  expect wedges > 10
}

test "high ground is pale and low ground is green, as the key says" with test_tabs {
  tab = open_game()
  (high, low) = (Vector(12.5, 8.5), Vector(76.5, 16.5))
  land = Place.home_paddock.field().ground
  expect land.height_at(high) > land.height_at(low) + 3.0
  expect land_color(tab, high).r > 200 and color_on(tab, "#land", low).r < 180
}

// The colors where a number's two digits are. It's upright on a turned map too.
fn colors_of_number(
  tab: BrowserTab,
  spot: Vector,
  canvases: [Text] = ["#land", "#turf"],
) -> List<TestColor> {
  middle = pixel_of(tab, spot)
  meter = pixel_of(tab, spot + Vector(1.0, 0.0)).distance_to(middle)
  List.filled_by(40, step => {
    pixel = middle + Vector(F64(step % 8) * 0.2 - 0.7, F64(step / 8) * 0.17 - 0.34) * meter
    color_through(tab, canvases, pixel)
  })
}

// Anything that showed through or lay on top would make a color that isn't a mix of the two.
fn is_ink_or_paper(color: TestColor) -> Bool {
  share = F64(color.r - 122) / 129.0
  F64(color.g).is_near(79.0 + 166.0 * share, 4.0)
    and F64(color.b).is_near(34.0 + 189.0 * share, 4.0)
}

fn expect_readable_numbers(tab: BrowserTab, field: Field) {
  labels = labels_in(field)
  expect labels.size >= 4
  for (spot, _) in labels {
    colors = colors_of_number(tab, spot)
    expect (spot, colors.filter(color => not is_ink_or_paper(color))) == (spot, [])
    expect colors.count(color => color.r < 150) >= 5 and colors.count(color => color.r > 230) >= 5
  }
}

test "in every field, each height is written in ink on plain paper" with test_tabs {
  set_time_limit(3m)
  place = each(Place.all)
  expect_readable_numbers(open_close_up(place), place.field())
}

test "the heights are as plain on a phone's turned map" with test_tabs {
  expect_readable_numbers(open_close_up(:the_scarp, width: 560), Place.the_scarp.field())
}

// The middles of this point's square and the eight round it, if they can tip a bale.
fn steep_squares_round(land: Ground, point: Vector) -> List<Vector> {
  first = Vector(point.x.floor() - 0.5, point.y.floor() - 0.5)
  List.filled_by(9, step => first + Vector(F64(step % 3), F64(step / 3))).filter(middle => {
    [0.25, -0.25].any(step => land.slope_at(middle + Vector(step, -step)).length() > 0.25)
  })
}

test "in every field, steep ground under a number has a wedge showing on the next square"
    with test_tabs {
  set_time_limit(3m)
  place = each(Place.all)
  (tab, field) = (open_close_up(place), place.field())
  for square in labels_in(field).flat_map(((spot, _)) => steep_squares_round(field.ground, spot)) {
    nearby = steep_squares_round(field.ground, square)
    expect nearby.any(middle => is_warning_red(land_color(tab, middle)))
  }
}

// All of the map's canvases, from the top, as the page stacks them.
fn canvases_of(tab: BrowserTab) -> List<Text> {
  List.filled_by(tab.count(css("#map canvas")), index => {
    id = tab.attribute(css("#map canvas:nth-last-child({index + 1})"), "id") else panic("no id")
    "#{id}"
  })
}

fn brightness(tab: BrowserTab, canvases: [Text], point: Vector) -> Int {
  color = color_through(tab, canvases, pixel_of(tab, point))
  color.r + color.g + color.b
}

// How much darker a contour makes the map at this point.
fn contrast(tab: BrowserTab, canvases: [Text], point: Vector) -> Int {
  brightness(tab, canvases.filter(it => it != "#land"), point) - brightness(tab, canvases, point)
}

test "four tracks dim neither the heights nor the contours, and have no lines of their own"
    with test_tabs {
  set_time_limit(3m)
  (tab, field) = (open_game(), Place.long_way_home.field())
  pick_field(tab, "The Long Way Home")
  tab.resize(each(1280, 390), 800)
  wait(500ms)
  canvases = canvases_of(tab)
  eighteens =
    labels_in(field).filter(((spot, meters)) => meters == 18 and spot.x > 30.0).map(it => it.0)
  across = [17.0, 31.0, 33.0].map(y => Line(Vector(54.0, y), Vector(70.0, y)))
  on_thin_lines =
    across.flat_map(path => walk(field.ground, path)).filter(it => it.1 == :thin).map(it => it.0)
  before_barn = across[1].divide(0.14).map(piece => piece.from)

  numbers = eighteens.map(spot => colors_of_number(tab, spot, canvases: canvases))
  contrasts = on_thin_lines.map(point => contrast(tab, canvases, point))
  morning = before_barn.map(point => brightness(tab, canvases, point))
  for (bearing, strength) in [(83, 85), (67, 95), (56, 100), (51, 80)] {
    shove(tab, bearing, strength)
  }

  wait(2s)
  expect fates(tab)[..4].all(it => it == "In the barn")
  expect eighteens.size == 2 and eighteens.all(spot => color_on(tab, "#tracks", spot).a > 100)
  expect eighteens.map(spot => colors_of_number(tab, spot, canvases: canvases)) == numbers
  expect on_thin_lines.count(point => color_on(tab, "#tracks", point).a > 0) >= 4
  for index, point in on_thin_lines {
    expect contrast(tab, canvases, point) >= contrasts[index] > 0
  }

  // The tracks show, as bands over two meters wide, and they darken nothing.
  gains = List.filled_by(morning.size, i => brightness(tab, canvases, before_barn[i]) - morning[i])
  expect gains.min() == 0 and gains.count(it => it > 30) > 28
}
