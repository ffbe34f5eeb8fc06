import test_tabs { BrowserTab, TestColor, becomes_true, css, open_blank_tab, open_tab, wait }
import ./rules/aim { Aim }
import ./rules/farm { Place }
import ./rules/vector { Vector }

// Where a point of the field is on the map, which is 80 meters long. A tall one has east at the
// top.
pub fn pixel_of(tab: BrowserTab, point: Vector) -> Vector {
  box = tab.bounding_box(css("#land"))
  if box.height > box.width { return Vector(point.y, 80.0 - point.x) * (box.height / 80.0) }
  point * (box.width / 80.0)
}

pub fn color_on(tab: BrowserTab, canvas: Str, point: Vector) -> TestColor {
  pixel = pixel_of(tab, point)
  tab.color_at(css(canvas), pixel.x, pixel.y)
}

// What shows at a pixel of these canvases, each of which lies over the next.
pub fn color_through(tab: BrowserTab, canvases: [Text], pixel: Vector) -> TestColor {
  top = tab.color_at(css(canvases[0]), pixel.x, pixel.y)
  if top.a == 255 { return top }
  under = color_through(tab, canvases[1..], pixel)
  TestColor {
    r: under.r + (top.r - under.r) * top.a / 255,
    g: under.g + (top.g - under.g) * top.a / 255,
    b: under.b + (top.b - under.b) * top.a / 255,
    a: 255,
  }
}

// The color of the map, without anything that changes during a day.
pub fn land_color(tab: BrowserTab, point: Vector) -> TestColor {
  color_through(tab, ["#land", "#turf"], pixel_of(tab, point))
}

// Whether a track is drawn at this point, or anything else that changes during a day.
pub fn is_drawn_over(tab: BrowserTab, point: Vector) -> Bool {
  ["#tracks", "#action"].any(canvas => color_on(tab, canvas, point).a > 0)
}

// Few frames make a roll quick to test, and don't change where it ends.
pub fn open_game() -> BrowserTab {
  tab = open_tab("/")
  tab.set_frame_rate(4)
  wait(500ms)
  tab
}

pub fn open_phone(height: Int = 800) -> BrowserTab {
  tab = open_blank_tab()
  tab.add_touch_screen()
  tab.resize(390, height)
  tab.visit("/")
  tab.set_frame_rate(4)
  wait(500ms)
  tab
}

pub fn scrolled(tab: BrowserTab) -> F64 { -tab.bounding_box(css("html")).y }

pub fn scroll_to(tab: BrowserTab, pixels: F64) {
  tab.scroll_by(css("main"), 0.0, pixels - scrolled(tab))
  wait(500ms)
  expect scrolled(tab) == pixels
}

// A spot is measured from the window's corner. This gives the page or the dialog that's in front,
// and the spot as it's measured from that.
pub fn in_front(tab: BrowserTab, spot: Vector) -> (Text, Vector) {
  layers = ["dialog.evening", "dialog", "html"].map(selector => css(selector))
  front = layers.first_where(layer => tab.count(layer) > 0) else panic("there's no page")
  box = tab.bounding_box(front)
  (front, spot - Vector(box.x, box.y))
}

pub fn put_finger(tab: BrowserTab, spot: Vector, finger: Int = 1) {
  (front, there) = in_front(tab, spot)
  tab.finger_down(front, there.x, there.y, finger: finger)
}

pub fn slide_finger(tab: BrowserTab, spot: Vector, finger: Int = 1) {
  tab.finger_move(css("html"), spot.x, spot.y + scrolled(tab), finger: finger)
}

pub type Hand = mouse | finger

pub fn click_with(tab: BrowserTab, hand: Hand, target: Str) {
  if hand == :finger { tab.tap(target) } else { tab.click(target) }
}

pub fn middle_of(tab: BrowserTab, target: Str) -> Vector {
  box = tab.bounding_box(target)
  Vector(box.x + box.width / 2.0, box.y + box.height / 2.0)
}

pub fn fates(tab: BrowserTab) -> List<Text> { tab.texts(css(".bale span")) }
pub fn settings(tab: BrowserTab) -> List<Text> { tab.texts(css(".setting b")) }

pub fn chosen_bale(tab: BrowserTab) -> Text {
  tab.texts(css(".bale[aria-pressed=true] b")).join("")
}

pub fn tries_shown(tab: BrowserTab) -> List<Text> {
  var shown = tab.texts(css(".try b"))
  for index, outcome in tab.texts(css(".try span")) { shown[index].add(": {outcome}") }
  shown
}

// The hay, the fences, the ponds and the takings.
pub fn tally(tab: BrowserTab) -> List<Text> { tab.texts(css(".tally dd")) }

// Chooses each bale in turn, and ends with the first. They all have to be waiting.
pub fn aims_shown(tab: BrowserTab) -> List<Aim> {
  var aims = List<Aim>()
  for number in reverse 1..=fates(tab).size {
    tab.click("Bale {number} Waiting")
    (bearing, strength) = (tab.value("Bearing").to_int(), tab.value("Strength").to_int())
    aims.insert(0, Aim(bearing else panic("no bearing"), strength else panic("no strength")))
  }

  aims
}

pub fn set_sliders(tab: BrowserTab, bearing: Int, strength: Int) {
  tab.type("Bearing", "{bearing}")
  tab.type("Strength", "{strength}")
}

pub fn finish_roll(tab: BrowserTab) {
  expect becomes_true(1m, () => not fates(tab).has("Rolling"))
  wait(1s)

  // A report that has just opened takes no click.
  if tab.count(css("dialog.evening")) > 0 { wait(500ms) }
}

pub fn shove(tab: BrowserTab, bearing: Int, strength: Int) {
  set_sliders(tab, bearing, strength)
  tab.click("Push!")
  finish_roll(tab)
}

pub fn try_out(tab: BrowserTab, bearing: Int, strength: Int) {
  shove(tab, bearing, strength)
  tab.click("Take back")
}

pub fn shove_bale(tab: BrowserTab, number: Int, bearing: Int, strength: Int) {
  tab.click("Bale {number} Waiting")
  shove(tab, bearing, strength)
}

pub fn shows_straw(tab: BrowserTab, point: Vector) -> Bool {
  color = color_on(tab, "#action", point)
  color.a == 255 and color.r > color.g > color.b
}

pub fn is_warning_red(color: TestColor) -> Bool { color.r > 170 and color.g < 100 }

pub fn point_to(tab: BrowserTab, x: F64, y: F64) {
  pixel = pixel_of(tab, Vector(x, y))
  tab.point_at(css("#map"), pixel.x, pixel.y)
}

// One bale gets home, one goes through a fence, and one ends up in the Horse Pond.
pub fn play_poor_day(tab: BrowserTab) {
  for bearing in [90, 110, 111] { shove(tab, bearing, 100) }
}

pub fn play_perfect_day(tab: BrowserTab) {
  for _ in 0..3 { shove(tab, 90, 100) }
}

// Sends Home Paddock's first two bales to the barn, and aims the last.
pub fn aim_last_bale(tab: BrowserTab, bearing: Int) {
  for _ in 0..2 { shove(tab, 90, 100) }
  set_sliders(tab, bearing, 100)
}

// Pushes whichever bales are waiting, by the keyboard. It returns as soon as the last has stopped,
// which is before the report opens by itself.
pub fn reach_dusk(tab: BrowserTab) {
  while fates(tab).has("Waiting") {
    for button in ["Push!", "Hurry"] { tab.press_in(button, "enter") }
    expect becomes_true(1m, () => not fates(tab).has("Rolling"))
  }

  expect tab.is_visible("Read the report")
}

pub fn pick_field(tab: BrowserTab, title: Str) {
  tab.click("Fields")
  tab.click(css(".place", showing: title))
}

// The pixels are small enough that even a thin contour fills one.
pub fn open_close_up(place: Place, width: Int = 1280) -> BrowserTab {
  tab = open_game()
  pick_field(tab, place.title)
  tab.resize(width, 1000, pixel_ratio: 4.0)
  wait(500ms)
  tab
}

pub fn news(tab: BrowserTab) -> Text { tab.texts(css(".news")).join("") }

// The sections of a field's fence whose rails aren't on the map. A bale may hide a part of one.
pub fn sections_down(tab: BrowserTab, place: Place) -> List<Int> {
  wait(2s)
  (sections, rail) = (place.field().fence_sections, TestColor { r: 251, g: 243, b: 223, a: 255 })
  List.filled_by(sections.size, index => index).filter(index => {
    not [0.5, 0.2, 0.8].any(share => color_on(tab, "#action", sections[index].at(share)) == rail)
  })
}
