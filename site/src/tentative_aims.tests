import random { Rng }
import test_tabs { BrowserTab, css, wait }
import ./helpers {
  aims_shown, chosen_bale, fates, middle_of, open_game, open_phone, pick_field, pixel_of,
  put_finger, scroll_to, scrolled, set_sliders, settings, slide_finger,
}
import ./rules/aim { Aim }
import ./rules/vector { Vector }

with test_tabs

fn open_aimed_phone() -> BrowserTab {
  tab = open_phone()
  set_sliders(tab, 87, 70)
  tab
}

// The figures and the knobs have the aim that the phone was opened with, after a reload too.
fn expect_aim_kept(tab: BrowserTab) {
  for _ in 0..2 {
    expect settings(tab) == ["87° E", "70%"]
    expect (tab.value("Bearing"), tab.value("Strength")) == ("87", "70")
    tab.reload()
    wait(500ms)
  }
}

test "a swipe that starts on a slider scrolls the page and keeps the aim, but a tap there aims" {
  set_time_limit(2m)
  (slider, x) = each(("Bearing", 300.0), ("Strength", 100.0))
  tab = open_aimed_phone()
  scroll_to(tab, 525.0)
  spot = Vector(x, middle_of(tab, slider).y)
  put_finger(tab, spot)
  slide_finger(tab, Vector(x, 799.0))
  tab.finger_up()
  expect scrolled(tab) < 425.0
  expect_aim_kept(tab)

  scroll_to(tab, 525.0)
  put_finger(tab, spot)
  tab.finger_up()
  expect settings(tab) != ["87° E", "70%"]
}

test "a pinch on the map keeps the aim, and then one finger aims as usual" {
  set_time_limit(2m)
  tab = open_aimed_phone()
  scroll_to(tab, 0.0)
  middle = middle_of(tab, css("#map"))
  put_finger(tab, middle - Vector(30.0, 30.0))
  put_finger(tab, middle + Vector(30.0, -10.0), finger: 2)
  slide_finger(tab, middle - Vector(90.0, 60.0))
  slide_finger(tab, middle + Vector(90.0, 20.0), finger: 2)
  for finger in each([1, 2], [2, 1]) { tab.finger_up(finger: finger) }
  expect settings(tab) == ["87° E", "70%"]
  if each(true, false) { expect_aim_kept(tab) }

  // The first bale is 24 meters from the bottom and 25 from the left, and north is to the left.
  meter = tab.bounding_box(css("#map")).height / 80.0
  put_finger(tab, middle)
  tab.finger_move(css("#map"), 13.0 * meter, 56.0 * meter)
  tab.finger_up()
  expect settings(tab) == ["0° N", "75%"]
}

test "a bale that a pinch's first finger chose and turned stays chosen, and gets its aim back" {
  set_time_limit(2m)
  tab = open_aimed_phone()
  scroll_to(tab, 0.0)
  (on_third, away) = (pixel_of(tab, Vector(10.0, 35.0)), pixel_of(tab, Vector(10.0, 23.0)))
  tab.finger_down(css("#map"), on_third.x, on_third.y)
  tab.finger_move(css("#map"), away.x, away.y)
  expect chosen_bale(tab) == "Bale 3" and settings(tab) == ["0° N", "75%"]
  tab.finger_down(css("#map"), 100.0, 100.0, finger: 2)
  for finger in [1, 2] { tab.finger_up(finger: finger) }
  expect chosen_bale(tab) == "Bale 3" and settings(tab) == ["80° E", "50%"]
  tab.reload()
  expect aims_shown(tab) == [Aim(87, 70), Aim(99, 50), Aim(80, 50)]
}

fn saved_aims(tab: BrowserTab) -> Text? { tab.stored(:local, "hay-bale-aims/home_paddock") }

// A window that's 1000 pixels high has all the landing spots in view after this much scrolling.
const halfway = 300.0

// Open ground, the third bale, both sliders and the news.
fn landing_spots(tab: BrowserTab) -> List<Vector> {
  map = tab.bounding_box(css("#map"))
  [(12.0, 32.0), (35.0, 10.0)].map(((south, east)) => {
    Vector(map.x, map.y) + Vector(south, 80.0 - east) * (map.height / 80.0)
  }) + ["Bearing", "Strength", css(".news")].map(target => middle_of(tab, target))
}

fn near(spot: Vector, edit chance: Rng) -> Vector {
  spot + Vector(chance.float() * 120.0 - 60.0, chance.float() * 30.0 - 15.0)
}

// A second finger joins the first, and then fingers slide, lift and land until none is left.
fn pinch_at_random(tab: BrowserTab, first: Vector, second: Vector, edit chance: Rng) {
  put_finger(tab, first)
  if chance.chance(0.5) { slide_finger(tab, first + Vector(50.0, 0.0)) }
  put_finger(tab, second + Vector(4.0, 0.0), finger: 2)
  for finger, spot in [first, second] { slide_finger(tab, near(spot, edit chance), finger + 1) }

  (lifted, left) = if chance.chance(0.5) { (1, 2) } else { (2, 1) }
  tab.finger_up(finger: lifted)
  slide_finger(tab, near([first, second][left - 1], edit chance), finger: left)
  if chance.chance(0.5) {
    put_finger(tab, [first, second][lifted - 1], finger: 3)
    tab.finger_up(finger: left)
    slide_finger(tab, near([first, second][lifted - 1], edit chance), finger: 3)
    tab.finger_up(finger: 3)
  } else if chance.chance(0.5) {
    tab.finger_up(finger: left)
  } else {
    tab.cancel_touch()
  }
}

// Another tab has aimed since, so what's saved for the first bale isn't what this one shows.
fn open_outdated_phone() -> BrowserTab {
  tab = open_aimed_phone()
  tab.resize(390, 1000)
  other = open_game()
  set_sliders(other, 200, 30)
  other.close()
  tab
}

fn do_knobs_match(tab: BrowserTab) -> Bool {
  settings(tab)[0].starts_with("{tab.value("Bearing")}°")
    and settings(tab)[1] == "{tab.value("Strength")}%"
}

fn expect_nothing_aimed(tab: BrowserTab, saved: Text?) {
  expect saved_aims(tab) == saved
  expect aims_shown(tab) == [Aim(87, 70), Aim(99, 50), Aim(80, 50)]
  expect settings(tab) == ["87° E", "70%"]
}

test "wherever two fingers land, and however they go on, no aim changes, shown or saved" {
  set_time_limit(3m)
  first = each(0..5)
  var chance = random.new(first)
  tab = open_outdated_phone()
  saved = saved_aims(tab)
  for second in 0..5 {
    scroll_to(tab, halfway)
    spots = landing_spots(tab)
    pinch_at_random(tab, spots[first], spots[second], edit chance)
    expect saved_aims(tab) == saved and do_knobs_match(tab)
  }

  expect_nothing_aimed(tab, saved)
}

test "wherever a scroll starts, and however it veers, no aim changes, shown or saved" {
  set_time_limit(3m)
  var chance = random.new(1)
  tab = open_outdated_phone()
  saved = saved_aims(tab)
  for start in 2..5 {
    for down in [-80.0, 80.0] {
      scroll_to(tab, halfway)
      spot = landing_spots(tab)[start] + Vector(chance.float() * 200.0 - 100.0, 0.0)
      put_finger(tab, spot)
      slide_finger(tab, near(spot + Vector(0.0, down), edit chance).toward(spot, 0.3))
      slide_finger(tab, Vector(20.0 + chance.float() * 350.0, spot.y + down * 0.7))
      tab.finger_up()
      expect scrolled(tab) != halfway and saved_aims(tab) == saved and do_knobs_match(tab)
    }
  }

  expect_nothing_aimed(tab, saved)
}

test "a pinch puts back every bale that its first finger aimed, whatever the keys did meanwhile" {
  set_time_limit(2m)
  tab = open_aimed_phone()
  saved = saved_aims(tab)

  // In a shorter window, a key would scroll the sliders out of view.
  tab.resize(390, 1800)
  tab.finger_down("Bearing", 200.0, 12.0)
  if each(true, false) {
    tab.press("n")
  } else {
    tab.press_in("Fields", "enter")
    tab.press_in(css(".place", showing: "Sidelong"), "enter")
  }

  tab.finger_move("Bearing", 300.0, 12.0)
  expect settings(tab)[0] == "314° NW"
  tab.finger_down("Strength", 100.0, 12.0, finger: 2)
  for finger in [1, 2] { tab.finger_up(finger: finger) }
  pick_field(tab, "Sidelong")
  expect aims_shown(tab) == [Aim(106, 50), Aim(95, 50), Aim(82, 50)]
  pick_field(tab, "Home Paddock")
  expect_nothing_aimed(tab, saved)
}

test "a drag along a slider aims, and a later scroll keeps that aim and leaves the keys working" {
  tab = open_aimed_phone()
  tab.finger_down("Strength", 100.0, 12.0)
  tab.finger_move("Strength", 349.0, 12.0)
  tab.finger_up()
  expect settings(tab) == ["87° E", "100%"]
  tab.finger_down("Strength", 100.0, 12.0)
  tab.finger_move("Strength", 100.0, 112.0)
  tab.finger_up()
  tab.press_in("Strength", "left")
  expect settings(tab) == ["87° E", "99%"]
}

test "a touch on a slider that's interrupted puts the aim and the knob back" {
  tab = open_aimed_phone()
  tab.finger_down("Strength", 100.0, 12.0)
  if each(true, false) { tab.finger_move("Strength", 100.0, 112.0) }
  tab.cancel_touch()
  expect_aim_kept(tab)
}

test "a bale that's pushed under one finger keeps the aim that it went with, if a second lands" {
  tab = open_aimed_phone()
  tab.finger_down("Strength", 349.0, 12.0)
  tab.press("space")
  tab.finger_down(css("#map"), 100.0, 100.0, finger: 2)
  for finger in [1, 2] { tab.finger_up(finger: finger) }
  expect fates(tab)[0] == "Rolling"
  tab.press("z")
  expect settings(tab) == ["87° E", "100%"]
}
