import test_tabs { BrowserTab, css, wait }
import ./helpers {
  middle_of, open_phone, put_finger, scroll_to, scrolled, set_sliders, settings, slide_finger,
}
import ./rules/vector { Vector }

with test_tabs

fn open_aimed_phone() -> BrowserTab {
  tab = open_phone()
  set_sliders(tab, 87, 70)
  tab
}

// The figures and the knobs have the aim that the phone was opened with, after a reload too.
fn expect_aim_kept(tab: BrowserTab) {
  for _ in 0..2 {
    expect settings(tab) == ["87° E", "70%"]
    expect (tab.value("Bearing"), tab.value("Strength")) == ("87", "70")
    tab.reload()
    wait(500ms)
  }
}

test "a swipe that starts on a slider scrolls the page and keeps the aim, but a tap there aims" {
  (slider, x) = each(("Bearing", 300.0), ("Strength", 100.0))
  tab = open_aimed_phone()
  scroll_to(tab, 525.0)
  spot = Vector(x, middle_of(tab, slider).y)
  put_finger(tab, spot)
  slide_finger(tab, Vector(x, 799.0))
  tab.finger_up()
  expect scrolled(tab) < 425.0
  expect_aim_kept(tab)

  scroll_to(tab, 525.0)
  put_finger(tab, spot)
  tab.finger_up()
  expect settings(tab) != ["87° E", "70%"]
}

test "a pinch on the map keeps the aim, and then one finger aims as usual" {
  tab = open_aimed_phone()
  scroll_to(tab, 0.0)
  middle = middle_of(tab, css("#map"))
  put_finger(tab, middle - Vector(30.0, 30.0))
  put_finger(tab, middle + Vector(30.0, -10.0), finger: 2)
  slide_finger(tab, middle - Vector(90.0, 60.0))
  slide_finger(tab, middle + Vector(90.0, 20.0), finger: 2)
  for finger in each([1, 2], [2, 1]) { tab.finger_up(finger: finger) }
  expect settings(tab) == ["87° E", "70%"]
  if each(true, false) { expect_aim_kept(tab) }

  // The first bale is 24 meters from the bottom and 25 from the left, and north is to the left.
  meter = tab.bounding_box(css("#map")).height / 80.0
  put_finger(tab, middle)
  tab.finger_move(css("#map"), 13.0 * meter, 56.0 * meter)
  tab.finger_up()
  expect settings(tab) == ["0° N", "75%"]
}
