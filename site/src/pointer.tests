import test_tabs { BrowserTab, css, wait }
import ./helpers {
  aims_shown, chosen_bale, color_on, fates, finish_roll, open_game, pick_field, pixel_of, point_to,
  set_sliders, settings, shove,
}

with test_tabs

// The first bale is at (24, 25), the second at (13, 16) and the third at (10, 35).

fn click_on_map(tab: BrowserTab, x: F64, y: F64) {
  point_to(tab, x, y)
  tab.pointer_down()
  tab.pointer_up()
}

test "the arrow follows a drag, and letting go doesn't push" {
  tab = open_game()
  point_to(tab, 24.0, 21.0)
  tab.pointer_down()
  expect settings(tab) == ["0° N", "25%"]
  point_to(tab, 24.0, 37.0)
  tab.pointer_up()
  point_to(tab, 50.0, 10.0)
  wait(500ms)
  expect settings(tab) == ["180° S", "75%"] and fates(tab)[0] == "Waiting"
  expect color_on(tab, "#action", Vector(24.0, 36.0)).a == 255
  expect color_on(tab, "#action", Vector(30.0, 25.0)).a == 0
}

test "a click on a waiting bale chooses it without turning it" {
  tab = open_game()
  click_on_map(tab, 9.5, 35.5)
  expect chosen_bale(tab) == "Bale 3"
  expect settings(tab) == ["80° E", "50%"]
}

test "a click 2 m from a bale's middle chooses it, and one 3 m from it aims the chosen bale" {
  tab = open_game()
  set_sliders(tab, 87, 70)
  click_on_map(tab, 13.0, 18.0)
  expect chosen_bale(tab) == "Bale 2" and settings(tab) == ["99° E", "50%"]
  tab.click("Bale 1 Waiting")
  expect settings(tab) == ["87° E", "70%"]
  click_on_map(tab, 13.0, 19.0)
  expect chosen_bale(tab) == "Bale 1" and settings(tab) == ["299° NW", "78%"]
}

test "a second finger or an interruption puts the aim back, and chooses no other bale" {
  tab = open_game()
  (first, second) = (pixel_of(tab, Vector(24.0, 37.0)), pixel_of(tab, Vector(10.0, 35.0)))
  tab.finger_down(css("#map"), first.x, first.y)
  expect settings(tab) == ["180° S", "75%"]
  if each(true, false) {
    tab.finger_down(css("#map"), second.x, second.y, finger: 2)
    tab.finger_move(css("#map"), 5.0, 5.0, finger: 2)
    expect settings(tab) == ["90° E", "50%"]
  }

  tab.cancel_touch()
  expect settings(tab) == ["90° E", "50%"]
}

test "a bale that's turned by dragging is a bumper at that angle, after starting over too" {
  tab = open_game()
  pick_field(tab, "Skittle Alley")
  point_to(tab, 59.0, 30.0)
  tab.pointer_down()
  point_to(tab, 65.4, 22.35)
  tab.pointer_up()
  expect settings(tab)[0] == "40° NE"
  for _ in 0..2 {
    tab.click("Bale 1 Waiting")
    shove(tab, 90, 80)
    expect fates(tab)[0] == "In the barn"
    tab.click("Start over")
  }
}

test "a drag that outlasts its bale doesn't aim the next" {
  tab = open_game()
  point_to(tab, 50.0, 25.0)
  tab.pointer_down()
  tab.press("space")
  finish_roll(tab)
  point_to(tab, 13.0, 40.0)
  expect fates(tab)[0] == "In the barn" and settings(tab) == ["99° E", "50%"]
}

test "however a drag is left behind and then ends, it changes no bale but its own" {
  set_time_limit(2m)
  tab = open_game()
  (leaves_field, is_interrupted) = (each(true, false), each(true, false))
  spot = pixel_of(tab, Vector(24.0, 37.0))
  tab.finger_down(css("#map"), spot.x, spot.y)
  if leaves_field {
    tab.press_in("Fields", "enter")
    tab.press_in(css(".place", showing: "Sidelong"), "enter")
  } else {
    tab.press("n")
  }

  untouched: List<Text> = if leaves_field { ["106° E", "50%"] } else { ["99° E", "50%"] }
  tab.finger_move(css("#map"), 5.0, 5.0)
  expect settings(tab) == untouched
  if is_interrupted { tab.cancel_touch() } else { tab.finger_up() }
  expect settings(tab) == untouched
  for (title, aims) in [
    ("Home Paddock", [Aim(180, 75), Aim(99, 50), Aim(80, 50)]),
    ("Sidelong", [Aim(106, 50), Aim(95, 50), Aim(82, 50)]),
  ] {
    pick_field(tab, title)
    expect aims_shown(tab) == aims
  }
}
