import test_tabs { css, wait }
import ./helpers { color_on, fates, open_game, pixel_of, point_to, settings, shove }

with test_tabs

// The first bale is at (24, 25), and the third at (10, 35).

test "the arrow follows a drag, and letting go doesn't push" {
  tab = open_game()
  point_to(tab, 24.0, 21.0)
  tab.pointer_down()
  expect settings(tab) == ["0° N", "25%"]
  point_to(tab, 24.0, 37.0)
  tab.pointer_up()
  point_to(tab, 50.0, 10.0)
  wait(500ms)
  expect settings(tab) == ["180° S", "75%"] and fates(tab)[0] == "Waiting"
  expect color_on(tab, "#action", Vector(24.0, 36.0)).a == 255
  expect color_on(tab, "#action", Vector(30.0, 25.0)).a == 0
}

test "a click on a waiting bale chooses it without turning it" {
  tab = open_game()
  point_to(tab, 9.5, 35.5)
  tab.pointer_down()
  tab.pointer_up()
  expect tab.texts(css(".bale[aria-pressed=true] b")) == ["Bale 3"]
  expect settings(tab) == ["80° E", "50%"]
}

test "a second finger is ignored, and an interrupted touch puts the aim back" {
  tab = open_game()
  (first, second) = (pixel_of(tab, Vector(24.0, 37.0)), pixel_of(tab, Vector(10.0, 35.0)))
  tab.finger_down(css("#map"), first.x, first.y)
  tab.finger_down(css("#map"), second.x, second.y, finger: 2)
  tab.finger_move(css("#map"), 5.0, 5.0, finger: 2)
  expect settings(tab) == ["180° S", "75%"]
  tab.cancel_touch()
  expect settings(tab) == ["90° E", "50%"]
}

test "a bale leaves a track where it rolled" {
  tab = open_game()
  expect color_on(tab, "#action", Vector(45.0, 25.0)).a == 0
  shove(tab, 90, 100)
  expect color_on(tab, "#action", Vector(45.0, 25.0)).a > 0
  expect color_on(tab, "#action", Vector(45.0, 29.0)).a == 0
}
