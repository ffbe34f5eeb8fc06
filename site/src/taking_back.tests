import test_tabs { becomes_true, css, wait }
import ./helpers {
  aims_shown, chosen_bale, color_on, fates, finish_roll, news, open_game, pick_field, set_sliders,
  settings, shove, shove_bale, shows_straw, tally, tries_shown,
}
import ./rules/aim { Aim }
import ./rules/vector { Vector }

with test_tabs

test "pushes are taken back one at a time, back to the morning, and holding Z takes back one" {
  set_time_limit(2m)
  tab = open_game()
  section = Vector(62.375, 34.875)
  expect tab.is_disabled("Take back")
  shove(tab, 90, 100)
  shove(tab, 110, 100)
  expect tally(tab) == ["1/3", "1", "0", "£25"] and color_on(tab, "#action", section).a < 200

  tab.click("Take back")
  wait(500ms)
  expect fates(tab) == ["In the barn", "Waiting", "Waiting"]
  expect chosen_bale(tab) == "Bale 2" and settings(tab) == ["110° E", "100%"]
  expect news(tab) == "Bale 2 is ready for its one push."
  expect tally(tab) == ["1/3", "0", "0", "£40"] and color_on(tab, "#action", section).a == 255

  tab.press("space")
  finish_roll(tab)
  expect tally(tab) == ["1/3", "1", "0", "£25"]
  tab.key_down("z")
  for _ in 0..3 { tab.key_repeat("z") }
  tab.key_up("z")
  expect fates(tab) == ["In the barn", "Waiting", "Waiting"]

  tab.press("z")
  expect fates(tab) == ["Waiting", "Waiting", "Waiting"] and tally(tab) == ["0/3", "0", "0", "£0"]
  expect tab.is_disabled("Take back")
  expect aims_shown(tab) == [Aim(90, 100), Aim(110, 100), Aim(80, 50)]
}

test "a pond counts until the last bale in it is taken back, and that bale is dry again" {
  set_time_limit(2m)
  tab = open_game()
  pick_field(tab, "Duck Bottom")
  shove_bale(tab, 4, 88, 50)
  shove_bale(tab, 2, 90, 50)
  expect fates(tab) == ["Waiting", "Stranded", "Waiting", "In a pond"]
  for ponds in ["1", "0"] {
    tab.click("Take back")
    expect tally(tab)[2] == ponds
  }

  shove(tab, 124, 85)
  expect news(tab) == "Bale 4 is home and dry." and tally(tab)[3] == "£40"
}

test "a bumper that was turned after a push stays turned when that push is taken back" {
  set_time_limit(2m)
  tab = open_game()
  pick_field(tab, "Skittle Alley")
  tab.click("Bale 4 Waiting")
  tab.type("Bearing", "40")
  shove_bale(tab, 1, 90, 80)
  tab.click("Bale 4 Waiting")
  tab.type("Bearing", "0")
  shove_bale(tab, 2, 200, 30)
  expect fates(tab) == ["In the barn", "Stranded", "Waiting", "Waiting"]

  tab.click("Take back")
  tab.click("Bale 4 Waiting")
  expect fates(tab)[..2] == ["In the barn", "Waiting"] and settings(tab)[0] == "0° N"
  tab.click("Take back")
  tab.click("Push!")
  finish_roll(tab)
  expect fates(tab) == ["Stranded", "Waiting", "Waiting", "Waiting"]

  // The same aim ended differently this time, and that's the try that's listed.
  tab.click("Take back")
  expect tries_shown(tab) == ["90° at 80%: Stranded"]
}

test "a rolling bale is back at once, and its splinters and their price are gone" {
  set_time_limit(2m)
  tab = open_game()
  over_fence = List.filled_by(40, step => Vector(59.0 + 0.3 * F64(step % 8), 30.0 + F64(step / 8)))
  set_sliders(tab, 110, 100)
  tab.click("Push!")
  expect becomes_true(1m, () => tally(tab)[1] == "1")
  wait(250ms)
  expect fates(tab)[0] == "Rolling"
  expect over_fence.any(spot => color_on(tab, "#action", spot).a == 255)
  tab.press("z")
  expect fates(tab)[0] == "Waiting" and tally(tab) == ["0/3", "0", "0", "£0"]
  wait(250ms)
  expect shows_straw(tab, Vector(24.9, 25.0))
  expect over_fence.all(spot => color_on(tab, "#action", spot).a < 255)
}

test "there's no push to take back after Start over, a reload or a change of field" {
  tab = open_game()
  tab.click("Push!")
  expect tab.is_enabled("Take back")
  match each(0..3) {
    0 => tab.click("Start over")
    1 => tab.reload()
    else => pick_field(tab, "Sidelong")
  }

  tab.click("Bale 2 Waiting")
  tab.focus("Mute")
  before = tab.screen()
  tab.press("z")
  expect tab.is_disabled("Take back") and tab.screen() == before and tab.is_focused("Mute")
}

test "Z takes nothing back in Help or Fields, even after a click on their words" {
  tab = open_game()
  tab.click("Push!")
  tab.click(each("Help", "Fields"))
  tab.press("z")
  tab.click(css("dialog h2"))
  tab.press("z")
  expect fates(tab)[0] == "Rolling"
}

test "holding Enter on Take back takes back one push" {
  tab = open_game()
  shove(tab, 90, 100)
  tab.click("Push!")
  tab.focus("Take back")
  tab.key_down("enter")
  tab.key_repeat("enter")
  tab.key_up("enter")
  expect fates(tab) == ["In the barn", "Waiting", "Waiting"]
}
