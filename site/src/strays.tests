import test_tabs { BrowserTab, css, role, wait }
import ./helpers {
  aims_shown, fates, finish_roll, in_front, middle_of, open_game, open_phone, pick_field,
  play_perfect_day, put_finger, scroll_to, set_sliders, settings, shove,
}
import ./rules/aim { Aim }
import ./rules/vector { Vector }

with test_tabs

type Hand = mouse | finger

// The spot is measured from the window's corner, and the press goes to whatever is there.
fn press_down(tab: BrowserTab, hand: Hand, spot: Vector) {
  if hand == :finger { return put_finger(tab, spot) }
  (front, there) = in_front(tab, spot)
  tab.point_at(front, there.x, there.y)
  tab.pointer_down()
}

fn let_go(tab: BrowserTab, hand: Hand) {
  if hand == :finger { tab.finger_up() } else { tab.pointer_up() }
}

fn press(tab: BrowserTab, hand: Hand, spot: Vector) {
  press_down(tab, hand, spot)
  let_go(tab, hand)
}

fn press_twice(tab: BrowserTab, hand: Hand, spot: Vector) {
  press(tab, hand, spot)
  wait(100ms)
  press(tab, hand, spot)
}

fn in_dialog(label: Str) -> Text { css("dialog button", showing: label) }

test "a double click on Next field or on a field keeps its aims, and a later click there aims" {
  set_time_limit(2m)
  tab = open_game()
  pick_field(tab, "Sidelong")
  set_sliders(tab, 77, 55)
  pick_field(tab, "Home Paddock")
  button = each("Next field", "Sidelong")
  if button == "Sidelong" { tab.click("Fields") } else { play_perfect_day(tab) }
  spot = middle_of(tab, in_dialog(button))
  press_twice(tab, :mouse, spot)
  expect tab.texts(css("h2")) == ["Sidelong"] and settings(tab) == ["77° E", "55%"]
  kept = tab.stored(:local, "hay-bale-aims/sidelong")
  expect kept is some(text) and text.starts_with(`[{"bearing":77,"strength":55}`)

  wait(1s)
  press(tab, :mouse, spot)
  expect settings(tab)[1] == "100%"
}

test "a double click on Try again keeps the aims" {
  set_time_limit(2m)
  tab = open_game()
  play_perfect_day(tab)
  press_twice(tab, :mouse, middle_of(tab, "Try again"))
  expect aims_shown(tab) == List.filled(3, Aim(90, 100))
}

test "a double click on Help's Close keeps the aim" {
  tab = open_game()
  tab.resize(1920, 950)
  set_sliders(tab, 87, 70)
  tab.click("Help")
  press_twice(tab, :mouse, middle_of(tab, "Close"))
  expect not tab.is_visible(role(:dialog)) and settings(tab) == ["87° E", "70%"]
}

test "a double tap on the report's Take back or Try again doesn't move a slider beneath" {
  set_time_limit(2m)
  (tab, button) = (open_phone(), each("Take back", "Try again"))
  for _ in 0..2 { shove(tab, 90, 100) }
  set_sliders(tab, 90, 100)
  scroll_to(tab, 525.0)
  tab.tap("Push!")
  finish_roll(tab)
  press_twice(tab, :finger, middle_of(tab, in_dialog(button)))
  earlier = if button == "Take back" { "In the barn" } else { "Waiting" }
  expect fates(tab) == [earlier, earlier, "Waiting"] and settings(tab) == ["90° E", "100%"]
  expect (tab.value("Bearing"), tab.value("Strength")) == ("90", "100")
  tab.reload()
  expect aims_shown(tab) == List.filled(3, Aim(90, 100))
}
