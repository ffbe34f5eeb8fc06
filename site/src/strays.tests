import math { tau }
import random { Rng }
import test_tabs { BrowserTab, becomes_true, css, role, wait }
import ./helpers {
  Hand, aim_last_bale, aims_shown, fates, finish_roll, in_front, middle_of, open_game, open_phone,
  pick_field, play_perfect_day, put_finger, reach_dusk, scroll_to, set_sliders, settings, shove,
}
import ./rules/aim { Aim }
import ./rules/vector { Vector }

with test_tabs

// The spot is measured from the window's corner, and the press goes to whatever is there.
fn press_down(tab: BrowserTab, hand: Hand, spot: Vector) {
  if hand == :finger { return put_finger(tab, spot) }
  (front, there) = in_front(tab, spot)
  tab.point_at(front, there.x, there.y)
  tab.pointer_down()
}

fn let_go(tab: BrowserTab, hand: Hand) {
  if hand == :finger { tab.finger_up() } else { tab.pointer_up() }
}

fn press(tab: BrowserTab, hand: Hand, spot: Vector) {
  press_down(tab, hand, spot)
  let_go(tab, hand)
}

fn press_twice(tab: BrowserTab, hand: Hand, spot: Vector) {
  press(tab, hand, spot)
  wait(100ms)
  press(tab, hand, spot)
}

fn in_dialog(label: Str) -> Text { css("dialog button", showing: label) }

test "a double click on Next field or on a field keeps its aims, and a later click there aims" {
  set_time_limit(2m)
  tab = open_game()
  pick_field(tab, "Sidelong")
  set_sliders(tab, 77, 55)
  pick_field(tab, "Home Paddock")
  button = each("Next field", "Sidelong")
  if button == "Sidelong" { tab.click("Fields") } else { play_perfect_day(tab) }
  spot = middle_of(tab, in_dialog(button))
  press_twice(tab, :mouse, spot)
  expect tab.texts(css("h2")) == ["Sidelong"] and settings(tab) == ["77° E", "55%"]
  kept = tab.stored(:local, "hay-bale-aims/sidelong")
  expect kept is some(text) and text.starts_with(`[{"bearing":77,"strength":55}`)

  wait(1s)
  press(tab, :mouse, spot)
  expect settings(tab)[1] == "100%"
}

test "a double click on Try again keeps the aims" {
  set_time_limit(2m)
  tab = open_game()
  play_perfect_day(tab)
  press_twice(tab, :mouse, middle_of(tab, "Try again"))
  expect aims_shown(tab) == List.filled(3, Aim(90, 100))
}

test "a double click on the report's Take back doesn't go on to aim on the map beneath" {
  set_time_limit(2m)
  tab = open_game()
  play_perfect_day(tab)
  tab.point_at(css("dialog button", text: "Take back"), 10.0, 10.0)
  for _ in 0..2 {
    tab.pointer_down()
    tab.pointer_up()
    wait(100ms)
  }

  expect fates(tab)[2] == "Waiting" and settings(tab) == ["90° E", "100%"]

  // A moment later, a press there aims as usual.
  wait(1s)
  tab.pointer_down()
  expect settings(tab) != ["90° E", "100%"]
}

test "a double click on Help's Close keeps the aim" {
  tab = open_game()
  tab.resize(1920, 950)
  set_sliders(tab, 87, 70)
  tab.click("Help")
  press_twice(tab, :mouse, middle_of(tab, "Close"))
  expect not tab.is_visible(role(:dialog)) and settings(tab) == ["87° E", "70%"]
}

test "a double tap on the report's Take back or Try again doesn't move a slider beneath" {
  set_time_limit(2m)
  (tab, button) = (open_phone(), each("Take back", "Try again"))
  aim_last_bale(tab, 90)
  scroll_to(tab, 525.0)
  tab.tap("Push!")
  finish_roll(tab)
  press_twice(tab, :finger, middle_of(tab, in_dialog(button)))
  earlier = if button == "Take back" { "In the barn" } else { "Waiting" }
  expect fates(tab) == [earlier, earlier, "Waiting"] and settings(tab) == ["90° E", "100%"]
  expect (tab.value("Bearing"), tab.value("Strength")) == ("90", "100")
  tab.reload()
  expect aims_shown(tab) == List.filled(3, Aim(90, 100))
}

// All that a press could change: what's shown, the knobs, and what's saved.
fn state_of(tab: BrowserTab) -> List<Text> {
  saved = tab.stored_keys(:local).map(key => tab.stored(:local, key) else "")
  [tab.screen()] + tab.texts(css("[aria-pressed=true], button:focus, input:focus")) + saved
}

// Returns whether the first press closed a dialog. The second is a little off, and may be held.
fn expect_as_one_press(tab: BrowserTab, hand: Hand, spot: Vector, edit chance: Rng) -> Bool {
  dialogs = tab.count(css("dialog"))
  press(tab, hand, spot)
  if tab.count(css("dialog")) == dialogs { return false }
  after_one = state_of(tab)
  wait(Duration.from_ms(chance.below(450)))
  press_down(tab, hand, spot + Vector.along(chance.float() * tau) * (chance.float() * 8.0))
  if chance.chance(0.3) { wait(600ms) }
  let_go(tab, hand)
  expect state_of(tab) == after_one
  wait(600ms)
  true
}

fn open_for(hand: Hand) -> BrowserTab {
  if hand == :mouse { open_game() } else { open_phone() }
}

// The buttons are read from the page, so one that's added later is tried too.
test "a double press on any button of any dialog does just what a single one does" {
  set_time_limit(3m)
  (hand, opener) = (each(Hand.all), each("Help", "Fields", "Read the report"))
  var chance = random.new(1), index = 0
  tab = open_for(hand)
  loop {
    if opener == "Read the report" { reach_dusk(tab) }
    tab.press_in(opener, "enter")
    buttons = tab.bounding_boxes(css("dialog button"))
    spot = Vector(buttons[index].x, buttons[index].y) + Vector(20.0, 15.0)
    expect expect_as_one_press(tab, hand, spot, edit chance)
    index += 1
    if index == buttons.size { break }
  }
}

test "a double press that closes a dialog does no more, whichever control lies beneath" {
  set_time_limit(3m)
  hand = each(Hand.all)
  var chance = random.new(2), closed = 0
  tab = open_for(hand)
  if hand == :finger { tab.resize(390, 1500) }
  for key in ["space", "z", "right"] { tab.press(key) }
  for box in tab.bounding_boxes(css("#map, input, button:enabled")) {
    spot = Vector(box.x + box.width * 0.4, box.y + box.height * 0.5)
    tab.press_in(if hand == :mouse { "Help" } else { "Fields" }, "enter")
    if expect_as_one_press(tab, hand, spot, edit chance) {
      closed += 1
    } else {
      tab.press("escape")
    }

    if tab.texts(css("h2")) != ["Home Paddock"] { pick_field(tab, "Home Paddock") }
  }

  expect closed >= 10
}

test "a double click on a report that lies over Help doesn't go on to close Help" {
  set_time_limit(2m)
  var chance = random.new(3)
  tab = open_game()
  for _ in 0..2 { shove(tab, 90, 100) }
  for button in ["Push!", "Help"] { tab.click(button) }
  finish_roll(tab)
  wait(1s)
  expect expect_as_one_press(tab, :mouse, Vector(20.0, 400.0), edit chance)
  expect tab.texts(css("dialog h2")) == ["How to play"]
}

test "after a press that closed a dialog, one elsewhere works at once, and one there soon after" {
  hand = each(Hand.all)
  tab = open_for(hand)
  for (pause, offset) in [(0ms, Vector(30.0, 0.0)), (510ms, Vector {})] {
    tab.press_in("Fields", "enter")
    (spot, aim) = (middle_of(tab, in_dialog("Home Paddock")), settings(tab))
    press(tab, hand, spot)
    wait(pause)
    press(tab, hand, spot + offset)
    expect settings(tab) != aim
  }
}

test "after a double press that closed a dialog, the keys work the buttons and sliders at once" {
  hand = each(Hand.all)
  tab = open_for(hand)
  tab.click("Help")
  press_twice(tab, hand, middle_of(tab, "Close"))
  tab.press_in("Strength", "right")
  tab.press_in("Mute", "enter")
  expect settings(tab) == ["90° E", "51%"] and tab.is_visible("Unmute")
}

fn is_report_open(tab: BrowserTab) -> Bool { tab.count(css("dialog.evening")) == 1 }

fn await_report(tab: BrowserTab) { expect becomes_true(1s, () => is_report_open(tab)) }

test "a tap meant for Take back does nothing in a report that has just opened, but a later one works" {
  set_time_limit(2m)
  tab = open_phone(height: 664)
  aim_last_bale(tab, 110)
  scroll_to(tab, 0.0)
  reach_dusk(tab)
  spot = middle_of(tab, "Take back")
  await_report(tab)
  wait(100ms)
  press(tab, :finger, spot)
  expect tab.texts(css("h2")) == ["Home Paddock", "Evening report"]
  expect tab.has_text(role(:dialog), "2 of 3") and tab.texts(css(".total b")) == ["£80"]

  wait(1s)
  tab.tap(in_dialog("Take back"))
  expect fates(tab)[2] == "Waiting" and settings(tab) == ["110° E", "100%"]
  expect tab.texts(css(".try b")) == ["110° at 100%"]
}

// Takes back the last push and makes it again, with the keys.
fn repeat_dusk(tab: BrowserTab) {
  tab.press("z")
  reach_dusk(tab)
}

test "no press changes anything if it begins before a report has been open for half a second" {
  set_time_limit(3m)
  hand = each(Hand.all)
  tab = open_for(hand)
  aim_last_bale(tab, 110)
  scroll_to(tab, 0.0)
  reach_dusk(tab)
  await_report(tab)
  buttons = tab.bounding_boxes(css("dialog button")).map(box => Vector(box.x + 20.0, box.y + 15.0))
  spots = buttons + [Vector(4.0, 4.0)]
  opened = state_of(tab)
  for pause in [0ms, 240ms, 240ms] {
    wait(pause)
    for spot in spots {
      press(tab, hand, spot)
      expect state_of(tab) == opened
    }
  }

  // These are let go after the half second, and the first comes down before the report opens.
  for (spot, is_early) in [(spots[0], true), (spots[0], false), (spots[buttons.size], false)] {
    repeat_dusk(tab)
    if is_early { press_down(tab, hand, spot) }
    await_report(tab)
    if not is_early { press_down(tab, hand, spot) }
    wait(600ms)
    let_go(tab, hand)
    expect state_of(tab) == opened
  }
}

test "the report takes a press after half a second, a key at once, and a press at once if asked for" {
  set_time_limit(3m)
  hand = each(Hand.all)
  tab = open_for(hand)
  aim_last_bale(tab, 110)
  scroll_to(tab, 0.0)
  reach_dusk(tab)
  await_report(tab)
  leave = middle_of(tab, "See the field")
  wait(510ms)
  press(tab, hand, leave)
  expect not is_report_open(tab)

  for has_opened in [false, true] {
    repeat_dusk(tab)
    if has_opened {
      await_report(tab)
      tab.press("escape")
    }

    press(tab, hand, middle_of(tab, "Read the report"))
    expect is_report_open(tab)
    press(tab, hand, leave)
    expect not becomes_true(2s, () => is_report_open(tab))
  }

  repeat_dusk(tab)
  await_report(tab)
  tab.press("z")
  press(tab, hand, middle_of(tab, "Take back"))
  expect fates(tab) == ["In the barn", "Waiting", "Waiting"]

  for _ in 0..2 { shove(tab, 90, 100) }
  repeat_dusk(tab)
  await_report(tab)
  tab.press("enter")
  expect tab.texts(css("h2")) == ["Sidelong"]
}
