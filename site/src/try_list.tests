import test_tabs { becomes_true, css, wait }
import ./helpers {
  aims_shown, chosen_bale, fates, finish_roll, open_game, pick_field, set_sliders, settings, shove,
  shove_bale, shows_straw, tally, tries_shown, try_out,
}
import ./rules/aim { Aim }
import ./rules/farm { Place }
import ./rules/helpers as rule_helpers { play }

with test_tabs

test "the last three tries are listed, newest first, and choosing one takes up its aim" {
  set_time_limit(3m)
  tab = open_game()
  expect tries_shown(tab) == [] and tab.has_text(css(".tries"), "None yet")
  for (bearing, strength) in [(120, 100), (110, 100), (270, 30)] { try_out(tab, bearing, strength) }
  west = "270° at 30%: Stranded"
  fence = "110° at 100%: Stranded, broke 1 section"
  pond = "120° at 100%: In a pond"
  expect tries_shown(tab) == [west, fence, pond] and not tab.has_text(css(".tries"), "None yet")

  tab.click(css(".try", showing: "110° at 100%"))
  wait(1s)
  expect settings(tab) == ["110° E", "100%"] and not fates(tab).has("Rolling")

  // Until its roll has ended, the new try isn't listed, and no other can be chosen.
  tab.press("space")
  expect tries_shown(tab) == [west, fence, pond] and tab.count(css(".try:enabled")) == 0
  finish_roll(tab)
  expect tab.is_visible("Bale 2's last tries") and tries_shown(tab) == []
  tab.click("Take back")
  expect tries_shown(tab) == [fence, west, pond]
  try_out(tab, 90, 100)
  expect tries_shown(tab) == ["90° at 100%: In the barn", fence, west]

  tab.click(css(".try", showing: "270° at 30%"))
  tab.reload()
  expect settings(tab) == ["270° W", "30%"] and tries_shown(tab) == []
}

test "a try has just its own broken sections, and outlasts Take back and Start over" {
  set_time_limit(2m)
  tab = open_game()
  pick_field(tab, "Gate Close")
  shove(tab, 270, 100)
  shove_bale(tab, 3, 260, 100)
  expect tally(tab) == ["0/3", "4", "0", "−£60"]

  tab.click("Take back")
  wait(500ms)
  first = play(Place.gate_close.field(), [Aim(270, 100)]).bales[0]
  expect chosen_bale(tab) == "Bale 3" and shows_straw(tab, first.motion.position)
  expect tally(tab) == ["0/3", "2", "0", "−£30"]
  expect tries_shown(tab) == ["260° at 100%: Stranded, broke 2 sections"]

  tab.click("Start over")
  tab.click("Bale 3 Waiting")
  expect tab.is_disabled("Take back")
  expect tries_shown(tab) == ["260° at 100%: Stranded, broke 2 sections"]
}

test "a roll that's interrupted is cut short, with its sections so far" {
  set_time_limit(2m)
  tab = open_game()
  set_sliders(tab, 110, 100)
  tab.click("Push!")
  expect becomes_true(1m, () => tally(tab)[1] == "1")
  tab.click(each("Take back", "Start over"))
  wait(20s)
  expect tries_shown(tab) == ["110° at 100%: Cut short, broke 1 section"]
}

test "a try that was soggy says so, though its bale is dry again" {
  set_time_limit(2m)
  tab = open_game()
  pick_field(tab, "Duck Bottom")
  tab.click("Bale 4 Waiting")
  try_out(tab, 59, 100)
  expect tries_shown(tab) == ["59° at 100%: In the barn, soggy"]
}

test "a visit to another field clears the tries, even of a bale that was rolling" {
  tab = open_game()
  for button in ["Push!", "Take back", "Push!"] { tab.click(button) }
  pick_field(tab, "Home Paddock")
  expect tries_shown(tab) == ["90° at 50%: Cut short"]
  for title in ["Sidelong", "Home Paddock"] {
    pick_field(tab, title)
    expect tries_shown(tab) == []
  }
}

test "a try can be chosen by the keyboard, which aims just its own bale and doesn't push" {
  tab = open_game()
  for key in ["n", "space", "z", "shift+left", "up"] { tab.press(key) }
  expect settings(tab) == ["89° E", "52%"]
  for _ in 0..12 {
    if not tab.is_focused(css(".try")) { tab.press("tab") }
  }

  tab.press(each("space", "enter"))
  expect fates(tab) == ["Waiting", "Waiting", "Waiting"]
  expect aims_shown(tab) == [Aim(90, 50), Aim(99, 50), Aim(80, 50)]
}
