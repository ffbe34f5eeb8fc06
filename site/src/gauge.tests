import test_tabs { css }
import ./helpers { fates, open_game, pick_field, set_sliders, shove }

// Under Sidelong's third bale, the field falls by 4% to the east and by 8.6% to the south.
test "the gauge reads the slope across the bale, and not along it" with test_tabs {
  tab = open_game()
  pick_field(tab, "Sidelong")
  tab.click("Bale 3 Waiting")
  set_sliders(tab, 90, 50)
  expect tab.texts(css(".gauge b")) == ["9%"]
  set_sliders(tab, 0, 50)
  expect tab.texts(css(".gauge b")) == ["4%"]
}

// The picture is turned clockwise, by a positive angle, when the ground falls to the right.
test "the gauge's bale leans downhill" with test_tabs {
  tab = open_game()
  pick_field(tab, "Sidelong")
  tab.click("Bale 3 Waiting")
  for (bearing, turn) in [(90, "rotate(4."), (270, "rotate(-4.")] {
    set_sliders(tab, bearing, 50)
    expect tab.attribute(css(".gauge g"), "transform") is some(text) and text.starts_with(turn)
  }
}

// The last bale tips on a side slope of 25.04%.
test "the gauge of a bale that has only just tipped reads over the limit" with test_tabs {
  set_time_limit(2m)
  tab = open_game()
  pick_field(tab, "The Scarp")
  for (bearing, strength) in [(102, 60), (102, 60), (84, 70)] { shove(tab, bearing, strength) }
  tab.click("See the field")
  expect fates(tab)[2] == "On its end" and tab.is_visible("Tips above 25%")
  expect tab.texts(css(".gauge b")) == ["26%"]
}

test "the news of a tip gives its slope, and the gauge says that it has moved on" with test_tabs {
  tab = open_game()
  pick_field(tab, "The Scarp")
  shove(tab, 70, 80)
  expect tab.texts(css(".news")) == ["Bale 1 tipped on a side slope of 27%."]
  expect tab.texts(css(".gauge p")) == ["Bale 2's side slope 1%"]
}
