import test_tabs { BrowserTab, css }
import ./helpers { fates, finish_roll, news, open_game, pick_field, set_sliders, shove }
import ./rules/aim { Aim }
import ./rules/day { Day }
import ./rules/farm { Place }
import ./rules/helpers as rule_helpers { roll_out }

// Under Sidelong's third bale, the field falls by 4% to the east and by 8.6% to the south.
test "the gauge reads the slope across the bale, and not along it" with test_tabs {
  tab = open_game()
  pick_field(tab, "Sidelong")
  tab.click("Bale 3 Waiting")
  set_sliders(tab, 90, 50)
  expect tab.texts(css(".gauge b")) == ["9%"]
  set_sliders(tab, 0, 50)
  expect tab.texts(css(".gauge b")) == ["4%"]
}

// The picture is turned clockwise, by a positive angle, when the ground falls to the right.
test "the gauge's bale leans downhill" with test_tabs {
  tab = open_game()
  pick_field(tab, "Sidelong")
  tab.click("Bale 3 Waiting")
  for (bearing, turn) in [(90, "rotate(4."), (270, "rotate(-4.")] {
    set_sliders(tab, bearing, 50)
    expect tab.attribute(css(".gauge g"), "transform") is some(text) and text.starts_with(turn)
  }
}

// The last bale tips on a side slope of 25.04%.
test "the gauge of a bale that has only just tipped reads over the limit" with test_tabs {
  set_time_limit(2m)
  tab = open_game()
  pick_field(tab, "The Scarp")
  for (bearing, strength) in [(102, 60), (102, 60), (84, 70)] { shove(tab, bearing, strength) }
  tab.click("See the field")
  expect fates(tab)[2] == "On its end" and tab.is_visible("Tips above 25%")
  expect tab.texts(css(".gauge b")) == ["26%"]
}

test "the news of a tip gives its slope, and the gauge says that it has moved on" with test_tabs {
  tab = open_game()
  pick_field(tab, "The Scarp")
  shove(tab, 70, 80)
  expect news(tab) == "Bale 1 tipped on a side slope of 27%."
  expect tab.texts(css(".gauge p")) == ["Bale 2's side slope 1%"]
}

// A slope that has tipped a bale never reads as low as the limit.
fn figure_for(model: Day, index: Size) -> Int {
  slope = side_slope(model.field.ground, model.bales[index].motion)
  nearest = (slope.abs() * 100.0).round().to_int_clamped()
  if model.bales[index].fate == :tipped and nearest == 25 { 26 } else { nearest }
}

fn expect_gauge(tab: BrowserTab, model: Day, index: Size) {
  expect tab.texts(css(".gauge p")) == ["Bale {index + 1}'s side slope {figure_for(model, index)}%"]
}

// Bales 1 and 2 tip to opposite sides, and bale 3 only just tips.
test "in any order, each slope on the page is that of the bale that it names" with test_tabs {
  set_time_limit(2m)
  order: [Size; 3] = each([0, 1, 2], [2, 1, 0], [1, 2, 0])
  aims = [Aim(70, 80), Aim(175, 100), Aim(84, 70)]
  tab = open_game()
  pick_field(tab, "The Scarp")
  var model = Day(Place.the_scarp.field())
  for index, aim in aims {
    tab.click("Bale {index + 1} Waiting")
    set_sliders(tab, aim.bearing, aim.strength)
    model.turn(index, aim)
  }

  for index in order {
    tab.click("Bale {index + 1} Waiting")
    expect_gauge(tab, model, index)
    tab.click("Push!")
    finish_roll(tab)
    roll_out(edit model, index, aims[index])
    figure = figure_for(model, index)
    expect news(tab) == "Bale {index + 1} tipped on a side slope of {figure}%."
    expect_gauge(tab, model, model.first_waiting_bale() else index)
  }

  expect figure_for(model, 2) == 26
  slopes = model.bales.map(bale => side_slope(model.field.ground, bale.motion))
  expect slopes[0] < 0.0 < slopes[1]
}
