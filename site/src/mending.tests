import test_tabs { BrowserTab, TestColor, becomes_true, css, role, wait }
import ./helpers {
  chosen_bale, color_on, fates, finish_roll, news, open_game, pick_field, sections_down,
  set_sliders, settings, shove, shove_bale, tally, tries_shown,
}
import ./rules/aim { Aim }
import ./rules/farm { Place }
import ./rules/helpers as rule_helpers { play }
import ./rules/vector { Vector }

with test_tabs

fn open_field(place: Place) -> BrowserTab {
  tab = open_game()
  pick_field(tab, place.title)
  tab
}

// The sections that have two battens sticking out on each side. This goes by shape, and not color.
fn sections_marked(tab: BrowserTab, place: Place) -> List<Int> {
  sections = place.field().fence_sections
  List.filled_by(sections.size, index => index).filter(index => {
    section = sections[index]
    aside = (section.to - section.from).unit().right() * 0.65
    [(0.37, true), (0.5, false), (0.63, true)].all(((share, is_batten)) => {
      [aside, -aside].all(side => {
        (color_on(tab, "#action", section.at(share) + side).a == 255) == is_batten
      })
    })
  })
}

// The sections that are down on the map, and those that are marked as mended.
fn fences_shown(tab: BrowserTab, place: Place) -> (List<Int>, List<Int>) {
  (sections_down(tab, place), sections_marked(tab, place))
}

test "a bale glances off a mended fence, and taking back undoes only the mending since its push" {
  set_time_limit(2m)
  tab = open_field(:skittle_alley)
  expect tab.is_disabled("Mend fences")
  shove(tab, 45, 70)
  expect fates(tab)[0] == "In the barn" and tally(tab) == ["1/4", "2", "0", "£10"]
  shove_bale(tab, 4, 322, 50)
  expect fates(tab)[3] == "Stranded"
  tab.click("Take back")
  expect fences_shown(tab, :skittle_alley) == ([5, 6], [])

  tab.click("Mend fences")
  expect news(tab) == "2 sections of fence were mended." and tab.is_disabled("Mend fences")
  expect fences_shown(tab, :skittle_alley) == ([], [5, 6])
    and tally(tab) == ["1/4", "2", "0", "£10"]
  expect chosen_bale(tab) == "Bale 4" and settings(tab) == ["322° NW", "50%"]
  expect tries_shown(tab) == ["322° at 50%: Stranded"]
  tab.press("space")
  expect news(tab) == "Bale 4 is away!"
  finish_roll(tab)
  expect news(tab) == "Bale 4 is home and dry." and tally(tab) == ["2/4", "2", "0", "£50"]

  tab.click("Take back")
  expect fates(tab)[3] == "Waiting" and tally(tab)[3] == "£10"
  expect fences_shown(tab, :skittle_alley) == ([], [5, 6])
  tab.click("Take back")
  expect fates(tab).all(it => it == "Waiting") and tally(tab) == ["0/4", "0", "0", "£0"]
  expect fences_shown(tab, :skittle_alley) == ([], [])
}

test "a section stays down under a stranded bale" {
  set_time_limit(2m)
  tab = open_field(:skittle_alley)
  shove(tab, 10, 70)
  expect fates(tab)[0] == "Stranded" and tally(tab) == ["0/4", "2", "0", "−£30"]
  rest = play(Place.skittle_alley.field(), [Aim(10, 70)]).bales[0].motion.position
  on_bale = List.filled_by(9, step => rest + Vector(F64(step % 3 - 1), F64(step / 3 - 1)) * 0.7)
  expect fences_shown(tab, :skittle_alley) == ([4, 7], [])
  look = on_bale.map(spot => color_on(tab, "#action", spot))

  tab.press("m")
  expect news(tab) == "1 section of fence was mended." and tab.is_disabled("Mend fences")
  expect fences_shown(tab, :skittle_alley) == ([7], [4]) and tally(tab) == ["0/4", "2", "0", "−£30"]
  expect look.all(it => it.a == 255) and on_bale.map(spot => color_on(tab, "#action", spot)) == look

  tab.click("Start over")
  shove(tab, 5, 80)
  expect fates(tab)[0] == "Stranded" and tally(tab)[1] == "2" and tab.is_disabled("Mend fences")
  tab.focus("Mute")
  before = tab.screen()
  tab.press("m")
  expect tab.screen() == before and tab.is_focused("Mute")
}

test "M mends nothing during a roll or in a dialog, and taking back undoes all that it did mend" {
  set_time_limit(2m)
  tab = open_field(:gate_close)
  shove(tab, 270, 100)
  expect fences_shown(tab, :gate_close) == ([2, 3], [])
  tab.click("Bale 3 Waiting")
  set_sliders(tab, 260, 100)
  tab.click("Push!")
  expect tab.is_disabled("Mend fences")
  tab.key_down("m")
  finish_roll(tab)
  tab.key_repeat("m")
  tab.key_up("m")
  for dialog in ["Help", "Fields"] {
    tab.click(dialog)
    tab.press("m")
    tab.click(css("dialog h2"))
    tab.press("m")
    tab.click("Close")
  }

  expect fences_shown(tab, :gate_close) == ([2, 3, 6, 7], [])
    and tally(tab) == ["0/3", "4", "0", "−£60"]
  tab.press("m")
  expect news(tab) == "4 sections of fence were mended."
  expect fences_shown(tab, :gate_close) == ([], [2, 3, 6, 7])
    and tally(tab) == ["0/3", "4", "0", "−£60"]

  tab.click("Take back")
  expect fates(tab)[2] == "Waiting" and news(tab) == "Bale 3 is ready for its one push."
  expect fences_shown(tab, :gate_close) == ([2, 3], []) and tally(tab) == ["0/3", "2", "0", "−£30"]
}

test "mended sections are in the evening report" {
  set_time_limit(2m)
  tab = open_field(:gate_close)
  shove(tab, 270, 100)
  tab.click("Mend fences")
  shove(tab, 273, 55)
  shove(tab, 288, 55)
  expect fates(tab)[1..] == ["In the barn", "In the barn"]
  expect tab.texts(css("dialog td b"))[..2] == ["Hay delivered: 2 of 3", "Fences flattened: 2"]
  expect tab.texts(css(".total b")) == ["£50"] and tab.is_visible(role(:img, "1 of 3 stars"))
  tab.click("Try again")
  expect fences_shown(tab, :gate_close) == ([], []) and tally(tab) == ["0/3", "0", "0", "£0"]
}

test "nothing is mended in the evening, in the report or out of it" {
  set_time_limit(2m)
  tab = open_field(:gate_close)
  for (bearing, strength) in [(270, 100), (273, 55), (288, 55)] { shove(tab, bearing, strength) }
  tab.press("m")
  tab.click("See the field")
  tab.press("m")
  expect tab.is_disabled("Mend fences") and fences_shown(tab, :gate_close) == ([2, 3], [])
}

test "a mended section that's broken again is in that try, and isn't charged again" {
  set_time_limit(2m)
  tab = open_field(:gate_close)
  shove(tab, 270, 100)
  tab.press("m")
  shove(tab, 290, 100)
  expect fences_shown(tab, :gate_close) == ([2, 3], []) and tally(tab) == ["1/3", "2", "0", "£10"]
  expect tab.is_enabled("Mend fences")
  tab.click("Take back")
  expect tries_shown(tab) == ["290° at 100%: In the barn, broke 2 sections"]
  expect fences_shown(tab, :gate_close) == ([], [2, 3]) and tally(tab) == ["0/3", "2", "0", "−£30"]
}

test "the dots follow a mended fence at once" {
  set_time_limit(2m)
  (tab, aim) = (open_field(:skittle_alley), Aim(322, 60))
  var today = play(Place.skittle_alley.field(), [Aim(45, 70)])
  through_gap = today.forecast(3, aim)[12]
  expect today.mend() == 2
  ends = [through_gap, today.forecast(3, aim)[12]]
  dot = TestColor { r: 255, g: 250, b: 236, a: 255 }

  shove(tab, 45, 70)
  tab.click("Bale 4 Waiting")
  set_sliders(tab, aim.bearing, aim.strength)
  wait(1s)
  expect ends.map(spot => color_on(tab, "#action", spot) == dot) == [true, false]
  tab.press("m")
  wait(250ms)
  expect ends.map(spot => color_on(tab, "#action", spot) == dot) == [false, true]
}

test "after Enter on Mend fences, which disables it, Space pushes" {
  tab = open_field(:gate_close)
  shove(tab, 270, 100)
  tab.press_in("Mend fences", "enter")
  wait(500ms)
  tab.press("space")
  expect fates(tab) == ["Stranded", "Rolling", "Waiting"]
}

test "no button moves when a fence breaks or is mended" {
  set_time_limit(2m)
  (tab, width) = (open_field(:gate_close), each(1280, 390))
  set_sliders(tab, 270, 100)
  tab.resize(width, 800)
  tab.focus("Help")
  tab.click("Push!")
  boxes = tab.bounding_boxes(css("button"))
  expect becomes_true(1m, () => tally(tab)[1] == "2")
  expect tab.bounding_boxes(css("button")) == boxes
  finish_roll(tab)
  expect tab.bounding_boxes(css("button")) == boxes
  tab.click("Mend fences")
  expect news(tab) == "2 sections of fence were mended."
  expect tab.bounding_boxes(css("button")) == boxes
}

test "Start over, a reload and a change of field leave no trace of mending" {
  set_time_limit(2m)
  tab = open_field(:gate_close)
  shove(tab, 270, 100)
  tab.press("m")
  expect fences_shown(tab, :gate_close) == ([], [2, 3])
  match each(0..3) {
    0 => tab.click("Start over")
    1 => tab.reload()
    else => {
      for title in ["Sidelong", "Gate Close"] { pick_field(tab, title) }
    }
  }

  expect fences_shown(tab, :gate_close) == ([], []) and tally(tab) == ["0/3", "0", "0", "£0"]
  expect news(tab) == "Bale 1 is ready for its one push." and tab.is_disabled("Mend fences")
}
