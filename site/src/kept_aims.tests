import random
import test_tabs { BrowserTab, css, open_blank_tab, wait }
import ./helpers {
  aims_shown, fates, finish_roll, is_drawn_over, open_game, pick_field, play_perfect_day,
  set_sliders, shove, tally,
}
import ./rules/vector { Vector }

with test_tabs

const paddock_opening: List<Aim> = [Aim(90, 50), Aim(99, 50), Aim(80, 50)]

fn aim_bale(tab: BrowserTab, number: Int, aim: Aim) {
  tab.click("Bale {number} Waiting")
  set_sliders(tab, aim.bearing, aim.strength)
}

// Whether anything is drawn across the middle of Sidelong, which is beyond the arrow and its dots.
fn shows_a_path(tab: BrowserTab) -> Bool {
  wait(500ms)
  spots =
    List.filled_by(4 * 50, step => Vector(50.0 + F64(step % 4) * 0.3, 10.0 + F64(step / 4) * 0.3))
  spots.any(spot => is_drawn_over(tab, spot))
}

test "a reload keeps the aims, pushed or not, and begins the day afresh" {
  set_time_limit(2m)
  tab = open_game()
  pick_field(tab, "Sidelong")
  shove(tab, 77, 55)
  expect fates(tab)[0] == "In the barn" and shows_a_path(tab)
  set_sliders(tab, 61, 70)
  tab.reload()
  expect tab.texts(css("h2")) == ["Sidelong"] and fates(tab) == ["Waiting", "Waiting", "Waiting"]
  expect tally(tab)[3] == "£0" and not shows_a_path(tab)
  expect aims_shown(tab) == [Aim(77, 55), Aim(61, 70), Aim(82, 50)]
  for _ in 0..2 {
    tab.click("Push!")
    finish_roll(tab)
  }

  expect tally(tab)[3] == "£80"
}

test "each field keeps its own aims, through visits and a reload" {
  tab = open_game()
  aim_bale(tab, 2, Aim(110, 100))
  pick_field(tab, "The Scarp")
  expect aims_shown(tab)[0] == Aim(99, 50)
  set_sliders(tab, 103, 40)
  pick_field(tab, "Home Paddock")
  expect aims_shown(tab) == [Aim(90, 50), Aim(110, 100), Aim(80, 50)]
  tab.reload()
  pick_field(tab, "The Scarp")
  expect aims_shown(tab)[0] == Aim(103, 40)
}

test "a saved bearing that's out of range costs just that field's aims" {
  set_time_limit(2m)
  tab = open_game()
  play_perfect_day(tab)
  tab.click("Next field")
  set_sliders(tab, 77, 55)
  pick_field(tab, "Home Paddock")
  saved = try tab.stored(:local, "hay-bale-aims/home_paddock")
  (before, some(after)) = saved.cut_text("90") else panic("no bearing was saved")
  tab.store(:local, "hay-bale-aims/home_paddock", "{before}400{after}")
  tab.reload()
  expect aims_shown(tab) == paddock_opening
  tab.click("Fields")
  expect tab.texts(css(".best"))[0] == "Best £120 ★★★"
  tab.click(css(".place", showing: "Sidelong"))
  expect aims_shown(tab)[0] == Aim(77, 55)
}

test "a diary from before aims were kept still opens" {
  tab = open_blank_tab()
  diary = `{"place":"sidelong","bests":{"home_paddock":{"takings":120,"stars":3}},"is_muted":true}`
  tab.store(:local, "hay-bale-diary", diary)
  tab.visit("/")
  set_sliders(tab, 77, 55)
  tab.reload()
  expect tab.texts(css("h2")) == ["Sidelong"] and tab.is_visible("Unmute")
  tab.click("Fields")
  expect tab.texts(css(".best"))[0] == "Best £120 ★★★"
}

// Bale 1 only gets home off bale 4's side.
test "a bumper stands at its kept aim, after a reload or a visit elsewhere" {
  tab = open_game()
  pick_field(tab, "Skittle Alley")
  aim_bale(tab, 4, Aim(40, 50))
  if each(true, false) {
    tab.reload()
  } else {
    for title in ["Sidelong", "Skittle Alley"] { pick_field(tab, title) }
  }

  shove(tab, 90, 80)
  expect fates(tab)[0] == "In the barn"
}

test "if the browser can't save, aims are kept until the reload" {
  tab = open_game()
  aim_bale(tab, 1, Aim(10, 20))
  tab.set_storage_full(true)
  aim_bale(tab, 2, Aim(110, 100))
  for title in ["The Scarp", "Home Paddock"] { pick_field(tab, title) }
  expect aims_shown(tab) == [Aim(10, 20), Aim(110, 100), Aim(80, 50)]
  tab.reload()
  expect aims_shown(tab) == [Aim(10, 20), Aim(99, 50), Aim(80, 50)]
}

test "a second tab doesn't turn the first tab's bales, and neither wipes the other's aims" {
  set_time_limit(2m)
  (first, second) = (open_game(), open_game())
  aim_bale(second, 2, Aim(200, 30))
  first.click("Start over")
  expect aims_shown(first) == paddock_opening

  aim_bale(first, 1, Aim(10, 20))
  pick_field(second, "Sidelong")
  aim_bale(second, 1, Aim(77, 55))
  aim_bale(first, 3, Aim(300, 90))
  expect aims_shown(first) == [Aim(10, 20), Aim(99, 50), Aim(300, 90)]

  first.reload()
  expect first.texts(css("h2")) == ["Sidelong"] and aims_shown(first)[0] == Aim(77, 55)
  pick_field(first, "Home Paddock")
  expect aims_shown(first) == [Aim(10, 20), Aim(200, 30), Aim(300, 90)]
}

// With two fields, steps often meet in the same one.
table opening_in(place: Place) -> List<Aim> {
  :home_paddock => paddock_opening
  else          => [Aim(106, 50), Aim(95, 50), Aim(82, 50)]
}

// What a tab should show: its field, and its bales' aims.
data Shown { place: Place, aims: List<Aim> }

test "whatever two tabs do, a bale has the aim that it was last given" {
  set_time_limit(3m)
  var chance = random.new(each(0..3))
  tabs = [open_game(), open_game()]
  var kept = Map.of([Place.home_paddock, :sidelong], place => (place, opening_in(place)))
  var last_place = Place.home_paddock
  var model = List.filled(2, Shown { place: last_place, aims: paddock_opening })
  for _ in 0..14 {
    which = chance.below(2)
    tab = tabs[which]
    edit shown = model[which]
    match chance.below(6) {
      0 => {
        tab.reload()
        shown = Shown { place: last_place, aims: kept[last_place] }
      }
      1 => {
        last_place = if shown.place == :sidelong { :home_paddock } else { :sidelong }
        pick_field(tab, last_place.title)
        shown = Shown { place: last_place, aims: kept[last_place] }
      }
      2 => for button in ["Push!", "Start over"] { tab.click(button) }
      else => {
        (index, aim) = (chance.below(3), Aim(chance.below(360), 10 + chance.below(91)))
        aim_bale(tab, index + 1, aim)
        shown.aims[index] = aim
        kept[shown.place][index] = aim
      }
    }

    expect aims_shown(tab) == shown.aims
  }
}
