import test_tabs { wait }
import ./helpers {
  color_on, fates, open_game, pick_field, play_poor_day, set_sliders, shove, shows_straw,
  tries_shown,
}
import ./rules/aim { Aim }
import ./rules/farm { Place }
import ./rules/helpers as rule_helpers

// The speaker's calls are recorded, so this has nothing to do.
type Ear {}

Ear is Speaker {
  fn sound(self, _tone: Tone) {}
  fn hush(self) {}
}

with test_tabs, Speaker = Ear {}

// Each sound is known by the pitches at which its tones begin.
table pitches_of(cue: Cue) -> List<Int> {
  :shove    => [150]
  :thump    => [110]
  :tip      => [130, 98]
  :crack    => [900, 900, 900]
  :splash   => [180, 520, 520]
  :delivery => [523, 659, 784]
}

// All that the speaker has played so far. A tone that's part of no sound fails the test.
fn heard() -> List<Cue> {
  pitches = Speaker.sound.calls.map(call => call.args.tone.from.round().to_int_clamped())
  var cues = List<Cue>(), at = 0
  while at < pitches.size {
    matches = Cue.all.filter(cue => pitches[at..].starts_with(pitches_of(cue)))
    expect matches.size == 1
    cues.push(matches[0])
    at += pitches_of(matches[0]).size
  }

  cues
}

test "a push, a delivery, a broken fence, a thump and a splash each make their own sound" {
  set_time_limit(2m)
  play_poor_day(open_game())
  expect heard() == [:shove, :delivery, :shove, :crack, :thump, :shove, :splash]
}

test "a tip is heard after its push" {
  tab = open_game()
  pick_field(tab, "The Scarp")
  shove(tab, 70, 80)
  expect heard() == [:shove, :tip]
}

test "with Mute on, the same pushes make no sound, until it's turned off" {
  set_time_limit(2m)
  tab = open_game()
  tab.click("Mute")
  play_poor_day(tab)
  tab.click("See the field")
  pick_field(tab, "The Scarp")
  shove(tab, 70, 80)
  expect heard() == []

  tab.click("Unmute")
  tab.click("Push!")
  expect heard() == [:shove]
}

test "nothing more is heard of a roll that's taken back, and a tipped bale stays till its turn" {
  set_time_limit(2m)
  tab = open_game()
  pick_field(tab, "The Scarp")
  shove(tab, 70, 80)
  set_sliders(tab, 102, 40)
  tab.click("Push!")
  wait(1s)
  expect fates(tab)[1] == "Rolling" and Speaker.hush.calls.is_empty()
  tab.press("z")
  expect Speaker.hush.calls.size == 1 and tries_shown(tab) == ["102° at 40%: Cut short"]
  wait(20s)
  expect fates(tab) == ["On its end", "Waiting", "Waiting"] and heard() == [:shove, :tip, :shove]

  tipped = rule_helpers.play(Place.the_scarp.field(), [Aim(70, 80)]).bales[0].motion
  edge = tipped.position + tipped.forward().right() * 0.9
  expect shows_straw(tab, edge) and color_on(tab, "#action", edge).b < 150

  tab.press("z")
  wait(500ms)

  // The paper of its try's letter is now where it stood.
  expect fates(tab)[0] == "Waiting" and color_on(tab, "#action", edge).b == 236
  shove(tab, 103, 40)
  expect fates(tab)[0] == "In the barn"
}
