import test_tabs
import ./helpers { open_game, pick_field, play_poor_day, shove }

// The speaker's calls are recorded, so this has nothing to do.
type Ear {}

Ear is Speaker {
  fn sound(self, _tone: Tone) {}
}

with test_tabs, Speaker = Ear {}

// Each sound is known by the pitches at which its tones begin.
table pitches_of(cue: Cue) -> List<Int> {
  :shove    => [150]
  :thump    => [110]
  :tip      => [130, 98]
  :crack    => [900, 900, 900]
  :splash   => [180, 520, 520]
  :delivery => [523, 659, 784]
}

// All that the speaker has played so far. A tone that's part of no sound fails the test.
fn heard() -> List<Cue> {
  pitches = Speaker.sound.calls.map(call => call.args.tone.from.round().to_int_clamped())
  var cues = List<Cue>(), at = 0
  while at < pitches.size {
    matches = Cue.all.filter(cue => pitches[at..].starts_with(pitches_of(cue)))
    expect matches.size == 1
    cues.push(matches[0])
    at += pitches_of(matches[0]).size
  }

  cues
}

test "a push, a delivery, a broken fence, a thump and a splash each make their own sound" {
  set_time_limit(2m)
  play_poor_day(open_game())
  expect heard() == [:shove, :delivery, :shove, :crack, :thump, :shove, :splash]
}

test "a tip is heard after its push" {
  tab = open_game()
  pick_field(tab, "The Scarp")
  shove(tab, 70, 80)
  expect heard() == [:shove, :tip]
}

test "with Mute on, the same pushes make no sound, until it's turned off" {
  set_time_limit(2m)
  tab = open_game()
  tab.click("Mute")
  play_poor_day(tab)
  tab.click("See the field")
  pick_field(tab, "The Scarp")
  shove(tab, 70, 80)
  expect heard() == []

  tab.click("Unmute")
  tab.click("Push!")
  expect heard() == [:shove]
}
