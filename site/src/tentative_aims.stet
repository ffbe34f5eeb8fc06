// An aim from the map or a slider is tentative. A finger aims as soon as it lands, before anyone
// can tell that it means to scroll or pinch, so what it replaces is noted and can be put back. The
// mouse and a slider's keys raise the same events, so their aims come this way too.
import browser
import ./aiming { AimNote }
import ./game
import ./rules/aim { Aim }

// The aims that have been replaced since the first finger, or the mouse's button, came down.
var replaced: List<AimNote> = []

// This lasts until every finger has lifted.
pub var are_called_off = false

// These listen on the window, since a second finger makes a pinch wherever it lands.
pub fn watch() {
  window.on_pointerdown(event => land(event), capture: true)

  // Once the page scrolls there are no more pointer events, but a slider still hears each finger.
  window.on_touchstart(event => if event.touches.size > 1 { call_off() }, capture: true)
  window.on_touchend(event => lift(event), capture: true)
  window.on_touchcancel(event => lift(event), capture: true)
}

fn land(event: browser.PointerEvent) {
  if event.is_primary { forget() } else { call_off() }
}

fn lift(event: TouchEvent) {
  if event.touches.is_empty() { forget() }
}

fn forget() {
  @replaced = []
  @are_called_off = false
}

pub fn set(next: Aim) {
  if @are_called_off { return }
  if not @replaced.any(note => note.bale == game.chosen_id) { @replaced.push(aiming.note_aim()) }
  aiming.set_aim(next)
}

pub fn put_back() {
  for note in @replaced { aiming.put_back(note) }
  @replaced = []
}

pub fn call_off() {
  put_back()
  @are_called_off = true
}
