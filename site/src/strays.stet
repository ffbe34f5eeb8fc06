// A stray press lands on something that its owner hadn't seen yet. The second half of a double
// click is one, if the first half closed a dialog, and so is any that the evening report opens
// under. No part of the page hears a stray press.
import browser
import ./evening
import ./fingers
import ./rules/vector { Vector }

pub const moment = 500ms

// The two halves of a double click are within this many pixels of each other.
const same_spot = 24.0

// `stale_from` is when its moment ended, once it has.
data Click { spot: Vector, dialog: HTMLDialogElement, stale_from: F64? = none }

// The latest click or tap, if it was in a dialog or on its backdrop.
var latest_click: Click? = none

// A press that began before this time is stray.
var heeded_from = 0.0

data Press { began: F64, began_stray: Bool }

// The latest press, from when it comes down until its click.
var current: Press? = none
live is_stray = @current is some(held) and (held.began_stray or held.began < @heeded_from)

pub fn watch() {
  window.on_pointerdown(event => begin(event), capture: true)
  window.on_mousedown(event => swallow_if_stray(event), capture: true)

  // A slider follows a finger even if its pointer's events are swallowed.
  window.on_touchstart(_ => if @is_stray { fingers.call_off() }, capture: true)

  // A button that's pressed by a key gets a click too, whose count is 0.
  window.on_click(event => if event.detail > 0 { finish(event) }, capture: true)
}

// A busy page hears of a press late, so each is judged by its time stamp. This is on that clock.
fn now() -> F64 { Event("now").time_stamp }

fn spot_of(event: browser.PointerEvent) -> Vector { Vector(event.client_x, event.client_y) }

fn begin(event: browser.PointerEvent) {
  @current = Press { began: event.time_stamp, began_stray: is_second_half(event) or evening.is_new }
  if not @is_stray { @latest_click = none }
  swallow_if_stray(event)
}

fn is_second_half(event: browser.PointerEvent) -> Bool {
  first = @latest_click else return false
  if first.stale_from is some(time) and event.time_stamp >= time { return false }
  not first.dialog.is_connected and first.spot.distance_to(spot_of(event)) < same_spot
}

// That covers one that's still held, since a finger's click goes to whatever is there when it
// lifts.
pub fn ignore_earlier_presses() { @heeded_from = now() }

fn finish(click: browser.PointerEvent) {
  swallow_if_stray(click)
  if not @is_stray and click.target_element?.closest("dialog") is some(dialog) {
    remember(Click { spot: spot_of(click), dialog })
  }

  @current = none
}

action remember(click: Click) {
  restart if running

  @latest_click = click
  await sleep(moment)
  if edit @latest_click is some(latest) { latest.stale_from = now() }
}

fn swallow_if_stray(event: Event) {
  if not @is_stray { return }
  event.prevent_default()
  event.stop_propagation()
}
