// A stray press lands on something that its owner hadn't seen yet. The second half of a double
// click is one, if the first half closed a dialog, and so is any that the evening report opens
// under. No part of the page hears a stray press.
import browser
import ./evening
import ./fingers
import ./rules/vector { Vector }

pub const moment = 500ms

// The two halves of a double click are within this many pixels of each other.
const same_spot = 24.0

data Click { spot: Vector, dialog: HTMLDialogElement }

// The latest click or tap, if it was in a dialog or on its backdrop, and only a moment ago.
var recent_click: Click? = none

type Press = meant | stray

// The latest press, from when it comes down until its click.
var current: Press? = none
live is_stray = @current == :stray

pub fn watch() {
  window.on_pointerdown(event => begin(event), capture: true)
  window.on_mousedown(event => swallow_if_stray(event), capture: true)

  // A slider follows a finger even if its pointer's events are swallowed.
  window.on_touchstart(_ => if @is_stray { fingers.call_off() }, capture: true)

  // A button that's pressed by a key gets a click too, whose count is 0.
  window.on_click(event => if event.detail > 0 { finish(event) }, capture: true)
}

fn spot_of(event: browser.PointerEvent) -> Vector { Vector(event.client_x, event.client_y) }

fn begin(event: browser.PointerEvent) {
  @current = if is_second_half(event) or evening.is_new { :stray } else { :meant }
  if not @is_stray { @recent_click = none }
  swallow_if_stray(event)
}

fn is_second_half(event: browser.PointerEvent) -> Bool {
  first = @recent_click else return false
  not first.dialog.is_connected and first.spot.distance_to(spot_of(event)) < same_spot
}

// A finger's click goes to whatever is there when it lifts, and not to what it came down on.
pub fn ignore_held_press() {
  if @current is not none { @current = :stray }
}

fn finish(click: browser.PointerEvent) {
  swallow_if_stray(click)
  if not @is_stray and click.target_element?.closest("dialog") is some(dialog) {
    remember(Click { spot: spot_of(click), dialog })
  }

  @current = none
}

action remember(click: Click) {
  restart if running

  @recent_click = click
  await sleep(moment)
  @recent_click = none
}

fn swallow_if_stray(event: Event) {
  if not @is_stray { return }
  event.prevent_default()
  event.stop_propagation()
}
