// A stray press lands on something that its owner hadn't seen yet, so no part of the page hears it.
// It's either the second half of a double click whose first half closed a dialog, or too early for
// an evening report that has opened by itself.
import browser
import ./rules/vector { Vector }
import ./tentative_aims

// The two halves of a double click are within this many pixels of each other.
const same_spot = 24.0

// A busy page is late to end a half second, and late to hear of a press. So the end is noted on the
// clock that stamps events, and a press is judged by when it began.
type HalfSecond = running | ended(time_stamp: F64)

fn HalfSecond.covers(self, event: Event) -> Bool {
  match self {
    :running => true
    :ended(time_stamp) => event.time_stamp < time_stamp
  }
}

fn wait_half_second() -> HalfSecond {
  await sleep(500ms)
  :ended(Event("now").time_stamp)
}

data Click { pixel: Vector, dialog: HTMLDialogElement, half_second: HalfSecond = :running }

// The latest click or tap, if it was in a dialog or on its backdrop.
var latest_click: Click? = none

// The first half second of the latest report that opened by itself.
var report_half_second: HalfSecond? = none

type Verdict = heeded | stray

// The verdict on the latest press, from when it comes down until its click.
var verdict: Verdict? = none
live is_stray = @verdict == :stray

pub fn watch() {
  window.on_pointerdown(event => begin(event), capture: true)
  window.on_mousedown(event => swallow_if_stray(event), capture: true)

  // A slider follows a finger even if its pointer's events are swallowed.
  window.on_touchstart(_ => if @is_stray { tentative_aims.call_off() }, capture: true)

  // A button that's pressed by a key gets a click too, whose count is 0.
  window.on_click(event => if event.detail > 0 { finish(event) }, capture: true)
}

fn begin(event: browser.PointerEvent) {
  @verdict = if is_second_half(event) or is_too_early(event) { :stray } else { :heeded }
  if not @is_stray { @latest_click = none }
  swallow_if_stray(event)
}

fn finish(click: browser.PointerEvent) {
  swallow_if_stray(click)
  if not @is_stray and click.target_element?.closest("dialog") is some(dialog) {
    remember(Click { pixel: pixel_of(click), dialog })
  }

  @verdict = none
}

fn swallow_if_stray(event: Event) {
  if not @is_stray { return }
  event.prevent_default()
  event.stop_propagation()
}

fn is_second_half(event: browser.PointerEvent) -> Bool {
  first = @latest_click else return false
  first.half_second.covers(event)
    and not first.dialog.is_connected
    and first.pixel.distance_to(pixel_of(event)) < same_spot
}

fn pixel_of(event: browser.PointerEvent) -> Vector { Vector(event.client_x, event.client_y) }

action remember(click: Click) {
  restart if running

  @latest_click = click
  ended = await wait_half_second()
  if edit @latest_click is some(latest) { latest.half_second = ended }
}

fn is_too_early(event: Event) -> Bool { @report_half_second?.covers(event) else false }

pub action shield_report() {
  restart if running

  // A press that's already down is too early as well, since a finger's click goes to whatever is
  // there when it lifts.
  if @verdict == :heeded { @verdict = :stray }
  @report_half_second = :running
  @report_half_second = await wait_half_second()
}

// A key can close the report within its half second, and the page then takes presses at once.
pub fn stop_shielding() {
  shield_report.stop()
  if @report_half_second == :running { @report_half_second = none }
}
