// The clock that turns the browser's frames into the ticks of a roll.
import ./rules/motion { tick_seconds }

// Seconds in the field for each of the player's.
const usual_pace = 1.5
const hurried_pace = 6.0

pub var is_hurried = false

pub fn hurry() { @is_hurried = true }
pub fn stop_hurrying() { @is_hurried = false }

// Calls `tick` as often as the pace asks, for as long as it's awaited.
pub fn run(tick: fn()) {
  var last_frame = await Window.next_frame()
  var owed_seconds = 0.0
  loop {
    now = await Window.next_frame()

    // A hidden tab gets no frames, so a long gap counts as a short one.
    seconds = min(now - last_frame, 250.0) / 1000.0
    last_frame = now
    owed_seconds += seconds * (if @is_hurried { hurried_pace } else { usual_pace })
    while owed_seconds >= tick_seconds {
      owed_seconds -= tick_seconds
      tick()
    }
  }
}
