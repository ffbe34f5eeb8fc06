// Playing from the keyboard.
import browser
import widgets/shortcuts { Command }
import ./aiming
import ./clock
import ./game

pub type Move =
  | turn(degrees: Int)
  | strengthen(percent: Int)
  | push
  | take_back
  | mend
  | hurry
  | next_bale
  | start_over

pub const commands: List<Command<Move>> = [
  Command { id: :turn(-1), label: "Turn left", keys: "left" },
  Command { id: :turn(1), label: "Turn right", keys: "right" },
  Command { id: :turn(-10), label: "Turn left by 10°", keys: "shift+left" },
  Command { id: :turn(10), label: "Turn right by 10°", keys: "shift+right" },
  Command { id: :strengthen(2), label: "Harder", keys: "up" },
  Command { id: :strengthen(-2), label: "Softer", keys: "down" },
  Command { id: :push, label: "Push", keys: "space" },
  Command { id: :take_back, label: "Take back a push", keys: "z" },
  Command { id: :mend, label: "Mend the fences", keys: "m" },
  Command { id: :hurry, label: "Hurry", keys: "h" },
  Command { id: :next_bale, label: "Choose another bale", keys: "n" },
  Command { id: :start_over, label: "Start the day over", keys: "r" },
]

var listener = shortcuts.Listener()

pub fn press(event: KeyEvent) { obey(event, commands) }

// A dialog keeps its keys from the page, so the report passes on the one that works there.
pub fn press_in_report(event: KeyEvent) { obey(event, commands.filter(it => it.id == :take_back)) }

fn obey(event: KeyEvent, allowed: [Command<Move>]) {
  if is_for_focused_control(event) { return }
  move = @listener.press(event, allowed) else return
  match move {
    :turn(degrees) => aiming.set_aim(game.chosen_aim.adjusted(turn: degrees))
    :strengthen(percent) => aiming.set_aim(game.chosen_aim.adjusted(harder: percent))
    // A key that's held down mustn't send off every bale in turn.
    :push => if not event.repeat { game.push() }
    // Nor must it undo the whole day.
    :take_back => if game.can_take_back and not event.repeat { game.take_back() } else { return }
    // Nor mend a gap the moment that the roll which made it ends.
    :mend => if game.can_mend and not event.repeat { game.mend_fences() } else { return }
    :hurry => clock.hurry()
    :next_bale => game.choose_next()
    :start_over => game.start_over()
  }

  // Otherwise the next Space would go to whichever button has the focus.
  Window.focus("map")
}

// These listen on the document, since the page's own handlers don't hear what happens in a dialog.
pub fn watch_buttons() {
  document.on_keydown(event => ignore_held_key(event), capture: true)

  // A button that's pressed by a key gets a click too, whose count is 0.
  document.on_click(event => if event.detail > 0 { free_space() }, capture: true)
}

// A key that's still down from a push mustn't press a button that has since got the focus.
fn ignore_held_key(event: KeyboardEvent) {
  if event.repeat and event.key is " " | "Enter" and focused_tag() == "BUTTON" {
    event.prevent_default()
  }
}

// A click or a tap never leaves the focus on a button, so the next Space pushes.
action free_space() {
  restart if running

  // A dialog that closes gives the focus back to where it was when it opened. So this is done
  // before the click can open one, and again once all of its handlers have run.
  move_focus_off_button()
  await sleep(0ms)
  move_focus_off_button()
}

fn move_focus_off_button() {
  if focused_tag() == "BUTTON" { document.element("div#map").focus(prevent_scroll: true) }
}

fn focused_tag() -> Text { document.active_element?.tag_name else "" }

// A button keeps its Space, and a slider its arrows.
fn is_for_focused_control(event: KeyEvent) -> Bool {
  match focused_tag() {
    "BUTTON" => event.key == " "
    "INPUT" => event.key.starts_with("Arrow")
    else => false
  }
}
