// Playing from the keyboard.
import browser
import widgets/shortcuts { Command }
import ./game

pub type Move =
  | turn(degrees: Int)
  | strengthen(percent: Int)
  | push
  | hurry
  | next_bale
  | start_over

pub const commands: List<Command<Move>> = [
  Command { id: :turn(-1), label: "Turn left", keys: "left" },
  Command { id: :turn(1), label: "Turn right", keys: "right" },
  Command { id: :turn(-10), label: "Turn left by 10°", keys: "shift+left" },
  Command { id: :turn(10), label: "Turn right by 10°", keys: "shift+right" },
  Command { id: :strengthen(2), label: "Harder", keys: "up" },
  Command { id: :strengthen(-2), label: "Softer", keys: "down" },
  Command { id: :push, label: "Push", keys: "space" },
  Command { id: :hurry, label: "Hurry", keys: "h" },
  Command { id: :next_bale, label: "Choose another bale", keys: "n" },
  Command { id: :start_over, label: "Start the day over", keys: "r" },
]

var listener = shortcuts.Listener()

pub fn press(event: KeyEvent) {
  if is_for_focused_control(event) { return }
  move = @listener.press(event, commands) else return
  match move {
    :turn(degrees) => game.set_aim(game.chosen_aim.adjusted(turn: degrees))
    :strengthen(percent) => game.set_aim(game.chosen_aim.adjusted(harder: percent))
    // A key that's held down mustn't send off every bale in turn.
    :push => if not event.repeat { game.push() }
    :hurry => game.hurry()
    :next_bale => game.choose_next()
    :start_over => game.start_over()
  }

  // Otherwise the next Space would go to whichever button was last clicked.
  Window.focus("map")
}

// A button keeps its Space, and a slider its arrows.
fn is_for_focused_control(event: KeyEvent) -> Bool {
  match document.active_element?.tag_name else "" {
    "BUTTON" => event.key == " "
    "INPUT" => event.key.starts_with("Arrow")
    else => false
  }
}
