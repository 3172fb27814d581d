// What the toolbar and the keyboard's shortcuts can do.
import widgets/shortcuts { Command }
import ./dialogs
import ./geometry { Point }
import ./keyboard
import ./session
import ./sound
import ./stage

pub type Action =
  | draw
  | lift_from_hand(Size)
  | put_back
  | take_back
  | hint
  | new_game
  | help
  | toggle_sound

pub const commands: List<Command<Action>> = [
  Command { id: :draw, label: "Draw", keys: "d" },
  Command { id: :lift_from_hand(0), label: "Lift the hand's first card", keys: "1" },
  Command { id: :lift_from_hand(1), label: "Lift its second", keys: "2" },
  Command { id: :lift_from_hand(2), label: "Lift its third", keys: "3" },
  Command { id: :lift_from_hand(3), label: "Lift its fourth", keys: "4" },
  Command { id: :put_back, label: "Put the cards back", keys: "escape" },
  Command { id: :take_back, label: "Take back", keys: "z" },
  Command { id: :hint, label: "Hint", keys: "h" },
  Command { id: :new_game, label: "New game", keys: "n" },
  Command { id: :toggle_sound, label: "Sound on or off", keys: "m" },
  Command { id: :help, label: "How to play", keys: "?" },
]

var listener = shortcuts.Listener()

pub fn run(chosen: Action) {
  match chosen {
    :draw => session.play(:draw)
    :lift_from_hand(index) => keyboard.activate(:hand(index))
    :put_back => session.put_back()
    :take_back => session.take_back()
    :hint => session.hint()
    :new_game => dialogs.open_panel(:new_game)
    :help => dialogs.open_panel(:help)
    :toggle_sound => sound.toggle()
  }
}

table arrow(key: Str) -> Point? {
  "ArrowLeft"  => Point { x: -1.0 }
  "ArrowRight" => Point { x: 1.0 }
  "ArrowUp"    => Point { y: -1.0 }
  "ArrowDown"  => Point { y: 1.0 }
  else         => none
}

pub fn hear(key: KeyEvent) {
  if arrow(key.key) is some(direction) and not (key.alt or key.meta or key.ctrl) {
    key.prevent_default()
    keyboard.step(direction, stage.layout)
  } else if @listener.press(key, commands) is some(chosen) {
    run(chosen)
  }
}

// A dialog keeps its keys to itself, but the summary may have come up because of a slip.
pub fn hear_in_summary(key: KeyEvent) {
  if @listener.press(key, commands.filter(it => it.id == :take_back)) is some(chosen) {
    run(chosen)
  }
}
