// The keyboard's shortcuts.
import widgets/shortcuts { Command }
import ./mending
import ./session

pub type Action = turn | lift | undo | deselect

pub const all: List<Command<Action>> = [
  Command { id: :turn, label: "Turn the selected piece over", keys: "t" },
  Command { id: :lift, label: "Lift the selected shard out", keys: "l" },
  Command { id: :undo, label: "Undo a move", keys: "mod+z" },
  Command { id: :deselect, label: "Let go of the shard", keys: "escape" },
]

var listener = shortcuts.Listener()

pub fn press(event: KeyEvent) {
  // The pots that were submitted stay as they are.
  if session.game.inquiry.report is not none { return }

  // So does a game that's beside a code that's being typed.
  if event.in_text_field { return }

  chosen = @listener.press(event, all) else return
  match chosen {
    :turn => mending.turn(mending.selected else return)
    :lift => mending.lift(mending.selected else return)
    :undo => mending.undo()
    :deselect => mending.select(none)
  }
}
