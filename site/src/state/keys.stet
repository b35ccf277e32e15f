import widgets/shortcuts { Command, Listener }
import ./address
import ./bench
import ./crank
import ./drafting

pub type Shortcut = turn | mark | undo | redo | cancel

pub const commands: List<Command<Shortcut>> = [
  Command { id: :turn, label: "Turn or stop the crank", keys: "t" },
  Command { id: :mark, label: "Mark the spoon", keys: "m" },
  Command { id: :undo, label: "Undo", keys: "mod+z" },
  Command { id: :redo, label: "Redo", keys: "mod+shift+z" },
  Command { id: :cancel, label: "Cancel a drag", keys: "escape" },
]

var listener = Listener()

// The keys only reach what's on the screen.
pub fn press(event: KeyEvent) {
  if address.place == :bad_code { return }
  shortcut = @listener.press(event, commands) else return
  is_drafting = address.place == :workshop
  match shortcut {
    :turn => crank.toggle()
    :mark => if not is_drafting and bench.is_matching { bench.mark() }
    :undo => if is_drafting { drafting.history.undo() } else { bench.history.undo() }
    :redo => if is_drafting { drafting.history.redo() } else { bench.history.redo() }
    :cancel => if is_drafting { drafting.editor.cancel_drag() } else { bench.editor.cancel_drag() }
  }
}
