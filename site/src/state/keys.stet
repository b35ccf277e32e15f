import widgets/shortcuts { Command, Listener }
import ./address
import ./bench
import ./crank

pub type Shortcut = turn | mark | undo | redo | cancel

pub const commands: List<Command<Shortcut>> = [
  Command { id: :turn, label: "Turn or stop the crank", keys: "t" },
  Command { id: :mark, label: "Mark the spoon", keys: "m" },
  Command { id: :undo, label: "Undo", keys: "mod+z" },
  Command { id: :redo, label: "Redo", keys: "mod+shift+z" },
  Command { id: :cancel, label: "Cancel a drag", keys: "escape" },
]

var listener = Listener()

pub fn press(event: KeyEvent) {
  if not address.is_playing { return }
  shortcut = @listener.press(event, commands) else return
  match shortcut {
    :turn => crank.toggle()
    :mark => if bench.is_matching { bench.mark() }
    :undo => bench.undo()
    :redo => bench.redo()
    :cancel => bench.cancel_drag()
  }
}
