// The keys that work anywhere on the page.
import widgets/shortcuts
import ./dialogs
import ./game

type Command = undo | redo | let_go | hint | help

pub const commands: List<shortcuts.Command<Command>> = [
  shortcuts.Command { id: :undo, label: "Undo", keys: "mod+z" },
  shortcuts.Command { id: :redo, label: "Redo", keys: "mod+shift+z" },
  shortcuts.Command { id: :let_go, label: "Put back the cut that you're dragging", keys: "escape" },
  shortcuts.Command { id: :hint, label: "Show or hide the hint", keys: "h" },
  shortcuts.Command { id: :help, label: "How to play", keys: "?" },
]

var listener = shortcuts.Listener()

pub fn press(key: KeyEvent) {
  command = @listener.press(key, commands) else return
  match command {
    :undo => game.undo_cut()
    :redo => game.redo_cut()
    :let_go => game.cancel_drag()
    :hint => game.toggle_hint()
    :help => dialogs.open(:help, from: :step)
  }
}
