// The keyboard shortcuts that work anywhere on the page.
import widgets/shortcuts { Command, Listener }
import ./game
import ./hand

pub type Shortcut = hint | undo | redo | let_go

pub const commands: List<Command<Shortcut>> = [
  Command { id: :hint, label: "Hint", keys: "h" },
  Command { id: :undo, label: "Undo", keys: "mod+z" },
  Command { id: :redo, label: "Redo", keys: "mod+shift+z" },
  Command { id: :let_go, label: "Let go of a marker or an arc", keys: "escape" },
]

var listener = Listener()

pub fn press(event: KeyEvent) {
  shortcut = @listener.press(event, commands) else return
  match shortcut {
    :hint => game.ask_for_hint()
    :undo => game.undo()
    :redo => game.redo()
    :let_go => hand.let_go()
  }
}
