// The keys for Undo and Redo. A browser keeps a history of its own for text fields, which knows
// nothing of the page's. So each field that holds part of the work has to pass its events here.
import widgets/shortcuts
import ../work

type Command = undo | redo

const commands = [
  shortcuts.Command { id: Command.undo, label: "Undo", keys: "mod+z" },
  shortcuts.Command { id: Command.redo, label: "Redo", keys: "mod+shift+z" },
  shortcuts.Command { id: Command.redo, label: "Redo", keys: "mod+y" },
]

var listener = shortcuts.Listener()

// This leaves a text field its keys.
pub fn press(key: KeyEvent) {
  command = @listener.press(key, commands) else return
  if command == :undo { work.go_back() } else { work.go_forward() }
}

pub fn press_in_field(key: KeyEvent) { press(KeyEvent { ..key, in_text_field: false }) }

// The browser's own undo also comes from its menus, and from a key in another field.
pub fn before_input(input: TextEvent) {
  match input.input_type {
    "historyUndo" => work.go_back()
    "historyRedo" => work.go_forward()
    else => return
  }

  input.prevent_default()
}
