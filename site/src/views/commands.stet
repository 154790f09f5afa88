// What the keyboard can do anywhere on the page.
import widgets/shortcuts
import ../state/edits
import ../state/recorder

type Action = undo | redo

pub const all = [
  shortcuts.Command { id: Action.undo, label: "Undo", keys: "mod+z" },
  shortcuts.Command { id: Action.redo, label: "Redo", keys: "mod+shift+z" },
]

var listener = shortcuts.Listener()

pub fn press(key: KeyEvent) {
  if recorder.is_recording { return }
  match @listener.press(key, all) else return {
    :undo => edits.undo_change()
    :redo => edits.redo_change()
  }
}
