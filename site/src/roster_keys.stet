// The roster's keys that work wherever the focus is.
import widgets/shortcuts
import ./editor

type Shortcut = undo | redo

var listener = shortcuts.Listener()

live commands = [
  shortcuts.Command { id: Shortcut.undo, label: "Undo", keys: "mod+z" },
  shortcuts.Command { id: Shortcut.redo, label: "Redo", keys: "mod+shift+z" },
]

pub fn press(event: KeyEvent) {
  if event.key == "Escape" { editor.cancel_drag() }
  match @listener.press(event, @commands) {
    some(:undo) => editor.undo_step()
    some(:redo) => editor.redo_step()
    none => {}
  }
}
