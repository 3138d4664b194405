// The roster's keys.
import widgets/shortcuts
import ./choice
import ./drag
import ./editor
import ./moves { Grip }

type Shortcut = undo | redo

var listener = shortcuts.Listener()

live commands = [
  shortcuts.Command { id: Shortcut.undo, label: "Undo", keys: "mod+z" },
  shortcuts.Command { id: Shortcut.redo, label: "Redo", keys: "mod+shift+z" },
]

// These work wherever the focus is.
pub fn press(event: KeyEvent) {
  if event.key == "Escape" { drag.cancel() }
  match @listener.press(event, @commands) {
    some(:undo) => editor.undo_step()
    some(:redo) => editor.redo_step()
    none => {}
  }
}

// These work on a part of a block. With Alt, Ctrl or Cmd they're the browser's, as Alt+Left is.
pub fn press_on(focused: Grip, event: KeyEvent) {
  if event.alt or event.ctrl or event.meta { return }

  // A finger's drag only moves the focus when it's let go, so the keys go by what's chosen.
  grip = copy choice.current else focused
  match event.key {
    "Delete" | "Backspace" => if grip.block() is :sleep(index) { editor.remove_sleep(index) }
    "ArrowLeft" | "ArrowRight" if not event.shift => {
      event.prevent_default()
      editor.nudge(grip, if event.key == "ArrowLeft" { :earlier } else { :later })
    }
    // Tab can't take a sleep to its buttons, since it chooses each block on the way.
    "Enter" if grip != :flight and not event.repeat => {
      event.prevent_default()
      choice.choose(grip)
      Window.focus("copy-sleep")
    }
    else => {}
  }
}
