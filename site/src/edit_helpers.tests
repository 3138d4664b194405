// Each kind of edit, for a test of something that has to hold for them all.
import test_tabs { BrowserTab }
import ./pointer_helpers { drag_by }

pub type Edit =
  | drag
  | nudge
  | nap
  | next_day
  | remove
  | idea
  | reset
  | setting
  | original
  | undo
  | redo

pub fn make_edit(tab: BrowserTab, kind: Edit) {
  match kind {
    :drag => drag_by(tab, :mouse, "Tuesday’s sleep", 60)
    :nudge => tab.press_in("Flight home", "right")
    :nap => tab.press_in("Add a nap, Thu 13:00–17:30", "enter")
    :next_day => {
      tab.click("Monday’s sleep")
      tab.click("Copy to next day")
    }
    :remove => tab.press_in("Monday’s sleep", "delete")
    :idea => tab.click("Sleep longer by day")
    :reset => tab.click("Back to the sample")
    :setting => tab.type("Night shifts", "4")
    :original => tab.click("Original roster")
    :undo => tab.click("Undo")
    :redo => tab.click("Redo")
  }
}
