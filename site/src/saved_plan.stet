// The reader's plan as the browser keeps it, for this tab and any others.
import storage
import ./choice
import ./drag
import ./hint
import ./history
import ./notice
import ./numbering
import ./plan { Plan }
import ./samples { sample }

live slot = storage.slot("plan", sample, on.outside_change: follow_other_tab())
pub live current = @slot.value

// The moves require this of a grip, whatever has happened to the plan since it was taken.
tested claim if drag.current is some(held) { held.grip.is_in(@current) }
tested claim if choice.lasting is some(grip) { grip.is_in(@current) }

// A tab that was frozen may have missed another's save. Its edit was then made to an old plan, so
// it's dropped, and the tab catches up. Returns false if so.
pub fn write(next: Plan) -> Bool {
  seen = copy @current
  is_written = @slot.change(newest => {
    if newest != seen { return false }
    newest = copy next
    true
  })

  if not is_written { follow_other_tab() }
  is_written
}

// Nothing that this tab knew of its own plan holds for the other's, and Undo would erase that one.
fn follow_other_tab() {
  choice.let_go()
  numbering.start_new()
  hint.clear()
  notice.clear()
  history.clear()
}
