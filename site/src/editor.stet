// The reader's plan, the ways to change it, and what follows from it.
import storage
import ./choice
import ./copies { Obstacle }
import ./drag { Drag }
import ./gesture { Gesture }
import ./hint
import ./history
import ./ideas { Idea }
import ./moves { Direction, Grip }
import ./notice
import ./numbering
import ./outlook { Outlook }
import ./plan { Plan }
import ./refit { refit }
import ./samples { is_sample, sample, sample_for }
import ./settings { Setting }
import ./viewport
import ./week { Span }

live saved = storage.slot("plan", sample, on.outside_change: follow_other_tab())
live kept = @saved.value
pub live roster = @kept.roster
pub live timeline = @roster.timeline()

// The moves require this of a grip, whatever has happened to the plan since it was taken.
tested claim if drag.current is some(held) { held.grip.is_in(@kept) }
tested claim if choice.lasting is some(grip) { grip.is_in(@kept) }

// A drag is only a preview until it's let go, so one that's interrupted leaves nothing behind.
pub live shown = if drag.current is some(held) {
  moves.dragged(@kept, held.grip, held.minutes)
} else {
  @kept
}

pub live current = Outlook(@shown)
pub live lowest = @current.lowest()
pub live usual = Outlook(sample_for(@roster))
pub live usual_lowest = @usual.lowest()

// A tab that was frozen may have missed another's save. Its edit was then made to an old plan, so
// it's dropped, and the tab catches up. Returns false if so.
fn save(next: Plan) -> ignorable Bool {
  notice.clear()
  seen = copy @kept
  is_saved = @saved.change(newest => {
    if newest != seen { return false }
    newest = copy next
    true
  })

  if not is_saved { follow_other_tab() }
  is_saved
}

fn keep(next: Plan) -> ignorable Bool {
  drag.cancel()
  if next.is_same_as(@kept) { return true }
  history.record(@kept)
  if is_sample(next) { hint.clear() }
  save(next)
}

// Undo would otherwise erase what the other tab did.
fn follow_other_tab() {
  choice.let_go()
  numbering.start_new()
  hint.clear()
  notice.clear()
  history.clear()
}

pub fn replace_plan(next: Plan) -> ignorable Bool {
  is_kept = keep(next)
  choice.let_go()
  numbering.start_new()
  is_kept
}

pub fn try_idea(idea: Idea) {
  if not replace_plan(idea.applied_to(@shown)) { return }
  hint.show_for(idea)
  viewport.show(idea.scene(@roster))
}

pub fn change_setting(setting: Setting, value: Int) {
  changed = setting.changed_in(@roster, value) else return
  if changed == @roster { return }
  next = refit(@kept, changed)
  if replace_plan(next.plan) { notice.show(next.sleep_lost) }
}

pub fn undo_step() {
  choice.let_go()
  if history.step_back(@kept) is some(earlier) { save(earlier) }
}

pub fn redo_step() {
  choice.let_go()
  if history.step_forward(@kept) is some(later) { save(later) }
}

pub fn start_drag(grip: Grip, event: PointerEvent) {
  if drag.current is not none and not drag.is_made_by(event) { return }
  drag.start(grip, event, viewport.minute_at(event.client_x))
  if not Gesture(event).is_finger { choice.choose(grip) }
}

pub fn continue_drag(event: PointerEvent) {
  if drag.is_made_by(event) { drag.follow(event, viewport.minute_at(event.client_x)) }
}

// Returns true if a finger has just chosen the part that it held.
pub fn finish_drag(event: PointerEvent) -> Bool {
  continue_drag(event)
  Drag { grip, gesture, .. } = copy drag.current else return false
  if gesture.pointer != event.id or not keep(@shown) { return false }
  is_chosen = gesture.is_finger and gesture.kind != :scroll
  if is_chosen { choice.choose(grip) }
  is_chosen
}

pub fn nudge(grip: Grip, direction: Direction) {
  next = moves.nudged(@shown, grip, direction) else return
  if not keep(next) { return }
  choice.choose(grip)
  viewport.bring_into_view(moves.position(next, grip))
}

pub fn add_nap(gap: Span, middle: Int) {
  next = moves.with_nap(@shown, gap, middle) else return
  if not keep(next) { return }
  index = next.sleeps.size - 1
  choice.choose(:sleep(index))
  Window.focus("sleep-{index}")
}

// These two go by the plan without its drag, which a copy abandons.
pub fn obstacle_to_copy(index: Int) -> Obstacle? { copies.obstacle_to_copy(@kept, index) }

pub fn copy_sleep(index: Int) {
  copied = copies.with_copy(@kept, index) else return
  drag.cancel()
  if copied.plan != @kept and not replace_plan(copied.plan) { return }
  choice.choose(:sleep(copied.index))
  viewport.show(copied.plan.sleeps[copied.index])
}

pub fn remove_sleep(index: Int) {
  replace_plan(moves.without_sleep(@shown, index))

  // Whatever was pressed has gone with the sleep.
  Window.focus("timeline")
}
