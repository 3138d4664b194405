// Each thing that the reader can do to the plan.
import ./choice
import ./copies { Obstacle }
import ./drag
import ./gesture { is_finger }
import ./hint
import ./history
import ./ideas { Idea }
import ./moves { Direction, Grip }
import ./notice
import ./numbering
import ./plan { Plan }
import ./refit { refit }
import ./roster { Roster }
import ./samples { is_sample, sample_for }
import ./saved_plan
import ./scenes
import ./settings { Setting }
import ./shown
import ./swing_time { Span }
import ./viewport

// An edit is dropped if another tab has saved a plan that this one hadn't seen.
type Outcome = saved | unchanged | dropped

// Every edit comes through here, and ends any drag. One that changes the plan is a step for Undo.
fn record_step(next: Plan) -> Outcome {
  drag.cancel()
  if next.is_same_as(saved_plan.current) { return :unchanged }
  history.record(saved_plan.current)
  notice.clear()
  if is_sample(next) { hint.clear() }
  if saved_plan.write(next) { :saved } else { :dropped }
}

// This is for an edit that may give the sleeps other indexes, after which a grip means nothing.
fn record_step_and_renumber(next: Plan) -> ignorable Outcome {
  outcome = record_step(next)
  choice.let_go()
  numbering.start_new()
  outcome
}

// `step` is the plan that the history has gone to, if it had one.
fn return_to_step(step: Plan?) {
  choice.let_go()
  restored = step else return
  notice.clear()
  _ = saved_plan.write(restored)
}

pub fn undo_step() { return_to_step(history.step_back(saved_plan.current)) }

pub fn redo_step() { return_to_step(history.step_forward(saved_plan.current)) }

pub fn reset_to_sample(roster: Roster) { record_step_and_renumber(sample_for(roster)) }

pub fn try_idea(idea: Idea) {
  if record_step_and_renumber(idea.applied_to(shown.plan)) == :dropped { return }
  hint.show_for(idea)
  viewport.show(scenes.for_idea(idea, shown.roster))
}

pub fn change_setting(setting: Setting, value: Int) {
  changed = setting.changed_in(shown.roster, value) else return
  if changed == shown.roster { return }
  next = refit(saved_plan.current, changed)
  if record_step_and_renumber(next.plan) == :saved { notice.show(next.sleep_lost) }
}

pub fn start_drag(grip: Grip, event: PointerEvent) {
  if drag.current is not none and not drag.is_made_by(event) { return }
  drag.start(grip, event, viewport.minute_at(event.client_x))
  if not is_finger(event) { choice.choose(grip) }
}

pub fn continue_drag(event: PointerEvent) {
  if drag.is_made_by(event) { drag.follow(event, viewport.minute_at(event.client_x)) }
}

// Returns true if a finger has just chosen the part that it held.
pub fn finish_drag(event: PointerEvent) -> Bool {
  if not drag.is_made_by(event) { return false }
  continue_drag(event)
  previewed = copy shown.plan
  grip = drag.finish(event) else return false
  if record_step(previewed) == :dropped or not is_finger(event) { return false }
  choice.choose(grip)
  true
}

pub fn nudge(grip: Grip, direction: Direction) {
  next = moves.nudged(shown.plan, grip, direction) else return
  if record_step(next) == :dropped { return }
  choice.choose(grip)
  viewport.bring_into_view(moves.position(next, grip))
}

pub fn add_nap(gap: Span, middle: Int) {
  next = moves.with_nap(shown.plan, gap, middle) else return
  if record_step(next) == :dropped { return }
  index = next.sleeps.size - 1
  choice.choose(:sleep(index))
  Window.focus("sleep-{index}")
}

// These two go by the plan without its drag, which a copy abandons.
pub fn obstacle_to_copy(index: Int) -> Obstacle? {
  copies.obstacle_to_copy(saved_plan.current, index)
}

pub fn copy_sleep(index: Int) {
  copied = copies.with_copy(saved_plan.current, index) else return
  match record_step(copied.plan) {
    :saved => numbering.start_new()
    :unchanged => {}
    :dropped => return
  }

  choice.choose(:sleep(copied.index))
  viewport.show(copied.plan.sleeps[copied.index])
}

pub fn remove_sleep(index: Int) {
  record_step_and_renumber(moves.without_sleep(shown.plan, index))

  // Whatever was pressed has gone with the sleep.
  Window.focus("timeline")
}
