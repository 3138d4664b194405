// What copying a sleep to the next day does to a plan.
import ./plan { Plan }
import ./week { Span, day }

// What a copy can't replace. A duty is a shift with its two buses.
pub table Obstacle | reason: Str {
  timeline_end     | "A copy would run past the timeline’s end."
  duty             | "A copy would overlap a shift or its bus."
  trip             | "A copy would overlap the trip home."
}

// `index` is the copy's, among the plan's sleeps.
pub data Copied { plan: Plan, index: Int }

fn a_day_later(sleep: Span) -> Span { Span(sleep.from + day, sleep.length()) }

pub fn obstacle_to_copy(plan: Plan, index: Int) -> Obstacle? {
  require 0 <= index < plan.sleeps.size

  wanted = a_day_later(plan.sleeps[index])
  if wanted.to > plan.roster.end() { return :timeline_end }
  if not plan.roster.is_off_duty(wanted) { return :duty }
  if not plan.trip().is_apart_from(wanted) { return :trip }
  none
}

// The copy replaces the sleeps that it overlaps. It's refused if anything else is in its way.
pub fn with_copy(plan: Plan, index: Int) -> Copied? {
  require 0 <= index < plan.sleeps.size

  if obstacle_to_copy(plan, index) is not none { return none }
  wanted = a_day_later(plan.sleeps[index])
  if plan.sleeps.find(wanted) is some(found) { return Copied { plan, index: found } }

  kept = plan.sleeps.filter(sleep => sleep.is_apart_from(wanted))
  after =
    Plan.checked(plan.roster, kept + [wanted], plan.flight) else panic("a copy overlaps the roster")
  Copied { plan: after, index: kept.size }
}
