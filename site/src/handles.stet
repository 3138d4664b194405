// Where the handle for an end of a sleep is drawn, so that it covers no other sleep, nor the trip,
// and its bar covers no other bar.
import ./plan { Plan }
import ./week { Span, hour }

// On a phone, the widest handle takes up nearly this many minutes of the timeline.
const handle_length = 90

// A shorter sleep is too narrow to hold two handles and still have a middle.
const roomy_length = 3 * hour

pub type Place = beside | inside | above | higher | below

pub fn bedtime_place(plan: Plan, sleep: Span) -> Place {
  beside = Span(sleep.from - handle_length, handle_length)
  place = place_for(plan, sleep, beside)

  // Two short sleeps that face each other would share one place above the roster.
  is_taken = place == :above
    and plan.sleeps.any(other => not other.is_apart_from(beside) and other.length() < roomy_length)
  if is_taken { :higher } else { place }
}

pub fn waking_place(plan: Plan, sleep: Span) -> Place {
  place_for(plan, sleep, Span(sleep.to, handle_length))
}

fn place_for(plan: Plan, sleep: Span, beside: Span) -> Place {
  is_on_timeline = plan.roster.timeline().covers(beside)
  is_clear = (plan.sleeps + [plan.trip()]).all(block => block.is_apart_from(beside))
  if is_on_timeline and is_clear { return :beside }
  if sleep.length() >= roomy_length { return :inside }
  if is_on_timeline { :above } else { :below }
}
