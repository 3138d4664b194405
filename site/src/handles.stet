// Where the handle for an end of a sleep is drawn, so that it covers no other sleep, nor the trip,
// and its bar covers no other bar.
import ./moves { step }
import ./plan { Plan }
import ./swing_time { Span, hour }

// These are in pixels, and are what a finger meets on a phone. The style sheets are given them as
// --widest-handle and --narrowest-hour.
pub const widest_handle = 26
pub const narrowest_hour = 18

// The most minutes of the timeline that a handle can cover, rounded up to whole steps.
const handle_length = (widest_handle * hour).ceil_div(narrowest_hour * step) * step

expect handle_length == 90

// A shorter sleep is too narrow to hold two handles and still have a middle.
const roomy_length = 3 * hour

pub type End = bedtime | waking

// Each is a class in blocks.css. The last three are outside the roster's own row.
pub type Place = beside | inside | one_row_up | two_rows_up | one_row_down

pub fn place_for(plan: Plan, sleep: Span, end: End) -> Place {
  beside = Span(if end == :bedtime { sleep.from - handle_length } else { sleep.to }, handle_length)
  is_on_timeline = plan.roster.timeline().covers(beside)
  is_clear = (plan.sleeps + [plan.trip()]).all(block => block.is_apart_from(beside))
  if is_on_timeline and is_clear { return :beside }
  if sleep.length() >= roomy_length { return :inside }
  if not is_on_timeline { return :one_row_down }

  // A short sleep just before this one has its waking's handle one row up already.
  is_row_taken = end == :bedtime
    and plan.sleeps.any(other => not other.is_apart_from(beside) and other.length() < roomy_length)
  if is_row_taken { :two_rows_up } else { :one_row_up }
}
