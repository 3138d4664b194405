// What becomes of a plan when its roster changes.
import ./plan { Plan, shortest_sleep }
import ./roster { Roster }
import ./samples { is_sample, sample_for }
import ./week { Span }

// `sleep_lost` is the minutes that travel took from the reader's own plan.
pub data Refit { plan: Plan, sleep_lost: Int }

fn has_same_shifts(before: Roster, after: Roster) -> Bool {
  claim result
    == (after
      == Roster { ..before, bus_length: after.bus_length, drive_length: after.drive_length })

  before.days == after.days
    and before.nights == after.nights
    and before.day_start == after.day_start
}

// Whether no flight that this roster allows is nearer to `wanted`.
spec fn is_nearest_flight(flight: Int, wanted: Int, roster: Roster) -> Bool {
  every other: Int {
    if roster.earliest_flight() <= other and other + roster.trip_length() <= roster.end() {
      (flight - wanted).abs() <= (other - wanted).abs()
    }
  }
}

spec fn is_clear_of_travel(span: Span, plan: Plan) -> Bool {
  every minute in span.from..span.to { plan.activity_at(minute) != :travel }
}

// Whether `after` has no sleep that `before` hadn't, and still has in one piece every part of a
// sleep that lasts 15 minutes and meets no travel.
spec fn loses_only_to_travel(before: Plan, after: Plan) -> Bool {
  after.sleeps.all(kept => before.sleeps.any(sleep => sleep.covers(kept)))
    and every sleep in before.sleeps {
      every part: Span {
        if sleep.covers(part) and part.to - part.from >= 15 and is_clear_of_travel(part, after) {
          after.sleeps.any(kept => kept.covers(part))
        }
      }
    }
}

pub fn refit(plan: Plan, roster: Roster) -> Refit {
  spec is_kept = has_same_shifts(plan.roster, roster) and not is_sample(plan)
  claim result.plan.roster == roster
  claim if not is_kept { result.plan == sample_for(roster) and result.sleep_lost == 0 }
  claim if is_kept { is_nearest_flight(result.plan.flight, plan.flight, roster) }
  claim if is_kept { loses_only_to_travel(plan, result.plan) }
  claim if is_kept {
    result.sleep_lost
      == plan.sleeps.sum(sleep => sleep.to - sleep.from)
        - result.plan.sleeps.sum(sleep => sleep.to - sleep.from)
  }

  // The reader is never shown asleep at a time that he didn't choose.
  claim if is_kept {
    every minute in 0..roster.end() {
      if result.plan.activity_at(minute) == :sleep { plan.activity_at(minute) == :sleep }
    }
  }

  claim never panics

  if is_sample(plan) or not has_same_shifts(plan.roster, roster) {
    return Refit { plan: sample_for(roster), sleep_lost: 0 }
  }

  trimmed = with_travel_of(roster, plan)
  Refit { plan: trimmed, sleep_lost: total_sleep(plan) - total_sleep(trimmed) }
}

fn total_sleep(plan: Plan) -> Int { plan.sleeps.sum(sleep => sleep.length()) }

fn with_travel_of(roster: Roster, plan: Plan) -> Plan {
  require has_same_shifts(plan.roster, roster)

  flight = plan.flight.clamp(roster.earliest_flight(), roster.latest_flight())
  trip = Span(flight, roster.trip_length())
  sleeps = plan.sleeps
    .map(sleep => clear_of_buses(clear_of(sleep, plan.trip(), trip), plan.roster, roster))
    .filter(sleep => sleep.length() >= shortest_sleep)
  Plan.checked(roster, sleeps, flight) else panic("a trimmed sleep still overlaps")
}

// A block that has changed from `was` to `now` still overlaps its old place. So it can't split a
// sleep, which stays on its own side, and has a length of zero or less if nothing is left of it.
fn clear_of(sleep: Span, was: Span, now: Span) -> Span {
  if sleep.from < was.from {
    Span { ..sleep, to: min(sleep.to, now.from) }
  } else {
    Span { ..sleep, from: max(sleep.from, now.to) }
  }
}

fn clear_of_buses(sleep: Span, before: Roster, after: Roster) -> Span {
  var left = sleep
  for index in 0..after.days + after.nights {
    left = clear_of(left, before.duty(index), after.duty(index))
  }

  left
}
