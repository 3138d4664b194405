// What becomes of a plan when its roster changes.
import ./plan { Plan, shortest_sleep }
import ./roster { Roster }
import ./samples { is_sample, sample_for }
import ./swing_time { Span }

// `sleep_lost` is the minutes that travel took from the reader's own plan.
pub data Refit { plan: Plan, sleep_lost: Int }

fn has_same_shifts(before: Roster, after: Roster) -> Bool {
  claim result
    == (after
      == Roster { ..before, bus_length: after.bus_length, drive_length: after.drive_length })

  before.days == after.days
    and before.nights == after.nights
    and before.day_start == after.day_start
}

// Whether no flight that this roster allows is nearer to `wanted`.
spec fn is_nearest_flight(flight: Int, wanted: Int, roster: Roster) -> Bool {
  every other: Int {
    if roster.earliest_flight() <= other and other + roster.trip_length() <= roster.end() {
      (flight - wanted).abs() <= (other - wanted).abs()
    }
  }
}

spec fn is_clear_of_travel(span: Span, plan: Plan) -> Bool {
  every minute in span.from..span.to { plan.activity_at(minute) != :travel }
}

// Whether `after` has no sleep that `before` hadn't, and still has in one piece every part of a
// sleep that lasts 15 minutes and meets no travel.
spec fn loses_only_to_travel(before: Plan, after: Plan) -> Bool {
  after.sleeps.all(kept => before.sleeps.any(sleep => sleep.covers(kept)))
    and every sleep in before.sleeps {
      every part: Span {
        if sleep.covers(part) and part.to - part.from >= 15 and is_clear_of_travel(part, after) {
          after.sleeps.any(kept => kept.covers(part))
        }
      }
    }
}

pub fn refit(plan: Plan, roster: Roster) -> Refit {
  spec is_kept = has_same_shifts(plan.roster, roster) and not is_sample(plan)
  claim result.plan.roster == roster
  claim if not is_kept { result.plan == sample_for(roster) and result.sleep_lost == 0 }
  claim if is_kept { is_nearest_flight(result.plan.flight, plan.flight, roster) }
  claim if is_kept { loses_only_to_travel(plan, result.plan) }
  claim if is_kept {
    result.sleep_lost
      == plan.sleeps.sum(sleep => sleep.to - sleep.from)
        - result.plan.sleeps.sum(sleep => sleep.to - sleep.from)
  }

  // The reader is never shown asleep at a time that he didn't choose.
  claim if is_kept {
    every minute in 0..roster.end() {
      if result.plan.activity_at(minute) == :sleep { plan.activity_at(minute) == :sleep }
    }
  }

  claim never panics

  if is_sample(plan) or not has_same_shifts(plan.roster, roster) {
    return Refit { plan: sample_for(roster), sleep_lost: 0 }
  }

  trimmed = with_travel_of(roster, plan)
  Refit { plan: trimmed, sleep_lost: total_sleep(plan) - total_sleep(trimmed) }
}

fn total_sleep(plan: Plan) -> Int { plan.sleeps.sum(sleep => sleep.length()) }

fn with_travel_of(roster: Roster, plan: Plan) -> Plan {
  require has_same_shifts(plan.roster, roster)
  claim result.roster == roster and is_nearest_flight(result.flight, plan.flight, roster)
  claim loses_only_to_travel(plan, result)
  claim never panics

  flight = plan.flight.clamp(roster.earliest_flight(), roster.latest_flight())
  trip = Span(flight, roster.trip_length())
  trimmed = plan.sleeps.map(sleep => clear_of_travel(sleep, plan, roster, trip))
  sleeps = trimmed.filter(sleep => sleep.length() >= shortest_sleep)
  after = Plan.checked(roster, sleeps, flight) else panic("a trimmed sleep still overlaps")
  prove every i, sleep in plan.sleeps {
    every part: Span {
      if sleep.covers(part) and part.to - part.from >= 15 and is_clear_of_travel(part, after) {
        trimmed[i].covers(part) and after.sleeps.has(trimmed[i])
      }
    }
  }

  after
}

// What's left of a sleep, whose length is zero or less if that's nothing.
fn clear_of_travel(sleep: Span, plan: Plan, roster: Roster, trip: Span) -> Span {
  require has_same_shifts(plan.roster, roster) and plan.sleeps.has(sleep)
  require roster.timeline().covers(trip) and trip.from < trip.to
  require not trip.is_apart_from(plan.trip())
  claim sleep.from <= result.from <= roster.end() and 0 <= result.to <= sleep.to
  claim roster.is_off_duty(result) and trip.is_apart_from(result)
  claim every part: Span {
    if sleep.covers(part)
        and part.from < part.to
        and roster.is_off_duty(part)
        and trip.is_apart_from(part) {
      result.covers(part)
    }
  }

  claim never panics

  // Travel that has changed still overlaps its old place. So it can't split a sleep, which stays on
  // its own side of it.
  var left = sleep
  if sleep.from < plan.flight {
    left.to = min(left.to, trip.from)
  } else {
    left.from = max(left.from, trip.to)
  }

  for index in 0..roster.days + roster.nights {
    invariant every earlier in 0..index { roster.duty(earlier).is_apart_from(left) }

    if sleep.from < roster.shift(index).from {
      left.to = min(left.to, roster.duty(index).from)
    } else {
      left.from = max(left.from, roster.duty(index).to)
    }
  }

  left
}
