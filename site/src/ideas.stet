// Ready-made changes to try. Each goes on top of the reader's plan, so they can be combined.
import ./plan { Plan, shortest_sleep }
import ./roster { Roster, original }
import ./samples { day_sleep }
import ./swing_time { Span, hour, on_day }

// The nap before the first night.
const nap_length = 2 * hour
const nap_to_bus = 90

// Staying up and sleeping in, in the changeover. The bedtime is a time of day.
const late_bedtime = 1 * hour
const late_sleep_length = 8 * hour + 30

const longer_day_sleep_length = 7 * hour + 30

// From the end of the sleep at camp until the later flight.
const waking_to_flight = 2 * hour

pub table Idea | label: Str {
  nap          | "Nap before the first night"
  sleep_in     | "Stay up, then sleep in"
  longer_days  | "Sleep longer by day"
  later_flight | "Sleep, then fly"
}

pub fn Idea.hint(self, roster: Roster) -> Str {
  match self {
    :nap => "A nap lets out some pressure. Drag it into the morning, when there’s less to let out."
    :sleep_in if roster == original =>
      "Late sleep pulls the body clock later. Does the dip go away, or just catch the bus?"
    :sleep_in => "Late sleep pulls the body clock later. Does the dip go away, or just move?"
    :longer_days => "Pressure that’s left when you wake is carried into the next night."
    :later_flight =>
      "A sleep at camp lets out pressure before the trip. Waiting up only adds hours awake."
  }
}

// With one night shift, there's no sleep by day to lengthen.
pub fn Idea.suits(self, roster: Roster) -> Bool { self != :longer_days or roster.nights > 1 }

fn camp_sleep(roster: Roster) -> Span { day_sleep(roster, roster.nights - 1) }

pub fn later_trip(roster: Roster) -> Span {
  Span(camp_sleep(roster).to + waking_to_flight, roster.trip_length())
}

fn Idea.sleeps(self, roster: Roster) -> List<Span> {
  claim every sleep in result {
    roster.timeline().covers(sleep) and sleep.length() >= 15 and roster.is_off_duty(sleep)
  }

  claim every i in 0..result.size {
    every j in 0..i { result[j].to <= result[i].from }
  }

  claim every sleep in result {
    sleep.to
      <= if self == :later_flight { later_trip(roster).from } else { roster.earliest_flight() }
  }

  match self {
    :nap => [Span(roster.duty(roster.days).from - nap_to_bus - nap_length, nap_length)]
    :sleep_in => [Span(on_day(roster.days + 1, 0) + late_bedtime, late_sleep_length)]
    :longer_days => List.filled_by(roster.nights - 1, night => {
      Span(day_sleep(roster, night).from, longer_day_sleep_length)
    })
    :later_flight => [camp_sleep(roster)]
  }
}

// Whether `part` is all of `sleep` that comes after the trip has ended in the middle of it.
spec fn is_rest_after_trip(part: Span, sleep: Span, trip: Span) -> Bool {
  sleep.from < trip.to and part.from == trip.to and part.to == sleep.to
}

// Sleeps that are in the idea's way are replaced, and the rest are kept.
pub fn Idea.applied_to(self, plan: Plan) -> Plan {
  spec own_sleeps = @sleeps(plan.roster)
  claim result.roster == plan.roster

  // The later flight is an hour, a sleep of five and a half, and two more after the last bus.
  claim result.flight
    == if self == :later_flight { plan.roster.earliest_flight() + 510 } else { plan.flight }
  claim every sleep in own_sleeps { result.sleeps.has(sleep) }
  claim every sleep in result.sleeps {
    plan.sleeps.has(sleep)
      or own_sleeps.has(sleep)
      or any whole in plan.sleeps { is_rest_after_trip(sleep, whole, result.trip()) }
  }

  // The reader only loses a sleep that shares a minute with one of the idea's, or with the trip.
  claim every sleep in plan.sleeps {
    result.sleeps.has(sleep)
      or own_sleeps.any(other => other.from < sleep.to and sleep.from < other.to)
      or (result.flight < sleep.to and sleep.from < result.trip().to)
  }

  // Even then, he keeps a quarter of an hour or more that runs past the trip's end.
  claim every sleep in plan.sleeps {
    if sleep.from < result.trip().to <= sleep.to - 15 {
      any part in result.sleeps { is_rest_after_trip(part, sleep, result.trip()) }
    }
  }

  claim never panics

  added = @sleeps(plan.roster)
  trip = if self == :later_flight { later_trip(plan.roster) } else { plan.trip() }
  taken = added + [trip]
  kept = plan.sleeps
    .map(sleep => starting_after(trip, sleep))
    .filter(sleep => taken.all(span => span.is_apart_from(sleep)))
  Plan.checked(plan.roster, kept + added, trip.from) else panic("an idea overlaps the roster")
}

// A sleep that runs far enough past the trip's end starts there instead.
fn starting_after(trip: Span, sleep: Span) -> Span {
  runs_past = sleep.from < trip.to <= sleep.to - shortest_sleep
  if runs_past { Span { ..sleep, from: trip.to } } else { sleep }
}
