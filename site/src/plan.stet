// The part of the week that the reader decides, and the rule that nothing in it overlaps.
import json { Json }
import ./roster { buses, earliest_flight, shifts, trip_length }
import ./week { Span, at, hour, week_end }

pub const shortest_sleep = 15

pub table Activity | label: Str {
  sleep            | "Sleep"
  work             | "Work"
  travel           | "Travel"
  free             | "Free time"
}

// `flight` is when the trip home starts. The sleeps are in no particular order, so that each keeps
// its index while it's moved.
pub type Plan { pub readonly sleeps: List<Span>, pub readonly flight: Int }
  claim is_possible(@sleeps, @flight)

pub Plan is Json

fn is_possible(sleeps: [Span], flight: Int) -> Bool {
  earliest_flight <= flight <= week_end - trip_length
    and sleeps.all(sleep => is_in_time_off(sleep, flight))
    and are_all_apart(sleeps)
}

fn is_in_time_off(sleep: Span, flight: Int) -> Bool {
  0 <= sleep.from < sleep.to <= week_end
    and sleep.length() >= shortest_sleep
    and shifts.all(shift => shift.is_apart_from(sleep))
    and buses.all(bus => bus.is_apart_from(sleep))
    and (sleep.to <= flight or flight + trip_length <= sleep.from)
}

fn are_all_apart(spans: [Span]) -> Bool {
  claim result == every i in 0..spans.size {
    every j in 0..i { spans[i].is_apart_from(spans[j]) }
  }

  for i, span in spans {
    if not spans[..i].all(earlier => span.is_apart_from(earlier)) { return false }
  }

  true
}

// This is none if anything would overlap or leave the week.
pub fn Plan.checked(take sleeps: List<Span>, flight: Int) -> Plan? {
  claim (result is not none) == is_possible(sleeps, flight)
  claim if result is some(plan) { plan.sleeps == sleeps and plan.flight == flight }

  if is_possible(sleeps, flight) { Plan { sleeps, flight } } else { none }
}

pub const sample = Plan.checked(
  [
    Span(at(:sunday, 21, minutes: 30), 7 * hour),
    Span(at(:monday, 21, minutes: 30), 7 * hour),
    Span(at(:tuesday, 21, minutes: 30), 8 * hour + 30),
    Span(at(:thursday, 7, minutes: 30), 5 * hour + 30),
    Span(at(:friday, 7, minutes: 30), 5 * hour + 30),
    Span(at(:saturday, 20), 11 * hour),
  ],
  at(:saturday, 8),
) else panic("the sample plan overlaps itself")

// Whether the reader would see the same roster.
pub fn Plan.is_same_as(self, other: Plan) -> Bool {
  claim if @flight == other.flight and is_permutation(@sleeps, other.sleeps) { result }

  // An edit that's taken for no change is dropped, so it mustn't have changed anything.
  claim if result { @flight == other.flight }
  claim if result {
    every minute in 0..week_end { @activity_at(minute) == other.activity_at(minute) }
  }

  @flight == other.flight
    and @sleeps.all(sleep => other.sleeps.has(sleep))
    and other.sleeps.all(sleep => @sleeps.has(sleep))
}

pub fn Plan.trip(self) -> Span { Span(@flight, trip_length) }

pub fn Plan.drive(self) -> Span { Span(@flight + roster.flight_length, roster.drive_length) }

pub fn Plan.activity_at(self, minute: Int) -> Activity {
  // Each of these goes both ways, so no minute can be in two of them, or in none.
  spec is_asleep = @sleeps.any(sleep => sleep.from <= minute < sleep.to)
  spec is_working = shifts.any(shift => shift.from <= minute < shift.to)
  spec is_on_bus = buses.any(bus => bus.from <= minute < bus.to)
  spec is_traveling = is_on_bus or @flight <= minute < @flight + trip_length
  claim (result == :sleep) == is_asleep
  claim (result == :work) == is_working
  claim (result == :travel) == is_traveling
  claim (result == :free) == not (is_asleep or is_working or is_traveling)

  if @sleeps.any(sleep => sleep.has(minute)) { return :sleep }
  if shifts.any(shift => shift.has(minute)) { return :work }
  if buses.any(bus => bus.has(minute)) or @trip().has(minute) { return :travel }
  :free
}

// What each minute of the week is spent on.
pub fn Plan.activities(self) -> List<Activity> {
  claim result.size == week_end
  claim every minute in 0..week_end { result[minute] == @activity_at(minute) }

  List.filled_by(week_end, minute => @activity_at(minute))
}

// Two spans that overlap share the later of their first minutes, which wouldn't be free.
pub proof fn free_time_overlaps_nothing(plan: Plan, span: Span) {
  require span.from < span.to
  require every minute in span.from..span.to { plan.activity_at(minute) == :free }
  claim every sleep in plan.sleeps { sleep.is_apart_from(span) }
  claim every shift in shifts { shift.is_apart_from(span) }
  claim every bus in buses { bus.is_apart_from(span) }
  claim plan.trip().is_apart_from(span)
}

// A move's claims take "room" to mean whatever a Plan allows. These three say what that is.

pub proof fn no_two_sleeps_share_a_minute(plan: Plan, minute: Int) {
  claim every i, first in plan.sleeps {
    every j, second in plan.sleeps {
      i == j or not (first.from <= minute < first.to and second.from <= minute < second.to)
    }
  }
}

pub proof fn any_free_time_has_room_for_sleep(plan: Plan, span: Span, sleeps: [Span]) {
  require 0 <= span.from and span.from + 15 <= span.to <= week_end
  require every minute in span.from..span.to { plan.activity_at(minute) == :free }
  claim if sleeps == plan.sleeps + [span] { is_possible(sleeps, plan.flight) }

  free_time_overlaps_nothing(plan, span)
}

pub proof fn only_sleep_stands_in_the_trips_way(plan: Plan, flight: Int) {
  require earliest_flight <= flight and flight + trip_length <= week_end
  require every minute in flight..flight + trip_length { plan.activity_at(minute) != :sleep }
  claim is_possible(plan.sleeps, flight)

  // A sleep that overlapped the trip would share the later of their first minutes.
  prove every sleep in plan.sleeps { sleep.to <= flight or flight + trip_length <= sleep.from } by {
    first = max(sleep.from, flight)
    prove if first < sleep.to { plan.activity_at(first) == :sleep }
  }
}
