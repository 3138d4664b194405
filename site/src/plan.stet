// The part of the swing that the reader decides, and the rule that nothing in it overlaps.
import json { Json }
import ./roster { Roster, flight_length, original }
import ./swing_time { Span }

pub const shortest_sleep = 15

pub table Activity | label: Str {
  sleep            | "Sleep"
  work             | "Work"
  travel           | "Travel"
  free             | "Free time"
}

// `flight` is when the trip home starts. The sleeps are in no particular order, so that each keeps
// its index while it's moved. A plan that was saved without a roster was made for the original.
pub type Plan {
  pub readonly sleeps: List<Span>,
  pub readonly flight: Int,
  pub readonly roster: Roster = original,
}
  claim is_possible(@roster, @sleeps, @flight)

pub Plan is Json

fn is_possible(roster: Roster, sleeps: [Span], flight: Int) -> Bool {
  roster.earliest_flight() <= flight <= roster.latest_flight()
    and sleeps.all(sleep => is_in_time_off(roster, sleep, flight))
    and are_all_apart(sleeps)
}

fn is_in_time_off(roster: Roster, sleep: Span, flight: Int) -> Bool {
  0 <= sleep.from < sleep.to <= roster.end()
    and sleep.length() >= shortest_sleep
    and roster.is_off_duty(sleep)
    and (sleep.to <= flight or flight + roster.trip_length() <= sleep.from)
}

fn are_all_apart(spans: [Span]) -> Bool {
  claim result == every i in 0..spans.size {
    every j in 0..i { spans[i].is_apart_from(spans[j]) }
  }

  for i, span in spans {
    if not spans[..i].all(earlier => span.is_apart_from(earlier)) { return false }
  }

  true
}

// This is none if anything would overlap or leave the timeline.
pub fn Plan.checked(roster: Roster, take sleeps: List<Span>, flight: Int) -> Plan? {
  claim (result is not none) == is_possible(roster, sleeps, flight)
  claim if result is some(plan) {
    plan.roster == roster and plan.sleeps == sleeps and plan.flight == flight
  }

  if is_possible(roster, sleeps, flight) { Plan { sleeps, flight, roster } } else { none }
}

// Whether the reader would see the same roster.
pub fn Plan.is_same_as(self, other: Plan) -> Bool {
  spec has_same_travel = @roster == other.roster and @flight == other.flight
  claim if has_same_travel and is_permutation(@sleeps, other.sleeps) { result }

  // An edit that's taken for no change is dropped, so it mustn't have changed anything.
  claim if result { has_same_travel }
  claim if result {
    every minute in 0..@roster.end() { @activity_at(minute) == other.activity_at(minute) }
  }

  // This spares a long plan that nothing has touched from having each sleep looked up.
  if self == other { return true }
  @roster == other.roster
    and @flight == other.flight
    and @sleeps.all(sleep => other.sleeps.has(sleep))
    and other.sleeps.all(sleep => @sleeps.has(sleep))
}

pub fn Plan.trip(self) -> Span { Span(@flight, @roster.trip_length()) }

pub fn Plan.drive(self) -> Span { Span(@flight + flight_length, @roster.drive_length) }

pub fn Plan.activity_at(self, minute: Int) -> Activity {
  // Each of these goes both ways, so no minute can be in two of them, or in none.
  spec is_asleep = @sleeps.any(sleep => sleep.from <= minute < sleep.to)
  spec is_working = @roster.shifts().any(shift => shift.from <= minute < shift.to)
  spec is_on_bus = @roster.buses().any(bus => bus.from <= minute < bus.to)
  spec is_traveling = is_on_bus or @flight <= minute < @flight + @roster.trip_length()
  claim (result == :sleep) == is_asleep
  claim (result == :work) == is_working
  claim (result == :travel) == is_traveling
  claim (result == :free) == not (is_asleep or is_working or is_traveling)

  if @sleeps.any(sleep => sleep.has(minute)) { return :sleep }
  if @roster.shifts().any(shift => shift.has(minute)) { return :work }
  if @roster.buses().any(bus => bus.has(minute)) or @trip().has(minute) { return :travel }
  :free
}

// What each minute of the swing is spent on.
pub fn Plan.activities(self) -> List<Activity> {
  claim result.size == @roster.end()
  claim every minute in 0..@roster.end() { result[minute] == @activity_at(minute) }

  // A drag asks for this at every step, and the longest swing has too many minutes to look up.
  var activities = List.filled(@roster.end(), Activity.free)
  mark(edit activities, @roster.shifts(), :work)
  mark(edit activities, @roster.buses(), :travel)
  mark(edit activities, [@trip()], :travel)
  mark(edit activities, @sleeps, :sleep)
  activities
}

fn mark(edit activities: List<Activity>, spans: [Span], activity: Activity) {
  require every span in spans { 0 <= span.from <= span.to <= activities.size }
  claim activities.size == old activities.size
  claim every minute in 0..activities.size {
    is_marked = spans.any(span => span.has(minute))
    activities[minute] == if is_marked { activity } else { (old activities)[minute] }
  }

  for span in spans { activities[span.from..span.to].fill(activity) }
}

// Two spans that overlap share the later of their first minutes, which wouldn't be free.
pub proof fn free_time_overlaps_nothing(plan: Plan, span: Span) {
  require span.from < span.to
  require every minute in span.from..span.to { plan.activity_at(minute) == :free }
  claim every sleep in plan.sleeps { sleep.is_apart_from(span) }
  claim plan.roster.is_off_duty(span)
  claim plan.trip().is_apart_from(span)
}

// A move's claims take "room" to mean whatever a Plan allows. These three say what that is.

pub proof fn no_two_sleeps_share_a_minute(plan: Plan, minute: Int) {
  claim every i, first in plan.sleeps {
    every j, second in plan.sleeps {
      i == j or not (first.from <= minute < first.to and second.from <= minute < second.to)
    }
  }
}

pub proof fn any_free_time_has_room_for_sleep(plan: Plan, span: Span, sleeps: [Span]) {
  require 0 <= span.from and span.from + 15 <= span.to <= plan.roster.end()
  require every minute in span.from..span.to { plan.activity_at(minute) == :free }
  claim if sleeps == plan.sleeps + [span] { is_possible(plan.roster, sleeps, plan.flight) }

  free_time_overlaps_nothing(plan, span)
}

pub proof fn only_sleep_stands_in_the_trips_way(plan: Plan, flight: Int) {
  spec trip_length = plan.roster.trip_length()

  require plan.roster.earliest_flight() <= flight and flight + trip_length <= plan.roster.end()
  require every minute in flight..flight + trip_length { plan.activity_at(minute) != :sleep }

  claim is_possible(plan.roster, plan.sleeps, flight)

  // A sleep that overlapped the trip would share the later of their first minutes.
  prove every sleep in plan.sleeps { sleep.to <= flight or flight + trip_length <= sleep.from } by {
    first = max(sleep.from, flight)
    prove if first < sleep.to { plan.activity_at(first) == :sleep }
  }
}
