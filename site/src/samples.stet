// The plan that each roster starts with, and is compared with.
import ./plan { Plan }
import ./roster { Roster, original }
import ./swing_time { Span, hour, on_day }

// Before each day shift.
const night_sleep_length = 7 * hour
const waking_to_bus = hour

// After the last day shift, habit wakes the reader at 06:00. A bedtime is a time of day.
const changeover_bedtime = 21 * hour + 30
const changeover_sleep_length = 8 * hour + 30

// After each night shift but the last.
const bus_to_bed = hour
const day_sleep_length = 5 * hour + 30

// After the last night shift.
const bus_to_flight = 90
const home_bedtime = 20 * hour
const home_sleep_length = 11 * hour

// This is the one in the essay.
pub const sample = sample_for(original)

// The sleep before a day shift. The first is 0.
fn night_sleep(roster: Roster, shift: Int) -> Span {
  require 0 <= shift < roster.days

  Span(roster.duty(shift).from - waking_to_bus - night_sleep_length, night_sleep_length)
}

// The sleep after a night shift. The first night is 0.
pub fn day_sleep(roster: Roster, night: Int) -> Span {
  require 0 <= night < roster.nights

  Span(roster.duty(roster.days + night).to + bus_to_bed, day_sleep_length)
}

pub fn sample_for(roster: Roster) -> Plan {
  claim result.roster == roster
  claim never panics

  before_days = List.filled_by(roster.days, shift => night_sleep(roster, shift))
  changeover = Span(on_day(roster.days, 0) + changeover_bedtime, changeover_sleep_length)
  after_nights = List.filled_by(roster.nights - 1, night => day_sleep(roster, night))
  at_home = Span(on_day(roster.days + roster.nights + 1, 0) + home_bedtime, home_sleep_length)
  sleeps = before_days + [changeover] + after_nights + [at_home]
  Plan.checked(roster, sleeps, roster.earliest_flight() + bus_to_flight)
    else panic("the sample plan overlaps itself")
}

pub fn is_sample(plan: Plan) -> Bool { plan.is_same_as(sample_for(plan.roster)) }
