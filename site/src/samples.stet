// The plan that each roster starts with, and is compared with.
import ./plan { Plan }
import ./roster { Roster, original }
import ./swing_time { Span, hour, on_day }

// This is the one in the essay.
pub const sample = sample_for(original)

// The sleep after a night shift. The first night is 0.
pub fn day_sleep(roster: Roster, night: Int) -> Span {
  require 0 <= night < roster.nights

  Span(roster.duty(roster.days + night).to + hour, 5 * hour + 30)
}

pub fn sample_for(roster: Roster) -> Plan {
  claim result.roster == roster
  claim never panics

  before_days =
    List.filled_by(roster.days, index => { Span(roster.duty(index).from - 8 * hour, 7 * hour) })
  changeover = Span(on_day(roster.days, 21, minutes: 30), 8 * hour + 30)
  after_nights = List.filled_by(roster.nights - 1, night => day_sleep(roster, night))
  at_home = Span(on_day(roster.days + roster.nights + 1, 20), 11 * hour)
  sleeps = before_days + [changeover] + after_nights + [at_home]
  Plan.checked(roster, sleeps, roster.earliest_flight() + 90)
    else panic("the sample plan overlaps itself")
}

pub fn is_sample(plan: Plan) -> Bool { plan.is_same_as(sample_for(plan.roster)) }
