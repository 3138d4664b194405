// What copying a sleep to the next day does to a plan.
import ./plan { Plan }
import ./roster { Roster }
import ./swing_time { Span, day }

// What a copy can't replace. A duty is a shift with its two buses.
pub table Obstacle | reason: Str {
  timeline_end     | "A copy would run past the timeline’s end."
  duty             | "A copy would overlap a shift or its bus."
  trip             | "A copy would overlap the trip home."
}

// `index` is the copy's, among the plan's sleeps.
pub data Copied { plan: Plan, index: Int }

fn a_day_later(sleep: Span) -> Span { Span(sleep.from + day, sleep.length()) }

// Whether the same times, 24 hours later, are on the timeline and have no work or travel in them.
spec fn has_room_next_day(plan: Plan, sleep: Span) -> Bool {
  sleep.to + 1440 <= plan.roster.end() and every minute in sleep.from + 1440..sleep.to + 1440 {
    plan.activity_at(minute) is :sleep | :free
  }
}

pub fn obstacle_to_copy(plan: Plan, index: Int) -> Obstacle? {
  require 0 <= index < plan.sleeps.size
  claim (result is none) == has_room_next_day(plan, plan.sleeps[index])
  claim never panics

  wanted = a_day_later(plan.sleeps[index])
  if wanted.to > plan.roster.end() { return :timeline_end }
  if not plan.roster.is_off_duty(wanted) { return :duty }
  if not plan.trip().is_apart_from(wanted) { return :trip }
  none
}

// The copy replaces the sleeps that it overlaps. It's refused if anything else is in its way.
pub fn with_copy(plan: Plan, index: Int) -> Copied? {
  require 0 <= index < plan.sleeps.size
  spec source = plan.sleeps[index]
  spec from = source.from + 1440
  spec to = source.to + 1440
  claim (result is not none) == has_room_next_day(plan, source)
  claim if result is some(copied) {
    0 <= copied.index < copied.plan.sleeps.size
      and copied.plan.sleeps[copied.index].from == from
      and copied.plan.sleeps[copied.index].to == to
  }

  // Nothing else is added, so no piece is left of a sleep that the copy overlaps.
  claim if result is some(copied) {
    every i, sleep in copied.plan.sleeps { i == copied.index or plan.sleeps.has(sleep) }
  }

  // If just that sleep is there, even the order stays.
  claim if plan.sleeps.any(sleep => sleep.from == from and sleep.to == to) {
    result is some(copied) and copied.plan == plan
  }

  // The reader keeps his roster, his flight, the sleep that he copied, and all that it misses.
  claim if result is some(copied) {
    copied.plan.roster == plan.roster
      and copied.plan.flight == plan.flight
      and copied.plan.sleeps.has(source)
      and every sleep in plan.sleeps {
        copied.plan.sleeps.has(sleep) or (sleep.from < to and from < sleep.to)
      }
  }

  claim never panics

  if obstacle_to_copy(plan, index) is not none { return none }
  wanted = a_day_later(plan.sleeps[index])
  if plan.sleeps.find(wanted) is some(found) { return Copied { plan, index: found } }

  proof no_sleep_reaches_its_copy(plan.roster, source)
  kept = plan.sleeps.filter(sleep => sleep.is_apart_from(wanted))
  after =
    Plan.checked(plan.roster, kept + [wanted], plan.flight) else panic("a copy overlaps the roster")
  Copied { plan: after, index: kept.size }
}

// Only the time after the last night has room for a sleep of over a day, and none for its copy.
proof fn no_sleep_reaches_its_copy(roster: Roster, sleep: Span) {
  require 0 <= sleep.from < sleep.to and sleep.to + day <= roster.end()
  require roster.is_off_duty(sleep)
  claim sleep.to <= sleep.from + day

  row = sleep.from / day
  prove if row > 0 { roster.duty(row - 1).is_apart_from(sleep) }
  prove if row < roster.days + roster.nights { roster.duty(row).is_apart_from(sleep) }
  prove if row + 1 < roster.days + roster.nights { roster.duty(row + 1).is_apart_from(sleep) }
}
