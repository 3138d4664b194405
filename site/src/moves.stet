// What dragging, nudging, adding and removing do to a plan.
import ./plan { Plan, free_time_overlaps_nothing }
import ./roster { longest_swing }
import ./swing_time { Span }

// Everything moves in quarters of an hour.
pub const step = 15
const nap_length = 90

// A part of the plan that can be taken hold of. The numbers are indexes into its sleeps.
pub type Grip = sleep(Int) | bedtime(Int) | waking(Int) | flight

// The whole block that this is a part of.
pub fn Grip.block(self) -> Grip {
  match self {
    :sleep(index) | :bedtime(index) | :waking(index) => :sleep(index)
    :flight => :flight
  }
}

pub fn Grip.is_in(self, plan: Plan) -> Bool {
  match self {
    :sleep(index) | :bedtime(index) | :waking(index) => 0 <= index < plan.sleeps.size
    :flight => true
  }
}

pub type Direction = earlier | later

// The part that's held, in minutes since the timeline began.
pub fn position(plan: Plan, grip: Grip) -> Int {
  match grip {
    :sleep(index) | :bedtime(index) => plan.sleeps[index].from
    :waking(index) => plan.sleeps[index].to
    :flight => plan.flight
  }
}

// Whether `after` is `before` with the held part moved by `minutes`, and nothing else changed.
spec fn is_moved(before: Plan, after: Plan, grip: Grip, minutes: Int) -> Bool {
  after.roster == before.roster
    and after.flight == before.flight + (if grip == :flight { minutes } else { 0 })
    and after.sleeps.size == before.sleeps.size
    and every i in 0..before.sleeps.size {
      moves_start = grip == :sleep(i) or grip == :bedtime(i)
      moves_end = grip == :sleep(i) or grip == :waking(i)
      after.sleeps[i].from == before.sleeps[i].from + (if moves_start { minutes } else { 0 })
        and after.sleeps[i].to == before.sleeps[i].to + (if moves_end { minutes } else { 0 })
    }
}

// No Plan overlaps itself or leaves the timeline, so there's room for a move if some Plan is its
// result.
spec fn has_room(plan: Plan, grip: Grip, minutes: Int) -> Bool {
  any after: Plan { is_moved(plan, after, grip, minutes) }
}

fn shifted(plan: Plan, grip: Grip, minutes: Int) -> Plan? {
  require grip.is_in(plan)
  claim (result is not none) == has_room(plan, grip, minutes)
  claim if result is some(moved) { is_moved(plan, moved, grip, minutes) }

  var sleeps = plan.sleeps, flight = plan.flight
  match grip {
    :sleep(index) => sleeps[index] = Span(sleeps[index].from + minutes, sleeps[index].length())
    :bedtime(index) => sleeps[index].from += minutes
    :waking(index) => sleeps[index].to += minutes
    :flight => flight += minutes
  }

  Plan.checked(plan.roster, sleeps, flight)
}

// Whether `gone` is the closest to `asked` of the moves, in quarter hours, that there's room for.
// Of two as close, it's the shorter.
spec fn is_nearest_room(plan: Plan, grip: Grip, asked: Int, gone: Int) -> Bool {
  gone % 15 == 0 and every other: Int {
    if other % 15 == 0 and has_room(plan, grip, other) {
      ((gone - asked).abs(), gone.abs()) <= ((other - asked).abs(), other.abs())
    }
  }
}

// Moves the held part to the nearest place where it fits. So it rests against whatever is in its
// way, and then hops over once the far side is closer.
pub fn dragged(plan: Plan, grip: Grip, minutes: Int) -> Plan {
  require grip.is_in(plan) and -longest_swing <= minutes <= longest_swing
  spec asked = snap(minutes)
  claim is_moved(plan, result, grip, position(result, grip) - position(plan, grip))
  claim is_nearest_room(plan, grip, asked, position(result, grip) - position(plan, grip))

  // It never goes against the pointer, or more than twice as far.
  claim {
    gone = position(result, grip) - position(plan, grip)
    0 <= gone <= 2 * asked or 2 * asked <= gone <= 0
  }

  claim never panics

  wanted = snap(minutes)
  for miss in 0..wanted.abs() by step {
    invariant miss % step == 0
    invariant every other: Int {
      if other % step == 0 and has_room(plan, grip, other) { (other - wanted).abs() >= miss }
    }

    shortfall = if wanted < 0 { -miss } else { miss }
    if shifted(plan, grip, wanted - shortfall) is some(moved) { return moved }
    if shifted(plan, grip, wanted + shortfall) is some(moved) { return moved }
  }

  plan
}

spec fn is_step_toward(direction: Direction, minutes: Int) -> Bool {
  minutes % 15 == 0 and if direction == :later { minutes > 0 } else { minutes < 0 }
}

// Moves the held part one step, or on to the next place where it fits.
pub fn nudged(plan: Plan, grip: Grip, direction: Direction) -> Plan? {
  require grip.is_in(plan)
  claim if result is some(moved) {
    is_moved(plan, moved, grip, position(moved, grip) - position(plan, grip))
  }

  claim if result is some(moved) {
    is_step_toward(direction, position(moved, grip) - position(plan, grip))
  }

  // If there's room anywhere in that direction, it moves, and passes over none.
  claim every other: Int {
    if is_step_toward(direction, other) and has_room(plan, grip, other) {
      result is some(moved) and (position(moved, grip) - position(plan, grip)).abs() <= other.abs()
    }
  }

  claim never panics

  for distance in step..plan.roster.end() by step {
    minutes = if direction == :earlier { -distance } else { distance }
    if shifted(plan, grip, minutes) is some(moved) { return moved }
  }

  none
}

// Whether `nap` is 90 minutes of `gap`, or all of a shorter one, and is only off center by more
// than half a step where an end of the gap holds it back.
spec fn is_nap_near(nap: Span, gap: Span, middle: Int) -> Bool {
  off_center = (nap.from + nap.to) / 2 - middle
  gap.from <= nap.from
    and nap.to <= gap.to
    and nap.to - nap.from == min(90, gap.to - gap.from)
    and (off_center <= 7 or nap.from == gap.from)
    and (off_center >= -7 or nap.to == gap.to)
}

// Adds a nap, as the last of the sleeps, as near to `middle` as the free time `gap` allows.
pub fn with_nap(plan: Plan, gap: Span, middle: Int) -> Plan? {
  require 0 <= gap.from <= gap.to <= plan.roster.end() and 0 <= middle <= plan.roster.end()
  spec is_free = every minute in gap.from..gap.to { plan.activity_at(minute) == :free }
  claim if is_free { (result is not none) == (gap.to - gap.from >= 15) }
  claim if result is some(after) {
    after.roster == plan.roster
      and after.flight == plan.flight
      and after.sleeps.size == plan.sleeps.size + 1
      and after.sleeps[..plan.sleeps.size] == plan.sleeps
      and is_nap_near(after.sleeps[plan.sleeps.size], gap, middle)
  }

  claim never panics

  length = min(nap_length, gap.length())
  from = snap(middle - length / 2).clamp(gap.from, gap.to - length)
  proof if is_free and length > 0 { free_time_overlaps_nothing(plan, Span(from, length)) }
  Plan.checked(plan.roster, plan.sleeps + [Span(from, length)], plan.flight)
}

pub fn without_sleep(plan: Plan, index: Int) -> Plan {
  require 0 <= index < plan.sleeps.size
  claim result.sleeps == plan.sleeps[..index] + plan.sleeps[index + 1..]
  claim result.roster == plan.roster and result.flight == plan.flight
  claim never panics

  var sleeps = plan.sleeps
  _ = sleeps.remove(index)
  Plan.checked(plan.roster, sleeps, plan.flight) else panic("removing a sleep made an overlap")
}

pub fn snap(minutes: Int) -> Int {
  claim result % 15 == 0 and (result - minutes).abs() <= 7

  (minutes + step / 2).floor_div(step) * step
}
