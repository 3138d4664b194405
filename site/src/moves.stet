// What dragging, nudging, adding and removing do to a plan.
import ./plan { Plan }
import ./week { Span, week_end }

// Everything moves in quarters of an hour.
pub const step = 15
const nap_length = 90

// A part of the plan that can be taken hold of. The numbers are indexes into its sleeps.
pub type Grip = sleep(Int) | bedtime(Int) | waking(Int) | flight

// The whole block that this is a part of.
pub fn Grip.block(self) -> Grip {
  match self {
    :sleep(index) | :bedtime(index) | :waking(index) => :sleep(index)
    :flight => :flight
  }
}

pub type Direction = earlier | later

// The part that's held, in minutes since the week began.
pub fn position(plan: Plan, grip: Grip) -> Int {
  match grip {
    :sleep(index) | :bedtime(index) => plan.sleeps[index].from
    :waking(index) => plan.sleeps[index].to
    :flight => plan.flight
  }
}

// Whether `after` is `before` with the held part moved by `minutes`, and nothing else changed.
spec fn is_moved(before: Plan, after: Plan, grip: Grip, minutes: Int) -> Bool {
  after.flight == before.flight + (if grip == :flight { minutes } else { 0 })
    and after.sleeps.size == before.sleeps.size
    and every i in 0..before.sleeps.size {
      moves_start = grip == :sleep(i) or grip == :bedtime(i)
      moves_end = grip == :sleep(i) or grip == :waking(i)
      after.sleeps[i].from == before.sleeps[i].from + (if moves_start { minutes } else { 0 })
        and after.sleeps[i].to == before.sleeps[i].to + (if moves_end { minutes } else { 0 })
    }
}

fn shifted(plan: Plan, grip: Grip, minutes: Int) -> Plan? {
  claim if result is some(moved) { is_moved(plan, moved, grip, minutes) }

  var sleeps = plan.sleeps, flight = plan.flight
  match grip {
    :sleep(index) => sleeps[index] = Span(sleeps[index].from + minutes, sleeps[index].length())
    :bedtime(index) => sleeps[index].from += minutes
    :waking(index) => sleeps[index].to += minutes
    :flight => flight += minutes
  }

  Plan.checked(sleeps, flight)
}

// Moves the held part to the nearest place where it fits. So it rests against whatever is in its
// way, and then hops over once the far side is closer.
pub fn dragged(plan: Plan, grip: Grip, minutes: Int) -> Plan {
  claim is_moved(plan, result, grip, position(result, grip) - position(plan, grip))

  wanted = snap(minutes)
  for miss in 0..wanted.abs() by step {
    shortfall = if wanted < 0 { -miss } else { miss }
    if shifted(plan, grip, wanted - shortfall) is some(moved) { return moved }
    if shifted(plan, grip, wanted + shortfall) is some(moved) { return moved }
  }

  plan
}

// Moves the held part one step, or on to the next place where it fits.
pub fn nudged(plan: Plan, grip: Grip, direction: Direction) -> Plan? {
  claim if result is some(moved) {
    is_moved(plan, moved, grip, position(moved, grip) - position(plan, grip))
  }

  for distance in step..week_end by step {
    minutes = if direction == :earlier { -distance } else { distance }
    if shifted(plan, grip, minutes) is some(moved) { return moved }
  }

  none
}

// Adds a nap, as the last of the sleeps, as near to `middle` as the free time `gap` allows.
pub fn with_nap(plan: Plan, gap: Span, middle: Int) -> Plan? {
  length = min(nap_length, gap.length())
  from = snap(middle - length / 2).clamp(gap.from, gap.to - length)
  Plan.checked(plan.sleeps + [Span(from, length)], plan.flight)
}

pub fn without_sleep(plan: Plan, index: Int) -> Plan {
  var sleeps = plan.sleeps
  _ = sleeps.remove(index)
  Plan.checked(sleeps, plan.flight) else panic("removing a sleep made an overlap")
}

pub fn snap(minutes: Int) -> Int { (minutes + step / 2).floor_div(step) * step }
