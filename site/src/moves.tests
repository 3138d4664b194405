import ./original_week { at }
import ./samples { sample }
import ./swing_time { hour }

const wednesday_off = Span { from: at(:wednesday, 6), to: at(:wednesday, 17, minutes: 30) }

// The nap is sleep number 6, from 14:00 to 15:30.
fn napping() -> Plan {
  with_nap(sample, wednesday_off, at(:wednesday, 14, minutes: 50)) else panic("the nap was refused")
}

test "a nap is centered where it's asked for, and stays inside the free time" {
  expect napping().sleeps[6] == Span(at(:wednesday, 14), 90)
  late = with_nap(sample, wednesday_off, at(:wednesday, 17, minutes: 29))
    else panic("the nap was refused")
  expect late.sleeps[6] == Span(at(:wednesday, 16), 90)

  breakfast = Span(at(:thursday, 6, minutes: 30), hour)
  short = with_nap(sample, breakfast, breakfast.from) else panic("the nap was refused")
  expect short.sleeps[6] == breakfast
}

test "a drag snaps to the nearest quarter of an hour" {
  expect dragged(napping(), :sleep(6), 7) == napping()
  expect dragged(napping(), :sleep(6), -23).sleeps[6] == Span(at(:wednesday, 13, minutes: 30), 90)
}

test "a nap that's dragged into a shift rests against the bus, and then hops over" {
  expect dragged(napping(), :sleep(6), 6 * hour).sleeps[6] == Span(at(:wednesday, 16), 90)
  expect dragged(napping(), :sleep(6), 18 * hour).sleeps[6] == Span(at(:thursday, 13), 90)
}

// The last room before the night shift starts at Wed 16:00, and the first after it at Thu 13:00.
test "a nap that's dragged just halfway across doesn't hop yet" {
  expect dragged(napping(), :sleep(6), 12 * hour + 30).sleeps[6].from == at(:wednesday, 16)
  expect dragged(napping(), :sleep(6), 12 * hour + 45).sleeps[6].from == at(:thursday, 13)
}

test "an end of a sleep stops at its neighbor, and can't pass the other end" {
  expect dragged(napping(), :waking(6), 30 * hour).sleeps[6].to == wednesday_off.to
  expect dragged(napping(), :bedtime(6), -30 * hour).sleeps[6].from == wednesday_off.from
  expect dragged(napping(), :waking(6), -5 * hour).sleeps[6] == Span(at(:wednesday, 14), 15)
}

test "the flight stops at the last bus, and hops over a sleep" {
  expect dragged(sample, :flight, -9 * hour).flight == at(:saturday, 6, minutes: 30)
  before_bed = dragged(sample, :flight, 10 * hour)
  expect before_bed.flight == at(:saturday, 16, minutes: 30)
  expect nudged(before_bed, :flight, :later)?.flight == at(:sunday, 7)
}

test "a nudge moves one step, unless there's nowhere to go" {
  expect nudged(sample, :flight, :earlier)?.flight == at(:saturday, 7, minutes: 45)
  expect nudged(dragged(sample, :flight, -9 * hour), :flight, :earlier) is none
}

test "removing a nap gives back the plan without it" {
  expect without_sleep(napping(), 6) == sample
}
