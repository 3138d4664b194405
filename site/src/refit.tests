import random
import ./original_week { at }
import ./plan_helpers { always_in_bed, plan_with, random_plan }
import ./roster { BusLength, DriveLength, original }
import ./samples { sample }
import ./swing_time { hour }

test "a new number of shifts or a new start gives that roster's sample, whatever the plan" {
  roster = each(
    Roster { ..original, days: 3 },
    Roster { ..original, nights: 4 },
    Roster { ..original, day_start: 375 },
  )
  expect refit(plan_with([Span(0, 60)]), roster)
    == Refit { plan: sample_for(roster), sleep_lost: 0 }
}

test "a new bus or drive gives its own sample, if the plan was the sample in any order" {
  roster = each(Roster { ..original, bus_length: 60 }, Roster { ..original, drive_length: 300 })
  expect refit(plan_with(sample.sleeps.reversed()), roster)
    == Refit { plan: sample_for(roster), sleep_lost: 0 }
}

test "a longer bus trims both ends of a sleep, drops a nap, and puts off the flight" {
  (all_day, nap) = (Span(at(:thursday, 6, minutes: 30), 11 * hour), Span(at(:wednesday, 17), 30))
  before = plan_with([all_day, nap], flight: at(:saturday, 6, minutes: 30))
  longer = refit(before, Roster { ..original, bus_length: 60 })
  expect longer.plan.sleeps == [Span(at(:thursday, 7), 10 * hour)] and longer.sleep_lost == 90
  expect longer.plan.flight == at(:saturday, 7)
  expect refit(longer.plan, original)
    == Refit { plan: plan_with(longer.plan.sleeps, flight: at(:saturday, 7)), sleep_lost: 0 }
}

test "a longer drive takes from the sleep after it, and under 15 minutes of a sleep go too" {
  home = at(:saturday, 11, minutes: 30)
  longer = Roster { ..original, drive_length: 120 }
  expect refit(plan_with([Span(home, 75)]), longer).plan.sleeps == [Span(home + 60, 15)]
  gone = refit(plan_with([Span(home, 74)]), longer)
  expect gone.plan.sleeps == [] and gone.sleep_lost == 74
}

// A plain model, which walks the flight into place and then looks at each minute of each sleep.
fn expected_after(plan: Plan, roster: Roster) -> (List<Span>, Int) {
  var flight = plan.flight
  while roster.buses().any(bus => flight < bus.to) { flight += 1 }
  while flight + 150 + roster.drive_length > roster.end() { flight -= 1 }

  travel = roster.buses() + [Span(flight, 150 + roster.drive_length)]
  var sleeps = List<Span>()
  for sleep in plan.sleeps {
    left = List
      .filled_by(sleep.length(), offset => sleep.from + offset)
      .filter(minute => not travel.any(span => span.has(minute)))
    if left.size < 15 { continue }
    expect left.last() == left[0] + left.size - 1
    sleeps.push(Span(left[0], left.size))
  }

  (sleeps, flight)
}

test "an edited plan loses just what a plain model says" (
  roster: Roster,
  bus_length: BusLength,
  drive_length: DriveLength,
  seed: u16,
) {
  var rng = random.new(seed)
  drawn = random_plan(edit rng, roster: roster)
  next = Roster { ..roster, bus_length, drive_length }
  for plan in [
    drawn,
    always_in_bed(roster.earliest_flight() + 15 * rng.below(3), roster: roster),
    always_in_bed(roster.latest_flight() - 15 * rng.below(20), roster: roster),
  ] {
    after = refit(plan, next)
    expect (after.plan.sleeps, after.plan.flight) == expected_after(plan, next)
    asleep = [plan, after.plan].map(it => it.activities().count(activity => activity == :sleep))
    expect after.sleep_lost == asleep[0] - asleep[1]
  }
}
