import random
import ./original_week { at }
import ./plan_helpers { plan_with, random_plan, random_roster }
import ./roster { original }
import ./samples { sample }
import ./swing_time { hour }

test "a copy replaces each sleep that it overlaps, whole, and keeps those that it touches" {
  source = Span(at(:thursday, 8), 6 * hour)
  before = Span(at(:friday, 7), hour)
  inside = Span(at(:friday, 9), hour)
  across = Span(at(:friday, 13, minutes: 45), 2 * hour)
  expect with_copy(plan_with([inside, source, across, before]), 1)
    == Copied { plan: plan_with([source, before, Span(at(:friday, 8), 6 * hour)]), index: 2 }
}

test "a nap's copy replaces a longer sleep that it lies in" {
  nap = Span(at(:thursday, 8), 15)
  expect with_copy(plan_with([nap, Span(at(:friday, 7), 8 * hour)]), 0)?.plan
    == plan_with([nap, Span(at(:friday, 8), 15)])
}

test "a copy that's already there leaves the sleeps in their order" {
  expect with_copy(sample, 3) == Copied { plan: sample, index: 4 }
}

// The bus is back at 06:30 on Thursday, and the flight leaves at 08:00 on Saturday.
test "a copy may touch a bus, the trip or the timeline's end, but not cross it by a minute" {
  for (touching, step, obstacle) in [
    (at(:wednesday, 6, minutes: 30), -1, Obstacle.duty),
    (at(:friday, 7), 1, Obstacle.trip),
    (at(:saturday, 17), 1, Obstacle.timeline_end),
  ] {
    expect with_copy(plan_with([Span(touching, hour)]), 0) is not none
    crossing = plan_with([Span(touching + step, hour)])
    expect with_copy(crossing, 0) is none and obstacle_to_copy(crossing, 0) == obstacle
  }
}

test "a sleep of over a day isn't replaced by its own copy" {
  long = plan_with([Span(at(:saturday, 10), 25 * hour)], flight: original.earliest_flight())
  expect with_copy(long, 0) is none
}

// This is a plain model of the rule, which looks at a minute at a time.
test "on drawn rosters and plans, a copy is made just where work and travel leave room" {
  var rng = random.new(17), made = 0, refused = 0
  for _ in 0..40 {
    roster = random_roster(edit rng)
    plan = random_plan(edit rng, roster: roster)
    activities = plan.activities()
    for index, source in plan.sleeps {
      wanted = Span { from: source.from + 24 * 60, to: source.to + 24 * 60 }
      has_room = wanted.to <= activities.size
        and activities[wanted.from..wanted.to].all(activity => activity is :sleep | :free)
      copied = with_copy(plan, index) else {
        expect not has_room
        refused += 1
        continue
      }

      untouched =
        plan.sleeps.filter(sleep => max(sleep.from, wanted.from) >= min(sleep.to, wanted.to))
      expect has_room and untouched.has(source) and copied.plan.sleeps[copied.index] == wanted
      expect copied.plan.sleeps.sorted_by(sleep => sleep.from)
        == (untouched + [wanted]).sorted_by(sleep => sleep.from)
      expect copied.plan.roster == roster and copied.plan.flight == plan.flight
      made += 1
    }
  }

  expect made > 100 and refused > 100
}
