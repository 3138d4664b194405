import ./body
import ./moves
import ./original_week { at }
import ./plan_helpers { four_and_four, plan_with, shortest }
import ./samples { sample_for }
import ./scenes

test "an idea fits any plan, and keeps the sleeps that aren't in its way" (
  roster: Roster,
  steps: [(u8, i8, Idea); 6],
) {
  var plan = sample_for(roster)
  for (choice, quarters, idea) in steps {
    index = Int(choice) / 4 % plan.sleeps.size
    grips: List<moves.Grip> = [:sleep(index), :bedtime(index), :waking(index), :flight]
    before = moves.dragged(plan, grips[Int(choice) % 4], Int(quarters) * moves.step)
    plan = idea.applied_to(before)

    expect idea.sleeps(roster).all(sleep => plan.sleeps.has(sleep))
    for sleep in before.sleeps {
      is_in_way = (idea.sleeps(roster) + [plan.trip()]).any(
        span => span.from < sleep.to and sleep.from < span.to
      )
      expect is_in_way or plan.sleeps.has(sleep)
    }
  }
}

test "trying an idea twice is the same as once" (idea: Idea, roster: Roster) {
  once = idea.applied_to(sample_for(roster))
  expect idea.applied_to(once) == once
}

test "the later flight replaces a sleep that's in the trip's way, but not one that touches it" {
  (in_way, touching) = (Span(at(:saturday, 18), 30), Span(at(:saturday, 18, minutes: 30), hour))
  before = plan_with([in_way, touching])
  expect Idea.later_flight.applied_to(before).sleeps
    == [touching, Span(at(:saturday, 7, minutes: 30), 330)]
}

test "a sleep that runs past the later trip's end keeps that part, if it's 15 minutes or more" {
  (from, home) = (each(at(:saturday, 12), at(:saturday, 18)), at(:saturday, 18, minutes: 30))
  for past in [14, 15, 600] {
    before = plan_with([Span { from, to: home + past }])
    kept: List<Span> = if past < 15 { [] } else { [Span(home, past)] }
    expect Idea.later_flight.applied_to(before).sleeps
      == kept + [Span(at(:saturday, 7, minutes: 30), 330)]
  }
}

test "the ideas follow the roster" {
  expect Idea.nap.sleeps(four_and_four) == [Span(on_day(5, 12, minutes: 45), 120)]
  expect Idea.sleep_in.sleeps(four_and_four) == [Span(on_day(5, 1), 510)]
  expect Idea.longer_days.sleeps(four_and_four)
    == [6, 7, 8].map(number => Span(on_day(number, 6, minutes: 45), 450))
  expect Idea.later_flight.sleeps(four_and_four) == [Span(on_day(9, 6, minutes: 45), 330)]
  expect Idea.later_flight.applied_to(sample_for(four_and_four)).flight
    == on_day(9, 14, minutes: 15)
  expect Idea.all.filter(idea => not idea.suits(shortest)) == [Idea.longer_days]
}

test "every idea that's offered changes the sample, inside the scene that it shows" (
  idea: Idea,
  roster: Roster,
) {
  expect samples.is_sample(idea.applied_to(sample_for(roster))) == not idea.suits(roster)
  if idea.suits(roster) {
    expect scenes.for_idea(idea, roster).covers(idea.sleeps(roster)[0])
  }
}

test "sleeping in pulls the clock later on every roster, as its hint says" (roster: Roster) {
  plan = sample_for(roster)
  lags = [plan, Idea.sleep_in.applied_to(plan)].map(it => {
    body.follow(it.activities())[roster.first_night().from].clock_lag()
  })

  expect lags[0] < lags[1]
}
