import ./moves
import ./roster { original }
import ./samples { sample }

test "an idea fits any plan, and keeps the sleeps that aren't in its way" (
  steps: [(u8, i8, Idea); 6],
) {
  var plan = sample
  for (choice, quarters, idea) in steps {
    index = Int(choice) / 4 % plan.sleeps.size
    grips: List<moves.Grip> = [:sleep(index), :bedtime(index), :waking(index), :flight]
    before = moves.dragged(plan, grips[Int(choice) % 4], Int(quarters) * moves.step)
    plan = idea.applied_to(before)

    expect idea.sleeps().all(sleep => plan.sleeps.has(sleep))
    for sleep in before.sleeps {
      is_in_way =
        (idea.sleeps() + [plan.trip()]).any(span => span.from < sleep.to and sleep.from < span.to)
      expect is_in_way or plan.sleeps.has(sleep)
    }
  }
}

test "trying an idea twice is the same as once" (idea: Idea) {
  expect idea.applied_to(idea.applied_to(sample)) == idea.applied_to(sample)
}

test "the later flight replaces a sleep that's in the trip's way, but not one that touches it" {
  (in_way, touching) = (Span(at(:saturday, 18), 30), Span(at(:saturday, 18, minutes: 30), hour))
  before = Plan.checked(original, [in_way, touching], sample.flight) else panic("it fits")
  expect Idea.later_flight.applied_to(before).sleeps
    == [touching, Span(at(:saturday, 7, minutes: 30), 330)]
}
