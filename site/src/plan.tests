import ./original_week { at, week_end }
import ./samples { sample }
import ./swing_time { hour }

test "each activity starts on its first minute, and ends before the next one's" {
  expect sample.activity_at(at(:thursday, 5, minutes: 59)) == :work
  expect sample.activity_at(at(:thursday, 6)) == :travel
  expect sample.activity_at(at(:thursday, 6, minutes: 30)) == :free
  expect sample.activity_at(at(:thursday, 7, minutes: 30)) == :sleep
  expect sample.activity_at(at(:thursday, 13)) == :free
  expect sample.activity_at(at(:saturday, 11, minutes: 29)) == :travel
  expect sample.activity_at(at(:saturday, 11, minutes: 30)) == :free
}

test "the sample week has 44.5 hours of sleep, 60 of work, 8.5 of travel and 55 free" {
  activities = sample.activities()
  totals = Activity.all.map(kind => activities.count(activity => activity == kind))
  expect totals == [2670, 3600, 510, 3300]
}

test "sleep can't overlap a shift, a bus, the trip, another sleep or an end of the week" {
  from = each(
    at(:monday, 12),
    at(:wednesday, 16, minutes: 31),
    at(:saturday, 11, minutes: 29),
    at(:wednesday, 5, minutes: 59),
    -1,
    week_end - 59,
  )
  expect Plan.checked(original, sample.sleeps + [Span(from, hour)], sample.flight) is none
}

test "sleep may end just as the bus leaves" {
  nap = Span(at(:wednesday, 16, minutes: 30), hour)
  expect Plan.checked(original, sample.sleeps + [nap], sample.flight) is not none
}

test "the trip home starts after the last bus, and ends within the week" {
  expect Plan.checked(original, [], at(:saturday, 6, minutes: 29)) is none
  expect Plan.checked(original, [], at(:saturday, 6, minutes: 30)) is not none
  expect Plan.checked(original, [], at(:sunday, 14, minutes: 30)) is not none
  expect Plan.checked(original, [], at(:sunday, 14, minutes: 31)) is none
}
