import ./original_week { at }
import ./plan_helpers { four_and_four, longest, shortest }
import ./swing_time { day_number }
import ./words

fn dated(span: Span) -> Text { "{day_number(span.from)} {words.times(span)}" }

test "the original roster's sample is the one in the essay" {
  expect sample.sleeps.map(dated) == [
    "0 21:30–04:30",
    "1 21:30–04:30",
    "2 21:30–06:00",
    "4 07:30–13:00",
    "5 07:30–13:00",
    "6 20:00–07:00",
  ]
  expect sample.flight == at(:saturday, 8)
}

test "four days and four nights, with an early start and a long bus" {
  plan = sample_for(four_and_four)
  expect plan.sleeps.map(dated) == [
    "0 20:15–03:15",
    "1 20:15–03:15",
    "2 20:15–03:15",
    "3 20:15–03:15",
    "4 21:30–06:00",
    "6 06:45–12:15",
    "7 06:45–12:15",
    "8 06:45–12:15",
    "9 20:00–07:00",
  ]
  expect dated(plan.trip()) == "9 07:15–12:45" and dated(plan.drive()) == "9 09:45–12:45"
}

test "one day and one night have no sleep by day" {
  plan = sample_for(shortest)
  expect plan.sleeps.map(dated) == ["0 19:00–02:00", "1 21:30–06:00", "3 20:00–07:00"]
}

test "the longest swing's drive is on day 15" {
  expect dated(sample_for(longest).drive()) == "15 10:30–11:30"
}

test "every roster has a sample, with one more sleep than shifts" (roster: Roster) {
  shifts = roster.shifts()
  plan = sample_for(roster)
  expect plan.sleeps.size == shifts.size + 1 and is_sample(plan)
  expect plan.activities().count(activity => activity == :travel)
    == 2 * shifts.size * roster.bus_length + 150 + roster.drive_length
}
