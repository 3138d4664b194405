import ./original_week { at }
import ./plan_helpers { four_and_four, longest, shortest }

test "every roster has 12-hour shifts, and 24 hours off between days and nights" (roster: Roster) {
  shifts = roster.shifts()
  expect shifts[0].from == at(:monday, 0) + roster.day_start
  expect shifts.all(shift => shift.length() == 12 * hour)
  for i in 1..shifts.size {
    expect shifts[i].from - shifts[i - 1].to == if i == roster.days { 24 * hour } else { 12 * hour }
  }
}

test "the first night starts 12 hours later in the day than a day shift" {
  expect four_and_four.first_night() == Span { from: on_day(5, 17), to: on_day(6, 5) }
  expect shortest.first_night() == Span { from: on_day(2, 16), to: on_day(3, 4) }
}

test "the shortest swing has four rows, and the longest ends on day 16 at 18:00" {
  expect shortest.rows() == 4
  expect longest.end() == on_day(16, 18) and longest.end() == longest_swing
}
