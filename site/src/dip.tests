// Each part is a number of minutes, their level and their activity.
fn lowest_of(parts: [(Int, Level, Activity)]) -> Int? {
  levels = parts.flat_map(part => List.filled(part.0, part.1))
  activities = parts.flat_map(part => List.filled(part.0, part.2))
  lowest_stretch(levels, activities, Span(0, levels.size))
}

test "a lower curve during sleep is passed over" {
  expect lowest_of([(90, 50, :work), (90, 1, :sleep), (60, 40, :travel)]) == 180
}

test "a short dip loses to an hour that's lower on average" {
  expect lowest_of([(5, 0, :work), (100, 50, :work), (60, 40, :free)]) == 105
}

test "a tie goes to the earlier hour" { expect lowest_of([(10, 9, :free), (200, 5, :free)]) == 10 }

test "there's no stretch without a whole hour awake" {
  expect lowest_of([]) is none
  expect lowest_of([(59, 5, :free), (1, 5, :sleep), (59, 5, :free)]) is none
}
