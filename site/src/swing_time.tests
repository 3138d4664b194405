import ./original_week { at }

test "a moment gives back its weekday and time" (weekday: Weekday) {
  hours = each(0, 4, 17, 18, 23)
  expect weekday_of(at(weekday, hours, minutes: 59)) == weekday
  expect time_of_day(at(weekday, hours, minutes: 59)) == hours * 60 + 59
}

test "spans that touch share no minute" {
  expect Span(0, 60).is_apart_from(Span(60, 60))
  expect not Span(0, 61).is_apart_from(Span(60, 60))
  expect Span(0, 60).has(59) and not Span(0, 60).has(60)
}
