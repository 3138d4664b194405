test "the week runs from Sunday evening to Sunday evening" {
  expect at(:sunday, 18) == 0
  expect at(:monday, 0) == 360
  expect at(:sunday, 17, minutes: 59) == 10_079
}
