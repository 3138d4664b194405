import ./plan { sample }
import ./roster { first_night }
import ./week { at }

test "the sample week is lowest late in the first night, after the clock's own low" {
  lowest = Outlook(sample).lowest()
  expect at(:thursday, 4, minutes: 30) < lowest.span.from < first_night.to
  expect lowest.body.minutes_awake == lowest.span.to - at(:wednesday, 6)
}

test "an afternoon nap makes the first night's dip shallower" {
  nap = Span(at(:wednesday, 14), 90)
  napping = Plan.checked(sample.sleeps + [nap], sample.flight) else panic("it fits")
  before = Outlook(sample).lowest_in(first_night) else panic("it's a shift")
  after = Outlook(napping).lowest_in(first_night) else panic("it's a shift")
  expect after.level > before.level + 3 * body.point
}

test "a week with no sleep at all still has a lowest hour" {
  sleepless = Plan.checked([], sample.flight) else panic("it fits")
  expect Outlook(sleepless).lowest().level < body.point
}
