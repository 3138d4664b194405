import ./original_week { at, week_end }
import ./plan_helpers { plan_with, sample_with, sleepless }
import ./roster { original }
import ./samples { sample }

test "the sample week is lowest late in the first night, after the clock's own low" {
  lowest = Outlook(sample).lowest()
  expect at(:thursday, 4, minutes: 30) < lowest.span.from < original.first_night().to
  expect lowest.body.minutes_awake == lowest.span.to - at(:wednesday, 6)
}

test "an afternoon nap makes the first night's dip shallower" {
  nap = Span(at(:wednesday, 14), 90)
  napping = sample_with(nap)
  before =
    Outlook(sample).lowest_in(original.first_night()) else panic("a shift has no waking hour")
  after =
    Outlook(napping).lowest_in(original.first_night()) else panic("a shift has no waking hour")
  expect after.level > before.level + 3 * body.point
}

test "a week with no sleep at all still has a lowest hour" {
  expect Outlook(sleepless(sample.flight)).lowest().level < body.point
}

// The sample's week with a made-up curve, which is flat but for a trough in each of these spans.
fn with_troughs(troughs: [(Span, Level)]) -> Outlook {
  var outlook = Outlook(sample)
  for minute in 0..=week_end {
    trough = troughs.first_where(((span, _)) => span.has(minute))
    outlook.alertness[minute] = trough.map(((_, level)) => level) else body.full
  }

  outlook
}

test "of two hours that are as low, the week's lowest is the earlier" {
  (earlier, later) = (Span(at(:monday, 9), 60), Span(at(:friday, 20), 60))
  expect with_troughs([(later, 5), (earlier, 5)]).lowest().span == earlier
}

test "a night's dip is sought in just the 24 hours from the start of its shift" {
  inside = Span(each(at(:wednesday, 18), at(:thursday, 17)), 60)
  (before, after) = (Span(at(:wednesday, 16), 119), Span(at(:thursday, 18, minutes: 1), 119))
  dip = with_troughs([(before, 0), (inside, 5), (after, 0)]).lowest_from(original.first_night())
  expect dip.span == inside and dip.level == 5
}

test "the hours awake run from the shortest nap, or with no sleep from before the week began" {
  nap = Span(sample.flight - 15, 15)
  napping = plan_with([nap])
  expect Outlook(napping).drive_home().minutes_awake == 210

  // This is from Sunday 06:00 to Saturday 11:30.
  expect Outlook(sleepless(sample.flight)).drive_home().minutes_awake == 149 * 60 + 30
}
