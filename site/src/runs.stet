// Groups minutes into the blocks that a timeline draws.
import ./plan { Activity }
import ./swing_time { Span }

pub data Run { span: Span, activity: Activity }

pub fn runs_in(activities: [Activity], within: Span) -> List<Run> {
  require 0 <= within.from <= within.to <= activities.size

  // The runs lie end to end from the first minute to the last, so each minute is in exactly one.
  claim (result.first()?.span.from else within.to) == within.from
  claim (result.last()?.span.to else within.from) == within.to
  claim every i in 1..result.size {
    result[i - 1].span.to == result[i].span.from and result[i - 1].activity != result[i].activity
  }

  claim every run in result {
    within.from <= run.span.from < run.span.to <= within.to
      and every minute in run.span.from..run.span.to { activities[minute] == run.activity }
  }

  var runs = List<Run>(), from = within.from
  for minute in within.from..within.to {
    to = minute + 1
    if to == within.to or activities[to] != activities[minute] {
      runs.push(Run { span: Span { from, to }, activity: activities[minute] })
      from = to
    }
  }

  runs
}

test "the runs hold each minute once, in order" (activities: List<Activity>) {
  var unrolled = List<Activity>()
  for run in runs_in(activities, Span(0, activities.size)) {
    expect run.span.from == unrolled.size and unrolled.last() != run.activity
    unrolled.grow_by(run.span.length(), run.activity)
  }

  expect unrolled == activities
}
