// Groups minutes into the blocks that a timeline draws.
import ./plan { Activity }
import ./week { Span }

pub data Run { span: Span, activity: Activity }

pub fn runs_in(activities: [Activity], within: Span) -> List<Run> {
  var runs = List<Run>(), from = within.from
  for minute in within.from..within.to {
    to = minute + 1
    if to == within.to or activities[to] != activities[minute] {
      runs.push(Run { span: Span { from, to }, activity: activities[minute] })
      from = to
    }
  }

  runs
}

test "the runs hold each minute once, in order" (activities: List<Activity>) {
  var unrolled = List<Activity>()
  for run in runs_in(activities, Span(0, activities.size)) {
    expect run.span.from == unrolled.size and unrolled.last() != run.activity
    unrolled.grow_by(run.span.length(), run.activity)
  }

  expect unrolled == activities
}
