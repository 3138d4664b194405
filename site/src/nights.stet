// The week cut into seven days that run from 18:00 to 18:00, so that each holds one whole night.
import ./outlook { Outlook, Reading }
import ./plan { Activity }
import ./week { Span, day, nights_in_week }

// How many minutes go to each activity.
pub data Tally { sleep: Int = 0, work: Int = 0, travel: Int = 0, free: Int = 0 }

// `lowest` is none if there's no unbroken hour awake. `clock_low` is when the rhythm is lowest.
pub data Night { span: Span, tally: Tally, lowest: Reading?, clock_low: Int }

fn tally_of(activities: [Activity]) -> Tally {
  claim result.sleep + result.work + result.travel + result.free == activities.size
  claim result.sleep == activities.count(activity => activity == :sleep)
  claim result.work == activities.count(activity => activity == :work)
  claim result.travel == activities.count(activity => activity == :travel)

  var tally = Tally {}
  for activity in activities {
    match activity {
      :sleep => tally.sleep += 1
      :work => tally.work += 1
      :travel => tally.travel += 1
      :free => tally.free += 1
    }
  }

  tally
}

fn clock_low_in(outlook: Outlook, span: Span) -> Int {
  minutes = List.filled_by(span.length(), offset => span.from + offset)
  minutes.min_by(minute => outlook.bodies[minute].rhythm(minute)) else panic("an empty night")
}

fn night_of(outlook: Outlook, span: Span) -> Night {
  Night {
    span,
    tally: tally_of(outlook.activities[span.from..span.to]),
    lowest: outlook.lowest_in(span),
    clock_low: clock_low_in(outlook, span),
  }
}

pub fn nights_of(outlook: Outlook) -> List<Night> {
  claim result.size == 7
  claim every night in result {
    night.tally.sleep + night.tally.work + night.tally.travel + night.tally.free == 24 * 60
  }

  List.filled_by(nights_in_week, index => night_of(outlook, Span(index * day, day)))
}
