// The swing cut into rows that run from 18:00 to 18:00, so that each holds one whole night.
import ./outlook { Outlook, Reading }
import ./plan { Activity }
import ./swing_time { Span, day }

// How many minutes go to each activity.
pub data Tally { sleep: Int = 0, work: Int = 0, travel: Int = 0, free: Int = 0 }

// `lowest` is none if there's no unbroken hour awake. `clock_low` is when the rhythm is lowest.
pub data Row { span: Span, tally: Tally, lowest: Reading?, clock_low: Int }

fn tally_of(activities: [Activity]) -> Tally {
  claim result.sleep + result.work + result.travel + result.free == activities.size
  claim result.sleep == activities.count(activity => activity == :sleep)
  claim result.work == activities.count(activity => activity == :work)
  claim result.travel == activities.count(activity => activity == :travel)
  claim result.free == activities.count(activity => activity == :free)

  var tally = Tally {}
  for activity in activities {
    match activity {
      :sleep => tally.sleep += 1
      :work => tally.work += 1
      :travel => tally.travel += 1
      :free => tally.free += 1
    }
  }

  tally
}

spec fn is_clock_low(low: Int, outlook: Outlook, span: Span) -> Bool {
  span.from <= low < span.to and every minute in span.from..span.to {
    outlook.bodies[low].rhythm(low) <= outlook.bodies[minute].rhythm(minute)
  }
}

fn clock_low_in(outlook: Outlook, span: Span) -> Int {
  require 0 <= span.from < span.to <= outlook.plan.roster.end()
  claim is_clock_low(result, outlook, span)

  minutes = List.filled_by(span.length(), offset => span.from + offset)
  prove every minute in span.from..span.to { minutes[minute - span.from] == minute }
  minutes.min_by(minute => outlook.bodies[minute].rhythm(minute)) else panic("an empty row")
}

// Whether each of a row's figures comes from that row's own minutes.
spec fn is_true_to_its_span(row: Row, outlook: Outlook) -> Bool {
  (from, to) = (row.span.from, row.span.to)
  activities = outlook.activities[from..to]
  has_own_totals = row.tally.sleep == activities.count(activity => activity == :sleep)
    and row.tally.work == activities.count(activity => activity == :work)
    and row.tally.travel == activities.count(activity => activity == :travel)
    and row.tally.free == activities.count(activity => activity == :free)
  has_own_lowest_hour = match row.lowest {
    some(lowest) => outlook.is_lowest_hour(lowest, from, to)
    none => not outlook.has_waking_hour(from, to)
  }

  has_own_totals and has_own_lowest_hour and is_clock_low(row.clock_low, outlook, row.span)
}

fn row_of(outlook: Outlook, span: Span) -> Row {
  Row {
    span,
    tally: tally_of(outlook.activities[span.from..span.to]),
    lowest: outlook.lowest_in(span),
    clock_low: clock_low_in(outlook, span),
  }
}

pub fn rows_of(outlook: Outlook) -> List<Row> {
  claim result.size == outlook.plan.roster.days + outlook.plan.roster.nights + 2
  claim every index in 0..result.size {
    row = result[index]
    row.span.from == index * 24 * 60
      and row.span.to == (index + 1) * 24 * 60
      and is_true_to_its_span(row, outlook)
  }

  claim every row in result {
    row.tally.sleep + row.tally.work + row.tally.travel + row.tally.free == 24 * 60
  }

  claim never panics

  List.filled_by(outlook.plan.roster.rows(), index => row_of(outlook, Span(index * day, day)))
}
