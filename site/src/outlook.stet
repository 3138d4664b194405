// Everything that the page works out from a plan.
import ./body { Body, Level, follow }
import ./dip { is_waking_stretch, lowest_stretch, stretch_length, stretch_total }
import ./plan { Activity, Plan }
import ./roster { first_night }
import ./week { Span, day, week_end, whole_week }

// There's an activity for each minute. The body and its alertness are also given as the week ends.
pub type Outlook {
  pub readonly activities: List<Activity>,
  pub readonly bodies: List<Body>,
  pub readonly alertness: List<Level>,
}
  claim @activities.size == week_end and @bodies.size == week_end + 1
  claim @alertness.size == week_end + 1
  claim is_waking_stretch(@activities, first_night.from)

// A stretch of time, the curve's average over it, and the body as it ends.
pub data Reading { span: Span, level: Int, body: Body }

pub fn Outlook.new(plan: Plan) -> Outlook {
  claim every minute in 0..week_end { result.activities[minute] == plan.activity_at(minute) }
  claim result.bodies == follow(result.activities)
  claim every minute in 0..=week_end {
    result.alertness[minute] == result.bodies[minute].alertness(minute)
  }

  activities = plan.activities()
  bodies = follow(activities)
  alertness = List.filled_by(bodies.size, minute => bodies[minute].alertness(minute))
  Outlook { activities, bodies, alertness }
}

pub fn Outlook.reading(self, span: Span) -> Reading {
  level = @alertness[span.from..span.to].sum() / span.length()
  Reading { span, level, body: @bodies[span.to] }
}

pub fn Outlook.lowest_in(self, within: Span) -> Reading? {
  // No plan gets an all-clear: the week always has a lowest stretch.
  claim if within == whole_week { result is not none }

  start = try lowest_stretch(@alertness, @activities, within)
  @reading(Span(start, stretch_length))
}

// The lowest waking stretch of the week.
pub fn Outlook.lowest(self) -> Reading {
  claim result.span.length() == 60 and is_waking_stretch(@activities, result.span.from)
  claim result.level == stretch_total(@alertness, result.span.from) / 60
  claim every other in 0..=week_end - stretch_length {
    if is_waking_stretch(@activities, other) {
      stretch_total(@alertness, result.span.from) <= stretch_total(@alertness, other)
    }
  }

  @lowest_in(whole_week) else panic("a shift was spent asleep")
}

// The lowest waking stretch in the 24 hours from a shift's start. It may come after the shift ends.
pub fn Outlook.lowest_from(self, shift: Span) -> Reading {
  @lowest_in(Span(shift.from, day)) else panic("a shift was spent asleep")
}
