// Everything that the page works out from a plan.
import ./body { Body, Level, follow, is_time_since_sleep }
import ./dip { is_waking_stretch, lowest_stretch, stretch_length, stretch_total }
import ./plan { Activity, Plan }
import ./swing_time { Span, day, hour }

// There's an activity for each minute. The body and its alertness are also given as the swing ends.
pub type Outlook {
  pub readonly plan: Plan,
  pub readonly activities: List<Activity>,
  pub readonly bodies: List<Body>,
  pub readonly alertness: List<Level>,
}
  claim @activities.size == @plan.roster.end() and @bodies.size == @activities.size + 1
  claim @alertness.size == @activities.size + 1
  claim every minute in 0..@activities.size { @activities[minute] == @plan.activity_at(minute) }
  claim every shift in @plan.roster.shifts() { is_waking_stretch(@activities, shift.from) }
  claim every minute in 0..=@activities.size {
    is_time_since_sleep(@bodies[minute].minutes_awake, @activities, minute)
  }

// A stretch of time, the curve's average over it, and the body as it ends.
pub data Reading { span: Span, level: Int, body: Body }

// The drive home, and the minutes awake and asleep as it ends. It has no level, since the rhythm
// can lift the curve for someone who has only stayed up longer.
pub data Drive { span: Span, minutes_awake: Int, sleep_in_24_hours: Int, sleep_in_48_hours: Int }

pub fn Outlook.new(plan: Plan) -> Outlook {
  claim result.plan == plan
  claim result.bodies == follow(result.activities)
  claim every minute in 0..=plan.roster.end() {
    result.alertness[minute] == result.bodies[minute].alertness(minute)
  }

  claim never panics

  activities = plan.activities()
  bodies = follow(activities)
  alertness = List.filled_by(bodies.size, minute => bodies[minute].alertness(minute))
  Outlook { plan, activities, bodies, alertness }
}

// Whether the figures in `reading` are the ones for its own span.
pub spec fn Outlook.agrees_with(self, reading: Reading) -> Bool {
  (from, to) = (reading.span.from, reading.span.to)
  0 <= from < to <= @plan.roster.end()
    and reading.level == @alertness[from..to].sum() / (to - from)
    and reading.body == @bodies[to]
    and is_time_since_sleep(reading.body.minutes_awake, @activities, to)
}

// Whether there's an unbroken hour awake between these two minutes.
pub spec fn Outlook.has_waking_hour(self, from: Int, to: Int) -> Bool {
  any start in from..=to - 60 { is_waking_stretch(@activities, start) }
}

// Whether `reading` is for an unbroken hour awake between these two minutes, and every other such
// hour is either higher, or as low but later.
pub spec fn Outlook.is_lowest_hour(self, reading: Reading, from: Int, to: Int) -> Bool {
  start = reading.span.from
  from <= start
    and reading.span.to == start + 60 <= to
    and is_waking_stretch(@activities, start)
    and @agrees_with(reading)
    and every other in from..=to - 60 {
      if is_waking_stretch(@activities, other) {
        (stretch_total(@alertness, start), start) <= (stretch_total(@alertness, other), other)
      }
    }
}

pub fn Outlook.reading(self, span: Span) -> Reading {
  require 0 <= span.from < span.to <= @plan.roster.end()
  claim result.span == span and @agrees_with(result)
  claim never panics

  level = @alertness[span.from..span.to].sum() / span.length()
  Reading { span, level, body: @bodies[span.to] }
}

pub fn Outlook.lowest_in(self, within: Span) -> Reading? {
  require 0 <= within.from <= within.to <= @plan.roster.end()
  claim (result is not none) == @has_waking_hour(within.from, within.to)
  claim if result is some(lowest) { @is_lowest_hour(lowest, within.from, within.to) }
  claim never panics

  // No plan gets an all-clear: the swing always has a lowest stretch.
  claim if within == @plan.roster.timeline() { result is not none }

  start = try lowest_stretch(@alertness, @activities, within)
  @reading(Span(start, stretch_length))
}

// The lowest waking stretch of the swing.
pub fn Outlook.lowest(self) -> Reading {
  claim @is_lowest_hour(result, 0, @plan.roster.end())
  claim never panics

  @lowest_in(@plan.roster.timeline()) else panic("a shift was spent asleep")
}

// The lowest waking stretch in the 24 hours from a shift's start. It may come after the shift ends.
pub fn Outlook.lowest_from(self, shift: Span) -> Reading {
  require @plan.roster.shifts().has(shift)
  claim @is_lowest_hour(result, shift.from, shift.from + 24 * 60)
  claim never panics

  @lowest_in(Span(shift.from, day)) else panic("a shift was spent asleep")
}

// How many of the minutes in the `hours` before `end` are in one of these sleeps.
spec fn minutes_slept(sleeps: [Span], end: Int, hours: Int) -> Int {
  range_list(end - hours * 60, end)
    .count(minute => sleeps.any(sleep => sleep.from <= minute < sleep.to))
}

fn Outlook.sleep_before(self, end: Int, hours: Int) -> Int {
  require 0 <= hours * hour <= end <= @plan.roster.end()
  claim result == minutes_slept(@plan.sleeps, end, hours)

  @activities[end - hours * hour..end].count(activity => activity == :sleep)
}

// All of the trip home that comes after the flight.
pub fn Outlook.drive_home(self) -> Drive {
  spec home = @plan.trip().to
  claim result.span.from == home - @plan.roster.drive_length and result.span.to == home
  claim is_time_since_sleep(result.minutes_awake, @activities, home)
  claim result.sleep_in_24_hours == minutes_slept(@plan.sleeps, home, 24)
  claim result.sleep_in_48_hours == minutes_slept(@plan.sleeps, home, 48)

  // The hours awake take in the whole trip, since nobody sleeps on the plane.
  claim result.minutes_awake >= @plan.roster.trip_length()
  claim never panics

  span = @plan.drive()
  Drive {
    span,
    minutes_awake: @bodies[span.to].minutes_awake,
    sleep_in_24_hours: @sleep_before(span.to, 24),
    sleep_in_48_hours: @sleep_before(span.to, 48),
  }
}

// With each minute awake, the hours that are counted lose their first minute and gain no sleep.
proof fn waking_adds_no_sleep(sleeps: [Span], from: Int, to: Int, hours: Int) {
  require from <= to and hours > 0
  require every sleep in sleeps { sleep.to <= from or to <= sleep.from }
  claim minutes_slept(sleeps, to, hours) <= minutes_slept(sleeps, from, hours)
  decreases to - from

  if from < to { waking_adds_no_sleep(sleeps, from, to - 1, hours) }
}

// Staying up for a later flight never makes any of the drive's figures look better.
pub proof fn putting_off_the_flight_gains_nothing(sooner: Outlook, later: Outlook) {
  require sooner.plan.roster == later.plan.roster
  require sooner.plan.flight <= later.plan.flight
  require sooner.plan.sleeps == later.plan.sleeps
  require every sleep in later.plan.sleeps {
    sleep.to <= sooner.plan.flight or later.plan.flight <= sleep.from
  }

  claim later.drive_home().minutes_awake
    == sooner.drive_home().minutes_awake + (later.plan.flight - sooner.plan.flight)
  claim later.drive_home().sleep_in_24_hours <= sooner.drive_home().sleep_in_24_hours
  claim later.drive_home().sleep_in_48_hours <= sooner.drive_home().sleep_in_48_hours

  waking_adds_no_sleep(later.plan.sleeps, sooner.plan.trip().to, later.plan.trip().to, 24)
  waking_adds_no_sleep(later.plan.sleeps, sooner.plan.trip().to, later.plan.trip().to, 48)
}
