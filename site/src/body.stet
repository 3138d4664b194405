// A simplified two-process model of alertness. It uses whole numbers, so that its rules can be
// proved exactly.
import ./plan { Activity }
import ./roster { longest_swing }
import ./swing_time { day, hour, time_of_day }

// Each curve runs from 0 to 100 points, and is kept in ten-thousandths of a point.
pub const point = 10_000
pub const full = 100 * point
pub type Level = Int where 0 <= it <= full

// The time constants of 18.2 and 4.2 hours are from Daan, Beersma and Borbély (1984).
const minutes_to_build = 1092
const minutes_to_drain = 252

// The clock's numbers are chosen for the illustration.
const usual_low = 4 * hour
const ms_per_minute = 60_000
const strongest_pull_ms = 8000
const pull_ms_per_minute_off = 100

// The pulls either side of this time cancel over a day worker's sleep, from 21:30 to 04:30.
const turning_point = 1 * hour + 20

// `clock_lag_ms` is how far the body clock has fallen behind the clock on the wall.
pub data Body { pressure: Level, clock_lag_ms: Int = 0, minutes_awake: Int = 0 }

// The swing begins at 18:00, twelve hours after a good night's sleep.
pub const on_arrival = Body { pressure: 53 * point, minutes_awake: 12 * hour }

// Pressure closes a fixed share of its gap each minute: to the top while awake, and to zero asleep.
// It isn't told the time, so midnight can mean nothing to it.
fn next_pressure(pressure: Level, is_asleep: Bool) -> Level {
  if is_asleep {
    pressure - pressure.ceil_div(minutes_to_drain)
  } else {
    pressure + (full - pressure).ceil_div(minutes_to_build)
  }
}

// The time of day at which the rhythm bottoms out, in minutes since midnight.
pub fn Body.clock_low(self) -> Int { (usual_low + @clock_lag()).floor_mod(day) }

pub fn Body.clock_lag(self) -> Int { @clock_lag_ms / ms_per_minute }

// How long after `body_time` this minute feels, from 12 hours before it to 12 hours after.
fn Body.minutes_past(self, body_time: Int, minute: Int) -> Int {
  (time_of_day(minute - @clock_lag()) - body_time + day / 2).floor_mod(day) - day / 2
}

// By the body's own time, the pull is to later between 01:20 and 13:20, and to earlier outside
// that.
spec fn is_pulled_the_right_way(body: Body, minute: Int, pull: Int) -> Bool {
  feels_like = (time_of_day(minute) - body.clock_lag_ms / 60_000).floor_mod(24 * 60)
  (pull > 0) == (1 * 60 + 20 < feels_like < 13 * 60 + 20)
    and (pull < 0) == (feels_like < 1 * 60 + 20 or feels_like > 13 * 60 + 20)
}

// Sleeping later than the body expects pulls its clock later, and sleeping earlier pulls it
// earlier. The pull fades out at the middle of its night and of its day, where it changes
// direction.
fn Body.pull_ms(self, minute: Int) -> Int {
  claim is_pulled_the_right_way(self, minute, result)

  offset = @minutes_past(turning_point, minute)
  minutes_off = min(offset.abs(), day / 2 - offset.abs())
  strength = min(minutes_off * pull_ms_per_minute_off, strongest_pull_ms)
  if offset < 0 { -strength } else { strength }
}

// The wave is a cubic, which stays within about a point of a cosine.
pub fn Body.rhythm(self, minute: Int) -> Level {
  claim (result == 0) == (time_of_day(minute) == @clock_low())

  half_day = day / 2
  distance = @minutes_past(usual_low, minute).abs()
  full * distance * distance * (3 * half_day - 2 * distance) / (half_day * half_day * half_day)
}

// Three parts of this are freedom from sleep pressure, and one part is the rhythm.
pub fn Body.alertness(self, minute: Int) -> Level {
  // This is the formula that the page gives, rounded down.
  claim 0 <= 75 * (full - @pressure) + 25 * @rhythm(minute) - 100 * result < 100

  (3 * (full - @pressure) + @rhythm(minute)) / 4
}

fn Body.after(self, minute: Int, is_asleep: Bool) -> Body {
  Body {
    pressure: next_pressure(@pressure, is_asleep),
    clock_lag_ms: if is_asleep { @clock_lag_ms + @pull_ms(minute) } else { @clock_lag_ms },
    minutes_awake: if is_asleep { 0 } else { @minutes_awake + 1 },
  }
}

// Whether `minute` starts `count` minutes after the last sleep ended. Before the swing's first
// sleep, that's the one that ended twelve hours before the swing began.
pub spec fn is_time_since_sleep(count: Int, activities: [Activity], minute: Int) -> Bool {
  woke = minute - count
  (woke == -12 * 60 or (0 < woke <= minute and activities[woke - 1] == :sleep))
    and every since in max(woke, 0)..minute { activities[since] != :sleep }
}

// The body at the start of each minute from the swing's first, and then at the end of the last.
pub fn follow(activities: [Activity]) -> List<Body> {
  require activities.size <= longest_swing
  claim result.size == activities.size + 1 and result[0] == on_arrival

  // Each minute's pressure comes from the one before by the same rule, whatever the time.
  claim every i in 0..activities.size {
    result[i + 1].pressure == next_pressure(result[i].pressure, activities[i] == :sleep)
  }

  // Nothing but sleep lowers the pressure, and nothing moves it by over 0.4 points in a minute.
  claim every i in 0..activities.size {
    change = result[i + 1].pressure - result[i].pressure
    if activities[i] == :sleep {
      -4000 <= change < 0 or result[i + 1].pressure == 0 == change
    } else {
      0 < change <= 4000 or (change == 0 and result[i].pressure == full)
    }
  }

  // The clock moves only in sleep, and by at most eight seconds a minute.
  claim every i in 0..activities.size {
    shift = result[i + 1].clock_lag_ms - result[i].clock_lag_ms
    if activities[i] == :sleep { -8000 <= shift <= 8000 } else { shift == 0 }
  }

  claim every i in 0..activities.size {
    shift = result[i + 1].clock_lag_ms - result[i].clock_lag_ms
    if activities[i] == :sleep { is_pulled_the_right_way(result[i], i, shift) }
  }

  claim every i in 0..=activities.size {
    is_time_since_sleep(result[i].minutes_awake, activities, i)
  }

  claim every body in result { body.clock_lag_ms.abs() <= 8000 * longest_swing }
  claim never panics

  var bodies: List<Body> = [on_arrival]
  for minute, activity in activities {
    invariant every body in bodies { body.clock_lag_ms.abs() <= strongest_pull_ms * minute }

    bodies.push(bodies[minute].after(minute, activity == :sleep))
  }

  bodies
}
