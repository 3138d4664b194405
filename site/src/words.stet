// How times and levels are written.
import ./body { point }
import ./roster { Roster }
import ./swing_time { Span, day_number, hour, time_of_day, weekday_of }

pub fn clock_face(minutes_since_midnight: Int) -> Text {
  "{(minutes_since_midnight / hour).zero_pad(2)}:{(minutes_since_midnight % hour).zero_pad(2)}"
}

pub fn time(minute: Int) -> Text { clock_face(time_of_day(minute)) }

// What to call all that the timeline shows.
pub fn period(roster: Roster) -> Str {
  if roster.rows() == 7 { "week" } else { "swing" }
}

// In a swing of over a week the weekdays come round again, so each day has its number too.
pub fn has_day_numbers(roster: Roster) -> Bool { roster.rows() > 7 }

fn with_day_number(roster: Roster, name: Str, minute: Int) -> Text {
  if has_day_numbers(roster) { "{name}, day {day_number(minute)}" } else { name }
}

pub fn day_name(roster: Roster, minute: Int) -> Text {
  with_day_number(roster, weekday_of(minute).full, minute)
}

// This is short, to fit along the edge of a chart.
pub fn day_label(roster: Roster, minute: Int) -> Text {
  weekday = weekday_of(minute).short
  if has_day_numbers(roster) { "{weekday} {day_number(minute)}" } else { weekday }
}

pub fn day_and_time(roster: Roster, minute: Int) -> Text {
  day = with_day_number(roster, weekday_of(minute).short, minute)
  if has_day_numbers(roster) { "{day}, {time(minute)}" } else { "{day} {time(minute)}" }
}

pub fn times(span: Span) -> Text { "{time(span.from)}–{time(span.to)}" }

pub fn day_and_times(roster: Roster, span: Span) -> Text {
  "{day_and_time(roster, span.from)}–{time(span.to)}"
}

// No-break spaces keep a length on one line.
pub fn unbroken(length: Str) -> Text { length.replace(" ", "\u{a0}") }

pub fn duration(minutes: Int) -> Text {
  if minutes % hour == 0 { return unbroken("{minutes / hour} h") }
  if minutes < hour { return unbroken("{minutes} min") }
  unbroken("{minutes / hour} h {minutes % hour} min")
}

pub fn drive(roster: Roster) -> Text {
  if roster.drive_length == hour { return "an hour’s drive" }
  "a drive of {duration(roster.drive_length)}"
}

// A sleep that starts in the small hours belongs to the evening before.
pub fn sleep_name(roster: Roster, sleep: Span) -> Text {
  minute = sleep.from - 5 * hour
  kind = if sleep.length() <= 3 * hour { "nap" } else { "sleep" }
  with_day_number(roster, "{weekday_of(minute).full}’s {kind}", minute)
}

// A level in whole points, which is as exact as an illustration should look.
pub fn points(level: Int) -> Int { (level + point / 2) / point }

// This compares the rounded figures, so that the difference agrees with what's on the page.
pub fn against_sample(level: Int, sample_level: Int) -> Text {
  change = points(level) - points(sample_level)
  if change == 0 { return "as in the sample" }
  "{change.abs()} {if change > 0 { "above" } else { "below" }} the sample"
}

pub fn clock_shift(lag: Int) -> Text {
  if lag == 0 { return "hasn’t moved" }
  "has moved {duration(lag.abs())} {if lag > 0 { "later" } else { "earlier" }}"
}

expect clock_shift(-70) == "has moved {unbroken("1 h 10 min")} earlier"
expect against_sample(204_000, 196_000) == "as in the sample"
expect against_sample(206_000, 204_000) == "1 above the sample"
expect against_sample(100_000, 200_000) == "10 below the sample"

expect day_and_times(roster.original, Span(swing_time.on_day(1, 23, minutes: 5), hour))
  == "Mon 23:05–00:05"

expect [45, 120, 1505].map(duration) == ["45 min", "2 h", "25 h 5 min"].map(unbroken)
expect points(194_999) == 19 and points(195_000) == 20
