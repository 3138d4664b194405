// Moments by their weekday. That only names one moment on the original roster, which lasts a week,
// so this is for the essay and the tests. On any other, use swing_time.on_day.
import ./swing_time { Weekday, day, on_day }

pub const week_end = 7 * day

// The week has a Sunday at each end: its evening comes first, and the rest of it last.
pub fn at(weekday: Weekday, hours: Int, minutes: Int = 0) -> Int {
  on_day(Int(weekday), hours, minutes: minutes).floor_mod(week_end)
}
