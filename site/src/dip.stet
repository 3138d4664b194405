// Finds the lowest waking stretch of a curve: the unbroken hour awake with the lowest average.
import ./body { Level }
import ./plan { Activity }
import ./swing_time { Span, hour }

pub const stretch_length = hour

pub spec fn is_waking_stretch(activities: [Activity], start: Int) -> Bool {
  every minute in start..start + stretch_length { activities[minute] != :sleep }
}

pub spec fn stretch_total(levels: [Level], start: Int) -> Int {
  levels[start..start + stretch_length].sum()
}

// When the lowest waking stretch inside `within` starts. Of several as low, it's the earliest.
pub fn lowest_stretch(levels: [Level], activities: [Activity], within: Span) -> Int? {
  require 0 <= within.from <= within.to <= levels.size and within.to <= activities.size
  spec last_start = within.to - stretch_length
  claim if result is some(start) {
    within.from <= start <= last_start and is_waking_stretch(activities, start)
  }

  claim every other in within.from..=last_start {
    if is_waking_stretch(activities, other) {
      result is some(start)
        and (stretch_total(levels, start), start) <= (stretch_total(levels, other), other)
    }
  }

  // The window is the last hour, or as much of it as has been spent awake.
  var window_start = within.from, total = 0
  var lowest: Int? = none, lowest_total = 0
  for minute in within.from..within.to {
    invariant within.from <= window_start <= minute < window_start + stretch_length
    invariant every awake in window_start..minute { activities[awake] != :sleep }
    invariant total == levels[window_start..minute].sum()
    invariant if lowest is some(start) {
      within.from <= start <= minute - stretch_length
        and is_waking_stretch(activities, start)
        and lowest_total == stretch_total(levels, start)
    }

    invariant every other in within.from..window_start {
      if other <= last_start and is_waking_stretch(activities, other) {
        lowest is some(start) and (lowest_total, start) <= (stretch_total(levels, other), other)
      }
    }

    if activities[minute] == :sleep {
      window_start = minute + 1
      total = 0
      continue
    }

    total += levels[minute]
    if minute + 1 - window_start < stretch_length { continue }
    if lowest is none or total < lowest_total {
      lowest = window_start
      lowest_total = total
    }

    total -= levels[window_start]
    window_start += 1
  }

  lowest
}
