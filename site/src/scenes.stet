// The parts of the swing that the timeline scrolls to.
import ./ideas { Idea, later_trip }
import ./roster { Roster }
import ./swing_time { Span, hour }

// This reaches back to the late bedtime of "Stay up, then sleep in", even if nights start at 20:00.
const lead_up_to_first_night = 19 * hour

// The night's dip may come after the shift, on the bus or at breakfast.
const margin_after_first_night = 2 * hour

// From the first night's end, this takes in two of the longer sleeps and the night between them,
// even with the longest bus.
const two_day_sleeps_length = 34 * hour

// This keeps the trip clear of the timeline's edge.
const margin_after_trip = 2 * hour + 30

// The changeover and the night that follows it. The timeline opens on this.
pub fn first_night(roster: Roster) -> Span {
  shift = roster.first_night()
  Span { from: shift.from - lead_up_to_first_night, to: shift.to + margin_after_first_night }
}

// Where to see an idea's change and its effect.
pub fn for_idea(idea: Idea, roster: Roster) -> Span {
  match idea {
    :nap | :sleep_in => first_night(roster)
    :longer_days => Span(roster.first_night().to, two_day_sleeps_length)
    :later_flight => Span {
      from: roster.last_night().from,
      to: later_trip(roster).to + margin_after_trip,
    }
  }
}
