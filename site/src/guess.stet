// The reader's guess at the lowest point of the changeover, and how it's judged.
import json { Json }
import ./original_week { at }
import ./swing_time { Span }
import ./words

// The sample plan is awake for all of this.
pub const long_day = Span { from: at(:wednesday, 6), to: at(:thursday, 7, minutes: 30) }

pub data Guess { minute: Int = at(:wednesday, 18), is_revealed: Bool = false }
  where long_day.from <= minute <= long_day.to

pub Guess is Json

pub fn verdict(minute: Int, lowest: Span) -> Text {
  if lowest.from <= minute <= lowest.to { return "is right in it" }
  if minute < lowest.from { return "is {words.duration(lowest.from - minute)} before it" }
  "is {words.duration(minute - lowest.to)} after it"
}

expect verdict(99, Span(100, 60)) == "is 1\u{a0}min before it"
expect verdict(each(100, 160), Span(100, 60)) == "is right in it"
expect verdict(161, Span(100, 60)) == "is 1\u{a0}min after it"
