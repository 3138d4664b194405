// Time on a roster. A moment is a count of minutes since the timeline began, at 18:00 on a
// Sunday. Starting in the evening keeps each night in one piece.
import json { Json }

pub const hour = 60
pub const day = 24 * hour

const starting_time = 18 * hour

pub table Weekday | short: Str | full: Str {
  sunday          | "Sun"      | "Sunday"
  monday          | "Mon"      | "Monday"
  tuesday         | "Tue"      | "Tuesday"
  wednesday       | "Wed"      | "Wednesday"
  thursday        | "Thu"      | "Thursday"
  friday          | "Fri"      | "Friday"
  saturday        | "Sat"      | "Saturday"
}

// The first Monday is day 1, so the timeline begins on day 0.
pub fn on_day(number: Int, hours: Int, minutes: Int = 0) -> Int {
  number * day + hours * hour + minutes - starting_time
}

pub fn day_number(minute: Int) -> Int { (minute + starting_time).floor_div(day) }

// Minutes since midnight.
pub fn time_of_day(minute: Int) -> Int { (minute + starting_time).floor_mod(day) }

pub fn weekday_of(minute: Int) -> Weekday { Weekday.all[day_number(minute).floor_mod(7)] }

// The minutes from `from` up to `to`, which is left out. So spans that touch share no minute.
pub data Span { from: Int, to: Int }
pub Span is Json

pub fn Span.new(from: Int, length: Int) -> Span { Span { from, to: from + length } }

pub fn Span.length(self) -> Int { @to - @from }

pub fn Span.middle(self) -> Int { @from + @length() / 2 }

pub fn Span.has(self, minute: Int) -> Bool { @from <= minute < @to }

pub fn Span.covers(self, other: Span) -> Bool { @from <= other.from and other.to <= @to }

pub fn Span.is_apart_from(self, other: Span) -> Bool {
  claim if @from < @to and other.from < other.to {
    result == every minute in @from..@to { not (other.from <= minute < other.to) }
  }

  @to <= other.from or other.to <= @from
}
