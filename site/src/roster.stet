// The part of the swing that the mine decides: day shifts, 24 hours off, and then night shifts.
import json { Json }
import ./swing_time { Span, day, hour, on_day }

pub const shift_length = 12 * hour

// This covers the wait at the airstrip as well as the time in the air.
pub const flight_length = 150

pub type ShiftCount = Int where 1 <= it <= 7
pub type StartTime = Int where 4 * hour <= it <= 8 * hour and it % 15 == 0
pub type BusLength = Int where 15 <= it <= hour and it % 15 == 0
pub type DriveLength = Int where 15 <= it <= 5 * hour and it % 15 == 0

// `day_start` is in minutes since midnight.
pub data Roster {
  days: ShiftCount,
  nights: ShiftCount,
  day_start: StartTime,
  bus_length: BusLength,
  drive_length: DriveLength,
}

pub Roster is Json

// The roster that the essay describes.
pub const original = Roster {
  days: 2,
  nights: 3,
  day_start: 6 * hour,
  bus_length: 30,
  drive_length: hour,
}

// No roster's timeline ends later than this.
pub const longest_swing = 16 * day

// Each row runs from 18:00 to 18:00.
pub fn Roster.rows(self) -> Int { @days + @nights + 2 }

pub fn Roster.end(self) -> Int {
  claim result <= longest_swing

  @rows() * day
}

pub fn Roster.timeline(self) -> Span { Span(0, @end()) }

// The day shifts come first. The changeover puts off each night shift by half a day.
pub fn Roster.shift(self, index: Int) -> Span {
  require 0 <= index < @days + @nights

  delay = if index < @days { 0 } else { 12 * hour }
  Span(on_day(index + 1, 0, minutes: @day_start) + delay, shift_length)
}

pub fn Roster.shifts(self) -> List<Span> { List.filled_by(@days + @nights, index => @shift(index)) }

pub fn Roster.night_shifts(self) -> List<Span> {
  List.filled_by(@nights, night => @shift(@days + night))
}

pub fn Roster.first_night(self) -> Span { @shift(@days) }

pub fn Roster.last_night(self) -> Span { @shift(@days + @nights - 1) }

// A bus runs between the camp and the pit at each end of each shift.
pub fn Roster.buses(self) -> List<Span> {
  @shifts().flat_map(shift => {
    [Span(shift.from - @bus_length, @bus_length), Span(shift.to, @bus_length)]
  })
}

// The time away from camp for a shift, from one bus's leaving until the other is back.
pub fn Roster.duty(self, index: Int) -> Span {
  require 0 <= index < @days + @nights

  shift = @shift(index)
  Span { from: shift.from - @bus_length, to: shift.to + @bus_length }
}

pub fn Roster.is_off_duty(self, span: Span) -> Bool {
  claim result == every index in 0..@days + @nights { @duty(index).is_apart_from(span) }

  for index in 0..@days + @nights {
    if not @duty(index).is_apart_from(span) { return false }
  }

  true
}

pub fn Roster.trip_length(self) -> Int { flight_length + @drive_length }

// The trip home can't start until the last bus is back, and has to end inside the timeline.
pub fn Roster.earliest_flight(self) -> Int { @last_night().to + @bus_length }

pub fn Roster.latest_flight(self) -> Int { @end() - @trip_length() }
