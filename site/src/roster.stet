// The part of the week that the mine decides: two day shifts, 24 hours off, and three nights.
import ./week { Span, at, hour }

pub const shift_length = 12 * hour
pub const bus_length = 30

// This covers the wait at the airstrip as well as the time in the air.
pub const flight_length = 150
pub const drive_length = hour
pub const trip_length = flight_length + drive_length

pub const first_night = Span(at(:wednesday, 18), shift_length)
pub const last_night = Span(at(:friday, 18), shift_length)

const day_shifts: List<Span> = [
  Span(at(:monday, 6), shift_length),
  Span(at(:tuesday, 6), shift_length),
]

pub const night_shifts: List<Span> = [
  first_night,
  Span(at(:thursday, 18), shift_length),
  last_night,
]

pub const shifts: List<Span> = day_shifts + night_shifts

// A bus runs between the camp and the pit at each end of each shift.
pub const buses: List<Span> = shifts.flat_map(buses_for)

// The trip home can't start until the last bus is back.
pub const earliest_flight = last_night.to + bus_length

fn buses_for(shift: Span) -> List<Span> {
  [Span(shift.from - bus_length, bus_length), Span(shift.to, bus_length)]
}
