// The five settings that make a roster.
import ./roster { BusLength, DriveLength, Roster, ShiftCount, StartTime, original }
import ./swing_time { day }
import ./words

pub table Setting | label: Str {
  days            | "Day shifts"
  nights          | "Night shifts"
  day_start       | "Day shift starts"
  bus_length      | "Bus, each way"
  drive_length    | "Drive home"
}

pub fn Setting.value_in(self, roster: Roster) -> Int {
  match self {
    :days => roster.days
    :nights => roster.nights
    :day_start => roster.day_start
    :bus_length => roster.bus_length
    :drive_length => roster.drive_length
  }
}

// This is none if the setting can't have that value.
pub fn Setting.changed_in(self, roster: Roster, value: Int) -> Roster? {
  claim if result is some(changed) {
    every setting: Setting {
      setting.value_in(changed) == if setting == self { value } else { setting.value_in(roster) }
    }
  }

  match self {
    :days => Roster { ..roster, days: try ShiftCount.of(value) }
    :nights => Roster { ..roster, nights: try ShiftCount.of(value) }
    :day_start => Roster { ..roster, day_start: try StartTime.of(value) }
    :bus_length => Roster { ..roster, bus_length: try BusLength.of(value) }
    :drive_length => Roster { ..roster, drive_length: try DriveLength.of(value) }
  }
}

pub fn Setting.choices(self) -> List<Int> {
  List.filled_by(day, value => value).filter(value => @changed_in(original, value) is not none)
}

pub fn Setting.text_for(self, value: Int) -> Text {
  match self {
    :days | :nights => "{value}"
    :day_start => words.clock_face(value)
    :bus_length | :drive_length => words.duration(value)
  }
}
