import fields
import extra/data_table
import ./nights { Night }
import ./roster { Roster }
import ./words

pub data NightRow {
  night: Text,
  lowest: Text,
  curve: Text,
  sleep: Text,
  work: Text,
  travel: Text,
  free: Text,
}

pub NightRow is fields.Fields

fn row_for(roster: Roster, night: Night) -> NightRow {
  NightRow {
    night: words.day_name(roster, night.span.from),
    lowest: night.lowest.map(lowest => words.day_and_times(roster, lowest.span))
      else "No whole hour awake",
    curve: night.lowest.map(lowest => "{words.points(lowest.level)}") else "–",
    sleep: words.duration(night.tally.sleep),
    work: words.duration(night.tally.work),
    travel: words.duration(night.tally.travel),
    free: words.duration(night.tally.free),
  }
}

pub view NightsTable(roster: Roster, nights: [Night]) {
  live columns = [
    data_table.column("night", "Night of", sortable: false),
    data_table.column("lowest", "Lowest waking hour", sortable: false),
    data_table.column("curve", "Curve", sortable: false, numeric: true),
    data_table.column("sleep", "Sleep", sortable: false, numeric: true),
    data_table.column("work", "Work", sortable: false, numeric: true),
    data_table.column("travel", "Travel", sortable: false, numeric: true),
    data_table.column("free", "Free time", sortable: false, numeric: true),
  ]
  live rows = nights.map(night => row_for(roster, night))
  live table = data_table.table(@rows, row => row.night, @columns)

  <data_table.Table
    table={@table}
    label="Night by night"
    cards={false}
    class="nights-table pin-first"
  />
}
