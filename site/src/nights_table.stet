import fields
import extra/data_table
import ./roster { Roster }
import ./rows { Row }
import ./words

// The text in one row of the table.
pub data Cells {
  night_of: Text,
  lowest: Text,
  curve: Text,
  sleep: Text,
  work: Text,
  travel: Text,
  free: Text,
}

pub Cells is fields.Fields

fn cells_for(roster: Roster, row: Row) -> Cells {
  Cells {
    night_of: words.day_name(roster, row.span.from),
    lowest: row.lowest.map(lowest => words.day_and_times(roster, lowest.span))
      else "No whole hour awake",
    curve: row.lowest.map(lowest => "{words.points(lowest.level)}") else "–",
    sleep: words.duration(row.tally.sleep),
    work: words.duration(row.tally.work),
    travel: words.duration(row.tally.travel),
    free: words.duration(row.tally.free),
  }
}

pub view NightsTable(roster: Roster, rows: [Row]) {
  live columns = [
    data_table.column("night_of", "Night of", sortable: false),
    data_table.column("lowest", "Lowest waking hour", sortable: false),
    data_table.column("curve", "Curve", sortable: false, numeric: true),
    data_table.column("sleep", "Sleep", sortable: false, numeric: true),
    data_table.column("work", "Work", sortable: false, numeric: true),
    data_table.column("travel", "Travel", sortable: false, numeric: true),
    data_table.column("free", "Free time", sortable: false, numeric: true),
  ]
  live cells = rows.map(row => cells_for(roster, row))
  live table = data_table.table(@cells, row => row.night_of, @columns)

  <data_table.Table
    table={@table}
    label="Night by night"
    cards={false}
    class="nights-table pin-first"
  />
}
