// How lengths and days are written. A length stays on one line, since its spaces are no-break ones.
import test_tabs { css }
import ./page_helpers { open_planner, show_plan, time_of }
import ./plan_helpers { longest }
import ./roster { original }
import ./samples { sample_for }
import ./swing_time { day, on_day }

test "the essay can't break the time awake across two lines" with test_tabs {
  expect open_planner().has_text(css("#guess"), "awake for 23\u{a0}h\u{a0}48\u{a0}min,")
}

test "no duration has a space that a line could break at" (minutes: u16) {
  expect not duration(minutes).contains(" ")
}

// Each number that has an ordinary space between it and a unit of time.
fn breakable_lengths(screen: Str) -> List<Text> {
  parts = screen.words().list()
  var found = List<Text>()
  for i in 1..parts.size {
    unit = parts[i].replace(",", "").replace(".", "").cut_text("\u{a0}").0
    is_unit = unit is "h" | "min" | "minute" | "minutes" | "hour" | "hours" | "day" | "days"
    if is_unit and parts[i - 1].bytes.last() is some('0'..='9') {
      found.push("{parts[i - 1]} {unit}")
    }
  }

  found
}

expect breakable_lengths("12 h. After 3 days, 4\u{a0}h at 06:00 in") == ["12 h", "3 days"]

test "no number on the page can be parted from its unit" with test_tabs {
  tab = open_planner()
  tab.click("How the curves are worked out")
  tab.type("Days of sleeping by day", "3")
  tab.click("Tuesday’s sleep")
  expect breakable_lengths(tab.screen()) == []

  tab.click("Sleep, then fly")
  tab.type("Drive home", duration(285))
  tab.click("Flight home")
  expect tab.has_text(css("#sleep-lost"), "was lost") and breakable_lengths(tab.screen()) == []
}

test "days have numbers only with more than seven rows, and the first Monday is day 1" {
  (seven_rows, eight_rows) =
    (Roster { ..original, days: 4, nights: 1 }, Roster { ..original, days: 3 })
  expect day_and_time(seven_rows, on_day(1, 0)) == "Mon 00:00"
  expect day_and_time(eight_rows, on_day(1, 0)) == "Mon, day 1, 00:00"
  expect day_and_time(eight_rows, on_day(1, 0) - 1) == "Sun, day 0, 23:59"
  expect sleep_name(eight_rows, Span(on_day(8, 1), 240)) == "Sunday’s sleep, day 7"
}

test "no two rows of a roster read alike" (roster: Roster) {
  starts = List.filled_by(roster.rows(), row => row * day)
  expect Set.of(starts.map(minute => day_name(roster, minute))).size == starts.size
  expect Set.of(starts.map(minute => day_label(roster, minute))).size == starts.size
  expect Set.of(starts.map(minute => day_and_time(roster, minute))).size == starts.size

  names = samples.sample_for(roster).sleeps.map(sleep => sleep_name(roster, sleep))
  expect Set.of(names).size == names.size
}

test "in a long swing, each day shows and speaks its number" with test_tabs {
  tab = open_planner()
  expect not tab.screen().contains(", day ") and tab.count(css("#overview small")) == 0
  show_plan(tab, sample_for(longest))
  expect time_of(tab, "End of Tuesday’s sleep, day 9") == "Tue, day 9, 13:00"
  expect tab.is_visible("Add a nap, Tue, day 16, 07:00–18:00")
  expect tab.texts(css("#swing .axis b"))[30..] == ["Tue 16", "Tue 16"]
  expect tab.texts(css("#overview .day"))[7] == "Mon 8"
  expect tab.texts(css(".stack-of-nights > span"))[8] == "Mon 8"
  expect tab.texts(css("#nights tbody tr"))[8]
    == "Monday, day 8 Tue, day 9, 04:48–05:48 20 5 h 30 min 12 h 1 h 5 h 30 min"
  tab.click("Monday’s sleep, day 1")
  expect tab.texts(css("#inspector h3")) == ["Monday’s sleep, day 1, 7 h"]
  expect tab.is_visible("Lowest waking hour: Tue, day 9, 04:48")
}
