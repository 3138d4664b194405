// A length stays on one line at any width, because its spaces are no-break ones.
import test_tabs { css }
import ./helpers { open_planner }

test "the essay can't break the time awake across two lines" with test_tabs {
  expect open_planner().has_text(css("#guess"), "awake for 23\u{a0}h\u{a0}48\u{a0}min,")
}

test "no duration has a space that a line could break at" (minutes: u16) {
  expect not duration(minutes).contains(" ")
}

// Each number that has an ordinary space between it and a unit of time.
fn breakable_lengths(screen: Str) -> List<Text> {
  parts = screen.words().list()
  var found = List<Text>()
  for i in 1..parts.size {
    unit = parts[i].replace(",", "").replace(".", "").cut_text("\u{a0}").0
    is_unit = unit is "h" | "min" | "minute" | "minutes" | "hour" | "hours" | "day" | "days"
    if is_unit and parts[i - 1].bytes.last() is some('0'..='9') {
      found.push("{parts[i - 1]} {unit}")
    }
  }

  found
}

expect breakable_lengths("12 h. After 3 days, 4\u{a0}h at 06:00 in") == ["12 h", "3 days"]

test "no number on the page can be parted from its unit" with test_tabs {
  tab = open_planner()
  tab.click("How the curves are worked out")
  tab.type("Days of sleeping by day", "3")
  tab.click("Tuesday’s sleep")
  expect breakable_lengths(tab.screen()) == []
}
