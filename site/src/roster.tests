// The page on rosters other than the original.
import test_tabs { css }
import ./page_helpers { drawn_span, drive_card, open_planner, readout, show_plan, time_of }
import ./plan_helpers { longest, shortest }
import ./samples { sample_for }

with test_tabs

test "with a long drive, sleeping before the flight keeps the rest of the night at home" {
  tab = open_planner()
  tab.type("Drive home", "3\u{a0}h")
  tab.click("Sleep, then fly")
  expect drawn_span(tab, css("#sleep-6")) == Span(on_day(6, 7, minutes: 30), 330)
  expect drawn_span(tab, css("#sleep-5")) == Span(on_day(6, 20, minutes: 30), 630)
  expect time_of(tab, "Flight home") == "Sat 15:00"
  expect readout(tab, "drive-home")
    == drive_card("Sat 17:30–20:30", "7 h 30 min", "5 h 30 min", "11 h")
}

test "longer day sleeps aren't offered with one night shift" {
  tab = open_planner()
  expect tab.is_visible("Sleep longer by day")
  show_plan(tab, sample_for(shortest))
  expect tab.texts(css(".ideas button"))
    == ["Nap before the first night", "Stay up, then sleep in", "Sleep, then fly"]
}

test "in a long swing, each day shows and speaks its number" {
  tab = open_planner()
  expect not tab.screen().contains(", day ") and tab.count(css("#overview small")) == 0
  show_plan(tab, sample_for(longest))
  expect time_of(tab, "End of Tuesday’s sleep, day 9") == "Tue, day 9, 13:00"
  expect tab.is_visible("Add a nap, Tue, day 16, 07:00–18:00")
  expect tab.texts(css("#week .axis b"))[30..] == ["Tue 16", "Tue 16"]
  expect tab.texts(css("#overview .day"))[7] == "Mon 8"
  expect tab.texts(css(".stack-of-nights > span"))[8] == "Mon 8"
  expect tab.texts(css("#nights tbody tr"))[8]
    == "Monday, day 8 Tue, day 9, 04:48–05:48 20 5 h 30 min 12 h 1 h 5 h 30 min"
  tab.click("Monday’s sleep, day 1")
  expect tab.texts(css("#inspector h3")) == ["Monday’s sleep, day 1, 7 h"]
  expect tab.is_visible("Lowest waking hour: Tue, day 9, 04:48")
}
