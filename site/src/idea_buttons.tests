// Trying an idea on the page. ideas.tests has what an idea does to a plan.
// The figures expected here came from a separate floating-point version of the model.
import test_tabs { css }
import ./page_helpers { drawn_span, drive_card, open_planner, readout, show_plan, time_of }
import ./plan_helpers { shortest }
import ./samples { sample_for }
import ./swing_time { Span, on_day }

with test_tabs

// This is the example in README.md.
test "a nap before the first night lifts that night's dip" {
  tab = open_planner()
  expect readout(tab, "first-night-low")[..2]
    == ["Thu 04:48–05:48", "Curve at 20, as in the sample"]
  tab.click("Nap before the first night")
  expect readout(tab, "first-night-low")[..2]
    == ["Thu 05:07–06:07", "Curve at 28, 8 above the sample"]
}

test "ideas add up, and are undone one at a time" {
  tab = open_planner()
  tab.click("Sleep longer by day")
  tab.click("Nap before the first night")
  expect tab.texts(css("#swing .pin")) == ["28", "30", "29"]
  tab.click("Undo")
  expect tab.texts(css("#swing .pin")) == ["20", "29", "28"]
}

test "sleeping before a later flight leaves the first night alone, and brings the trip into view" {
  tab = open_planner()
  tab.click("Sleep, then fly")
  expect readout(tab, "swing-low")[0] == "Thu 04:48–05:48"
  expect drawn_span(tab, css("#timeline")).covers(drawn_span(tab, "Flight home"))
}

test "with a long drive, sleeping before the flight keeps the rest of the night at home" {
  tab = open_planner()
  tab.type("Drive home", "3\u{a0}h")
  tab.click("Sleep, then fly")
  expect drawn_span(tab, css("#sleep-6")) == Span(on_day(6, 7, minutes: 30), 330)
  expect drawn_span(tab, css("#sleep-5")) == Span(on_day(6, 20, minutes: 30), 630)
  expect time_of(tab, "Flight home") == "Sat 15:00"
  expect readout(tab, "drive-home")
    == drive_card("Sat 17:30–20:30", "7 h 30 min", "5 h 30 min", "11 h")
}

test "longer day sleeps aren't offered with one night shift" {
  tab = open_planner()
  expect tab.is_visible("Sleep longer by day")
  show_plan(tab, sample_for(shortest))
  expect tab.texts(css(".ideas button"))
    == ["Nap before the first night", "Stay up, then sleep in", "Sleep, then fly"]
}
