import test_tabs { css }
import ./original_week { at }
import ./page_helpers { drawn_span, open_planner, readout, show_plan }
import ./plan_helpers { longest }
import ./pointer_helpers { drag_by, stroke }
import ./samples { sample_for }
import ./swing_time { on_day }

with test_tabs

test "a nap goes where the free time is pressed, and the week's low moves to another night" {
  tab = open_planner()
  wednesday = "Add a nap, Wed 06:00–17:30"
  stroke(tab, :mouse, wednesday, from: (tab.bounding_box(wednesday).width * 8.75 / 11.5, 20.0))
  drag_by(tab, :mouse, "End of Wednesday’s nap", 30)
  expect drawn_span(tab, "Wednesday’s nap") == Span(at(:wednesday, 14), 120)
  expect readout(tab, "first-night-low")
    == ["Thu 05:07–06:07", "Curve at 28, 8 above the sample", "Awake 14 h 7 min by the end"]
  expect readout(tab, "swing-low")
    == ["Sat 06:18–07:18", "Curve at 24, 4 above the sample", "Awake 18 h 18 min by the end"]
  expect drawn_span(tab, css("#swing .lowest-band")) == Span(at(:saturday, 6, minutes: 18), 60)
  expect tab.texts(css("#swing .pin")) == ["28", "25", "24"]
}

test "the shifts are named in order, and drawn at their times" {
  tab = open_planner()
  expect tab.texts(css(".block.work"))
    == ["Day shift", "Day shift", "Night shift 1", "Night shift 2", "Night shift 3"]
  expect drawn_span(tab, css(".block.work", text: "Night shift 1")) == Span(at(:wednesday, 18), 720)
}

test "the longest swing is drawn to its end, and can be dragged there" {
  tab = open_planner()
  show_plan(tab, sample_for(longest))
  expect tab.count(css(".strip")) == 16 and tab.count(css("#swing .pin")) == 7
  expect drawn_span(tab, css(".block.work", text: "Night shift 7")) == Span(on_day(14, 18), 720)
  drag_by(tab, :mouse, css("#sleep-14"), 600)
  expect drawn_span(tab, css("#sleep-14")) == Span(on_day(16, 6), 660)
  tab.click("Back to the sample")
  expect drawn_span(tab, css("#sleep-14")) == Span(on_day(15, 20), 660)
}
