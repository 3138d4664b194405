import test_tabs { css }
import ./page_helpers { drawn_span, open_planner, show_plan }
import ./plan_helpers { sample_with }
import ./week { Span, at }

with test_tabs

test "a nap that an arrow takes over a shift keeps the focus, and the timeline scrolls to it" {
  tab = open_planner()
  tab.resize(390, 800)
  nap = Span(at(:wednesday, 16), 90)
  show_plan(tab, sample_with(nap))
  tab.click("Wednesday’s nap")
  hopped = Span(at(:thursday, 13), 90)
  expect drawn_span(tab, css("#timeline")).is_apart_from(hopped)

  tab.press("right")
  expect drawn_span(tab, "Thursday’s nap") == hopped and tab.is_focused("Thursday’s nap")
  expect drawn_span(tab, css("#timeline")).covers(hopped)
}
