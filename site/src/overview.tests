import test_tabs { css }
import ./page_helpers { drawn_span, open_planner }
import ./pointer_helpers { stroke }

with test_tabs

test "pressing the overview scrolls the timeline there" {
  tab = open_planner()
  stroke(tab, :mouse, css("#overview"), from: (5.0, 10.0))
  tab.point_at(css("#overview"), 800.0, 10.0)
  expect drawn_span(tab, css("#timeline")).from == 0
}

test "dragging the overview scrolls the timeline, and a signpost leads back to the lowest hour" {
  tab = open_planner()
  tab.resize(1280, 800)
  (overview, timeline) = (css("#overview"), css("#timeline"))
  stroke(tab, :mouse, overview, path: [(tab.bounding_box(overview).width / 2.0 - 1.0, 0.0)])
  expect drawn_span(tab, timeline).covers(drawn_span(tab, "Saturday’s sleep"))

  signpost = "Lowest waking hour: Thu 04:48"
  expect tab.bounding_box(signpost).x == tab.bounding_box(timeline).x
  tab.click(signpost)
  expect drawn_span(tab, timeline).covers(drawn_span(tab, css("#swing .lowest-band")))
  expect tab.count(css(".signpost")) == 0
}
