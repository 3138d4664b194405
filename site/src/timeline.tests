// What the timeline draws, and where it scrolls to.
// The figures expected here came from a separate floating-point version of the model.
import test_tabs { css, wait }
import ./original_week { at }
import ./page_helpers { drawn_level, drawn_span, open_planner }
import ./swing_time { Span }

with test_tabs

test "the timeline opens on the first night, with its lowest hour marked" {
  tab = open_planner()
  band = drawn_span(tab, css("#swing .lowest-band"))
  expect band == Span(at(:thursday, 4, minutes: 48), 60)
  expect drawn_span(tab, css("#timeline")).covers(band)
}

// By hand, the pressure is 65.9 at 06:15. At 06:00 the rhythm is 7.6, 122 minutes past its low.
test "the curves follow the plan, and the dashed one stays with the sample" {
  tab = open_planner()
  tab.click("Nap before the first night")
  dawn = at(:thursday, 6)
  expect drawn_level(tab, "#swing", "pressure", dawn + 15) == 66
  expect drawn_level(tab, "#swing", "rhythm", dawn) == 8
  expect drawn_level(tab, "#swing", "alertness", dawn) == 28
  expect drawn_level(tab, "#overview", "alertness", dawn) == 28
  expect drawn_level(tab, "#swing", "sample", dawn) == 20
}

test "a signpost leads to the lowest hour once it's out of sight" {
  tab = open_planner()
  expect tab.count(css(".signpost")) == 0
  tab.click("Nap before the first night")
  expect tab.count(css(".signpost.ahead")) == 1
  tab.click("Lowest waking hour: Sat 06:18")
  expect drawn_span(tab, css("#timeline")).covers(drawn_span(tab, css("#swing .lowest-band")))

  // The signpost has gone, and the keyboard's place mustn't go back to the top of the essay.
  expect tab.is_focused(css("#planner figure"))
}

test "new shifts bring their first night into view, and a new bus leaves the view alone" {
  set_time_limit(120s)
  tab = open_planner()
  for days in ["7", "1"] {
    tab.type("Day shifts", days)
    wait(100ms)
    expect drawn_span(tab, css("#timeline")).covers(drawn_span(tab, css("#swing .lowest-band")))
    expect tab.count(css(".signpost")) == 0
  }

  tab.click("Flight home")
  shown = drawn_span(tab, css("#timeline"))
  tab.type("Bus, each way", "45\u{a0}min")
  wait(100ms)
  expect drawn_span(tab, css("#timeline")) == shown
}
