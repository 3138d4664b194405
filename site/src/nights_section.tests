import test_tabs { css }
import ./original_week { at }
import ./page_helpers { open_planner, show_plan }
import ./plan_helpers { plan_with }
import ./swing_time { Span }

with test_tabs

test "each night's lowest hour is listed, and its 24 hours are accounted for" {
  tab = open_planner()
  expect tab.texts(css("#nights tbody tr")) == [
    "Sunday Sun 20:30–21:30 46 7 h 12 h 30 min 4 h 30 min",
    "Monday Mon 20:30–21:30 42 7 h 12 h 1 h 4 h",
    "Tuesday Tue 20:30–21:30 42 8 h 30 min 0 h 1 h 14 h 30 min",
    "Wednesday Thu 04:48–05:48 20 5 h 30 min 12 h 1 h 5 h 30 min",
    "Thursday Fri 05:48–06:48 24 5 h 30 min 12 h 1 h 5 h 30 min",
    "Friday Sat 06:30–07:30 23 0 h 12 h 4 h 8 h",
    "Saturday Sat 19:00–20:00 35 11 h 0 h 0 h 13 h",
  ]
  expect tab.has_text(
    css("#nights .finding"),
    "the body clock has moved 1\u{a0}h\u{a0}39\u{a0}min later.",
  )
}

test "the stacked nights follow the reader's plan" {
  tab = open_planner()
  tab.click("Stay up, then sleep in")
  expect tab.has_text(
    css("#nights .finding"),
    "the body clock has moved 2\u{a0}h\u{a0}27\u{a0}min later.",
  )

  // On Wednesday night the clock's low is at 04:59, and the lowest hour starts at 05:47.
  strip = tab.bounding_boxes(css(".strip"))[3]
  lowest = tab.bounding_boxes(css(".strip .lowest"))[3]
  clock = tab.bounding_boxes(css(".strip .pin"))[3]
  expect ((lowest.x - strip.x) / strip.width * 1440.0).round() == 707.0
  expect ((clock.x + clock.width / 2.0 - strip.x) / strip.width * 1440.0).round() == 659.0

  // Tuesday's sleep now starts at 01:00.
  sleep = tab.bounding_boxes(css(".strip .doing-sleep"))[2]
  expect ((sleep.x - strip.x) / strip.width * 1440.0).round() == 420.0
}

test "a day that's slept right through has no lowest waking hour" {
  tab = open_planner()
  tab.store(:local, "plan", `{"sleeps":[{"from":8640,"to":10080}],"flight":8040}`)
  expect tab.texts(css("#nights tbody tr"))[6] == "Saturday No whole hour awake – 24 h 0 h 0 h 0 h"
  expect tab.has_text(css("#nights .finding"), "the body clock hasn’t moved.")
}

test "early nights move the body clock earlier" {
  tab = open_planner()
  early_nights: List<Span> = [
    Span(at(:sunday, 21, minutes: 30), 420),
    Span(at(:monday, 21, minutes: 30), 420),
    Span(at(:tuesday, 18, minutes: 30), 390),
  ]
  show_plan(tab, plan_with(early_nights, flight: at(:saturday, 8)))
  expect tab.has_text(css("#nights .finding"), "the body clock has moved 43\u{a0}min earlier.")
}
