// The figures expected here came from a separate floating-point version of the model.
import test_tabs { BrowserTab, css, open_tab }
import ./ideas { Idea }
import ./page_helpers { drawn_level, drawn_span, open_planner, readout }
import ./pointer_helpers { stroke }
import ./roster { original }
import ./week { Span, at }

with test_tabs

test "the roster waits for the guess" {
  tab = open_tab("/")
  expect not tab.is_visible("Now move the sleep")
  tab.click("Combine the curves")
  expect tab.is_visible("Now move the sleep")
}

test "the sample plan's figures" {
  tab = open_planner()
  first_night: List<Text> = [
    "Thu 04:48–05:48",
    "Curve at 20, as in the sample",
    "Awake 23 h 48 min by the end",
  ]
  expect readout(tab, "week-low") == first_night and readout(tab, "first-night-low") == first_night
  expect tab.texts(css("#week .pin")) == ["20", "24", "23"]
}

test "the timeline opens on the first night, with its lowest hour marked" {
  tab = open_planner()
  band = drawn_span(tab, css("#week .lowest-band"))
  expect band == Span(at(:thursday, 4, minutes: 48), 60)
  expect drawn_span(tab, css("#timeline")).covers(band)
}

test "pressing the overview scrolls the timeline there" {
  tab = open_planner()
  stroke(tab, :mouse, css("#overview"), from: (5.0, 10.0))
  tab.point_at(css("#overview"), 800.0, 10.0)
  expect drawn_span(tab, css("#timeline")).from == 0
}

test "sleeping before a later flight leaves the first night alone, and brings the trip into view" {
  tab = open_planner()
  tab.click("Sleep, then fly")
  expect readout(tab, "week-low")[0] == "Thu 04:48–05:48"
  expect drawn_span(tab, css("#timeline")).covers(drawn_span(tab, "Flight home"))
}

test "ideas add up, and are undone one at a time" {
  tab = open_planner()
  tab.click("Sleep longer by day")
  tab.click("Nap before the first night")
  expect tab.texts(css("#week .pin")) == ["28", "30", "29"]
  tab.click("Undo")
  expect tab.texts(css("#week .pin")) == ["20", "29", "28"]
}

fn hint(tab: BrowserTab) -> Text { tab.texts(css("#hint")).join("") }

test "an idea's hint doesn't come back after a return to the sample" {
  tab = open_planner()
  question = hint(tab)
  tab.click("Sleep, then fly")
  tab.click("Back to the sample")
  tab.press_in("Flight home", "right")
  expect hint(tab) == question
}

test "each plan in the history keeps the hint of the last idea that went into it" {
  set_time_limit(120s)
  tab = open_planner()
  question = hint(tab)
  tab.press_in("Flight home", "right")
  var hints: List<Text> = [question, question]
  for idea in Idea.all {
    tab.click(idea.label)
    tab.press_in("Monday’s sleep", "left")
    hints.grow_by(2, idea.hint(original))
  }

  tab.click("Back to the sample")
  tab.press_in("Flight home", "right")
  hints.grow_by(2, question)

  for expected in reverse hints[1..] {
    expect hint(tab) == expected
    tab.click("Undo")
  }

  for expected in hints[1..] {
    tab.click("Redo")
    expect hint(tab) == expected
  }
}

test "a hint goes when its idea is taken out by hand, or another tab changes the plan" {
  tab = open_planner()
  question = hint(tab)
  tab.click("Nap before the first night")
  expect hint(tab) == Idea.nap.hint(original)
  remover = if each(true, false) { tab } else { open_tab("/") }
  remover.press_in("Wednesday’s nap", "delete")
  tab.press_in("Flight home", "right")
  expect hint(tab) == question
}

test "a signpost leads to the lowest hour once it's out of sight" {
  tab = open_planner()
  expect tab.count(css(".signpost")) == 0
  tab.click("Nap before the first night")
  expect tab.count(css(".signpost.ahead")) == 1
  tab.click("Lowest waking hour: Sat 06:18")
  expect drawn_span(tab, css("#timeline")).covers(drawn_span(tab, css("#week .lowest-band")))

  // The signpost has gone, and the keyboard's place mustn't go back to the top of the essay.
  expect tab.is_focused(css("#planner figure"))
}

// By hand, the pressure is 65.9 at 06:15. At 06:00 the rhythm is 7.6, 122 minutes past its low.
test "the curves follow the plan, and the dashed one stays with the sample" {
  tab = open_planner()
  tab.click("Nap before the first night")
  dawn = at(:thursday, 6)
  expect drawn_level(tab, "#week", "pressure", dawn + 15) == 66
  expect drawn_level(tab, "#week", "rhythm", dawn) == 8
  expect drawn_level(tab, "#week", "alertness", dawn) == 28
  expect drawn_level(tab, "#overview", "alertness", dawn) == 28
  expect drawn_level(tab, "#week", "before", dawn) == 20
}
