// The arrows, Delete, Escape and Ctrl+Z. Enter is in copy_button.tests.
import test_tabs { css, wait }
import ./original_week { at }
import ./page_helpers { drawn_span, open_planner, show_plan, time_of }
import ./plan_helpers { sample_with }
import ./pointer_helpers { begin_drag, drag_by, stroke }
import ./swing_time { Span }

with test_tabs

test "a nap can be added, moved and removed by the keys" {
  tab = open_planner()
  tab.press_in("Add a nap, Wed 06:00–17:30", "enter")
  expect tab.is_focused("Wednesday’s nap") and time_of(tab, "Wednesday’s nap") == "Wed 11:00"
  tab.press("right")
  expect time_of(tab, "Wednesday’s nap") == "Wed 11:15"
  tab.press("delete")
  expect not tab.is_visible("Wednesday’s nap")
}

test "an arrow with Ctrl, Cmd or Alt leaves the plan alone, and a plain one moves the sleep" {
  tab = open_planner()
  for key in ["ctrl+left", "meta+right", "alt+left"] {
    tab.press_in("Tuesday’s sleep", key)
    expect time_of(tab, "Tuesday’s sleep") == "Tue 21:30" and tab.is_disabled("Undo")
  }

  tab.press("left")
  expect drawn_span(tab, "Tuesday’s sleep") == Span(at(:tuesday, 21, minutes: 15), 510)
}

test "a plain arrow doesn't scroll the timeline too, and one with Shift moves nothing" {
  tab = open_planner()
  tab.focus("Tuesday’s sleep")
  shown = drawn_span(tab, css("#timeline"))
  for key in ["shift+left", "right", "right", "left", "shift+left"] { tab.press(key) }

  wait(1s)
  expect time_of(tab, "Tuesday’s sleep") == "Tue 21:45"
    and drawn_span(tab, css("#timeline")) == shown
}

test "a nap that an arrow takes over a shift keeps the focus, and the timeline scrolls to it" {
  tab = open_planner()
  tab.resize(390, 800)
  nap = Span(at(:wednesday, 16), 90)
  show_plan(tab, sample_with(nap))
  tab.click("Wednesday’s nap")
  hopped = Span(at(:thursday, 13), 90)
  expect drawn_span(tab, css("#timeline")).is_apart_from(hopped)

  tab.press("right")
  expect drawn_span(tab, "Thursday’s nap") == hopped and tab.is_focused("Thursday’s nap")
  expect drawn_span(tab, css("#timeline")).covers(hopped)
}

// Ctrl+Shift+Delete, for one, is the browser's way to clear its history.
test "no key that's pressed with Alt, Ctrl or Cmd changes any part of a block" {
  set_time_limit(120s)
  tab = open_planner()
  for part in [
    "Start of Tuesday’s sleep",
    "Tuesday’s sleep",
    "End of Tuesday’s sleep",
    "Flight home",
  ] {
    tab.focus(part)
    for held in ["alt", "ctrl", "meta", "ctrl+alt", "alt+shift", "ctrl+shift", "meta+shift"] {
      for key in ["left", "right", "up", "down", "delete", "backspace", "enter"] {
        tab.press("{held}+{key}")
        expect tab.is_disabled("Undo") and tab.is_focused(part)
      }
    }
  }
}

test "Delete removes a sleep whose end has just been dragged" {
  tab = open_planner()
  drag_by(tab, :mouse, "End of Tuesday’s sleep", 60)
  tab.press("delete")
  expect tab.count(css(".block.sleep")) == 5 and not tab.is_visible("Tuesday’s sleep")
}

test "Delete and Backspace remove a sleep from any part of it, and do nothing to the flight" {
  set_time_limit(120s)
  tab = open_planner()
  for key in ["delete", "backspace"] {
    tab.press_in("Flight home", key)
    expect tab.is_disabled("Undo")
    for part in ["Start of ", "", "End of "] {
      tab.press_in("{part}Tuesday’s sleep", key)
      expect tab.count(css(".block.sleep")) == 5 and not tab.is_visible("Tuesday’s sleep")
      tab.click("Undo")
    }
  }
}

test "pressing Delete twice removes one sleep" {
  tab = open_planner()
  tab.press_in("Tuesday’s sleep", "delete")
  tab.press("delete")
  expect tab.count(css(".block.sleep")) == 5
}

test "Ctrl+Z still undoes after the overview has been used to scroll" {
  tab = open_planner()
  tab.press_in("Flight home", "right")
  stroke(tab, :mouse, css("#overview"), from: (5.0, 10.0))
  tab.press("ctrl+z")
  expect time_of(tab, "Flight home") == "Sat 08:00"
}

test "Escape, Undo and Redo are heard wherever the page was last pressed" {
  set_time_limit(120s)
  tab = open_planner()
  for target in [css("h1"), css("#swing-low dt"), css("#nights h2"), css("summary")] {
    tab.click(target)
    for is_abandoned in [true, false] {
      begin_drag(tab, :finger, "Tuesday’s sleep", 120)
      if is_abandoned { tab.press("escape") }
      tab.finger_up()
    }

    for (key, time) in [("ctrl+z", "21:30"), ("ctrl+shift+z", "23:30"), ("ctrl+z", "21:30")] {
      tab.press(key)
      expect time_of(tab, "Tuesday’s sleep") == "Tue {time}"
    }
  }
}

test "Ctrl+Z leaves the plan alone while the roster is hidden" {
  tab = open_planner()
  tab.press_in("Flight home", "right")
  tab.click("Guess again")
  tab.press("ctrl+z")
  tab.click("Combine the curves")
  expect time_of(tab, "Flight home") == "Sat 08:15"
}
