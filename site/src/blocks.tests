import test_tabs { css, wait }
import ./page_helpers { drawn_span, open_phone_planner, open_planner, readout, show_plan, time_of }
import ./plan_helpers { plan_with }
import ./pointer_helpers { begin_drag, drag_by, stroke }
import ./week { at, week_end }

with test_tabs

test "dragging Tuesday's sleep later moves the first night's dip later" {
  tab = open_planner()
  drag_by(tab, :mouse, "Tuesday’s sleep", 210)
  expect drawn_span(tab, "Tuesday’s sleep") == Span(at(:wednesday, 1), 510)
  expect readout(tab, "first-night-low")
    == ["Thu 05:47–06:47", "Curve at 23, 3 above the sample", "Awake 21 h 17 min by the end"]
  expect readout(tab, "drive-home")[1] == "Awake 22 h 30 min by the end"
}

test "each end of a sleep moves by itself, and stops at the bus" {
  tab = open_planner()
  drag_by(tab, :mouse, "Start of Thursday’s sleep", -300)
  expect drawn_span(tab, "Thursday’s sleep") == Span(at(:thursday, 6, minutes: 30), 390)
  drag_by(tab, :mouse, "End of Tuesday’s sleep", 120)
  expect drawn_span(tab, "Tuesday’s sleep") == Span(at(:tuesday, 21, minutes: 30), 630)
}

test "a bedtime that's been moved to the start of the week can be pulled back" {
  tab = open_planner()
  for _ in 0..14 { tab.press_in("Start of Sunday’s sleep", "left") }

  expect time_of(tab, "Start of Sunday’s sleep") == "Sun 18:00"
  drag_by(tab, :mouse, "Start of Sunday’s sleep", 120)
  expect time_of(tab, "Start of Sunday’s sleep") == "Sun 20:00"
}

test "a pointer can reach every part of the chosen sleep, whatever it rests against" {
  set_time_limit(120s)
  tab = open_planner()

  // These touch the week's start, a bus, each other, the trip and the week's end.
  starts = [0, at(:monday, 5, minutes: 15), 300, 315, at(:saturday, 7, minutes: 45), week_end - 15]
  naps = starts.map(from => Span(from, 15))
  show_plan(tab, plan_with(naps, flight: at(:saturday, 8)))
  for index in 0..naps.size {
    tab.focus(css("#sleep-{index}"))
    for part in ["start", "body", "finish"] {
      target = css(".chosen .{part}")
      stroke(tab, :mouse, target)
      expect tab.is_focused(target)
    }
  }
}

test "the drive home moves with the flight" {
  tab = open_planner()
  drag_by(tab, :mouse, "Flight home", 180)
  expect readout(tab, "drive-home")[0] == "Sat 13:30–14:30"
  expect readout(tab, "drive-home")[1] == "Awake 25 h 30 min by the end"
}

test "the figures follow a drag, and Escape takes it back" {
  tab = open_planner()
  begin_drag(tab, :mouse, "Tuesday’s sleep", 210)
  expect readout(tab, "first-night-low")[0] == "Thu 05:47–06:47"
  tab.press("escape")
  tab.pointer_up()
  expect readout(tab, "first-night-low")[0] == "Thu 04:48–05:48"
}

test "a nap goes where the free time is pressed, and the week's low moves to another night" {
  tab = open_planner()
  wednesday = "Add a nap, Wed 06:00–17:30"
  stroke(tab, :mouse, wednesday, from: (tab.bounding_box(wednesday).width * 8.75 / 11.5, 20.0))
  drag_by(tab, :mouse, "End of Wednesday’s nap", 30)
  expect drawn_span(tab, "Wednesday’s nap") == Span(at(:wednesday, 14), 120)
  expect readout(tab, "first-night-low")
    == ["Thu 05:07–06:07", "Curve at 28, 8 above the sample", "Awake 14 h 7 min by the end"]
  expect readout(tab, "week-low")
    == ["Sat 06:18–07:18", "Curve at 24, 4 above the sample", "Awake 18 h 18 min by the end"]
  expect drawn_span(tab, css("#week .lowest-band")) == Span(at(:saturday, 6, minutes: 18), 60)
  expect tab.texts(css("#week .pin")) == ["28", "25", "24"]
}

test "a nap can be added, moved and removed by the keys" {
  tab = open_planner()
  tab.press_in("Add a nap, Wed 06:00–17:30", "enter")
  expect tab.is_focused("Wednesday’s nap") and time_of(tab, "Wednesday’s nap") == "Wed 11:00"
  tab.press("right")
  expect time_of(tab, "Wednesday’s nap") == "Wed 11:15"
  tab.press("delete")
  expect not tab.is_visible("Wednesday’s nap")
}

test "an arrow with Ctrl, Cmd or Alt leaves the plan alone, and a plain one moves the sleep" {
  tab = open_planner()
  for key in ["ctrl+left", "meta+right", "alt+left"] {
    tab.press_in("Tuesday’s sleep", key)
    expect time_of(tab, "Tuesday’s sleep") == "Tue 21:30" and tab.is_disabled("Undo")
  }

  tab.press("left")
  expect drawn_span(tab, "Tuesday’s sleep") == Span(at(:tuesday, 21, minutes: 15), 510)
}

test "a plain arrow doesn't scroll the timeline too, and one with Shift moves nothing" {
  tab = open_planner()
  tab.focus("Tuesday’s sleep")
  shown = drawn_span(tab, css("#timeline"))
  for key in ["shift+left", "right", "right", "left", "shift+left"] { tab.press(key) }

  wait(1s)
  expect time_of(tab, "Tuesday’s sleep") == "Tue 21:45"
    and drawn_span(tab, css("#timeline")) == shown
}

// Ctrl+Shift+Delete, for one, is the browser's way to clear its history.
test "no key that's pressed with Alt, Ctrl or Cmd changes any part of a block" {
  set_time_limit(120s)
  tab = open_planner()
  for part in [
    "Start of Tuesday’s sleep",
    "Tuesday’s sleep",
    "End of Tuesday’s sleep",
    "Flight home",
  ] {
    tab.focus(part)
    for held in ["alt", "ctrl", "meta", "ctrl+alt", "alt+shift", "ctrl+shift", "meta+shift"] {
      for key in ["left", "right", "up", "down", "delete", "backspace", "enter"] {
        tab.press("{held}+{key}")
        expect tab.is_disabled("Undo") and tab.is_focused(part)
      }
    }
  }
}

test "Delete removes a sleep whose end has just been dragged" {
  tab = open_planner()
  drag_by(tab, :mouse, "End of Tuesday’s sleep", 60)
  tab.press("delete")
  expect tab.count(css(".block.sleep")) == 5 and not tab.is_visible("Tuesday’s sleep")
}

test "Delete and Backspace remove a sleep from any part of it, and do nothing to the flight" {
  set_time_limit(120s)
  tab = open_planner()
  for key in ["delete", "backspace"] {
    tab.press_in("Flight home", key)
    expect tab.is_disabled("Undo")
    for part in ["Start of ", "", "End of "] {
      tab.press_in("{part}Tuesday’s sleep", key)
      expect tab.count(css(".block.sleep")) == 5 and not tab.is_visible("Tuesday’s sleep")
      tab.click("Undo")
    }
  }
}

test "pressing Delete twice removes one sleep" {
  tab = open_planner()
  tab.press_in("Tuesday’s sleep", "delete")
  tab.press("delete")
  expect tab.count(css(".block.sleep")) == 5
}

test "the buttons change the chosen block" {
  tab = open_planner()
  tab.click("Thursday’s sleep")
  tab.click("Bed earlier")
  tab.click("Up later")
  expect tab.texts(css("#inspector :is(h3, output)"))
    == ["Thursday’s sleep, 6 h", "Bed 07:15", "Up 13:15"]
  tab.click("Remove")
  expect not tab.is_visible("Thursday’s sleep")

  tab.click("Flight home")
  tab.click("Flight later")
  expect readout(tab, "drive-home")[0] == "Sat 10:45–11:45"
  expect tab.texts(css("#inspector :is(output, p)"))
    == ["Flight 08:15", "Then an hour’s drive, home at 11:45."]
}

test "the last sleep of all can be removed" {
  tab = open_planner()
  for index in reverse 0..6 {
    tab.click(css("#sleep-{index}"))
    tab.click("Remove")
  }

  expect readout(tab, "week-low")[1] == "Curve at 0, 20 below the sample"
}

test "the shifts are named in order, and drawn at their times" {
  tab = open_planner()
  expect tab.texts(css(".block.work"))
    == ["Day shift", "Day shift", "Night shift 1", "Night shift 2", "Night shift 3"]
  expect drawn_span(tab, css(".block.work", text: "Night shift 1")) == Span(at(:wednesday, 18), 720)
}

test "a mouse drags by as little as a quarter of an hour" {
  tab = open_phone_planner()
  stroke(tab, :mouse, "Thursday’s sleep", path: [(3.0, 0.0)])
  expect time_of(tab, "Thursday’s sleep") == "Thu 07:45"
}
