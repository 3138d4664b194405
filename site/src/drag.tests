// Dragging with the mouse, and what ends a drag early. A finger's drags are in finger.tests.
import test_tabs { css }
import ./original_week { at }
import ./page_helpers { drawn_span, open_phone_planner, open_planner, readout, sleeps, time_of }
import ./pointer_helpers { begin_drag, drag_by, stroke }
import ./swing_time { Span, hour }

with test_tabs

test "dragging Tuesday's sleep later moves the first night's dip later" {
  tab = open_planner()
  drag_by(tab, :mouse, "Tuesday’s sleep", 210)
  expect drawn_span(tab, "Tuesday’s sleep") == Span(at(:wednesday, 1), 510)
  expect readout(tab, "first-night-low")
    == ["Thu 05:47–06:47", "Curve at 23, 3 above the sample", "Awake 21 h 17 min by the end"]
  expect readout(tab, "drive-home")[1] == "Awake 22 h 30 min by the end"
}

test "each end of a sleep moves by itself, and stops at the bus" {
  tab = open_planner()
  drag_by(tab, :mouse, "Start of Thursday’s sleep", -300)
  expect drawn_span(tab, "Thursday’s sleep") == Span(at(:thursday, 6, minutes: 30), 390)
  drag_by(tab, :mouse, "End of Tuesday’s sleep", 120)
  expect drawn_span(tab, "Tuesday’s sleep") == Span(at(:tuesday, 21, minutes: 30), 630)
}

test "a bedtime that's been moved to the start of the week can be pulled back" {
  tab = open_planner()
  for _ in 0..14 { tab.press_in("Start of Sunday’s sleep", "left") }

  expect time_of(tab, "Start of Sunday’s sleep") == "Sun 18:00"
  drag_by(tab, :mouse, "Start of Sunday’s sleep", 120)
  expect time_of(tab, "Start of Sunday’s sleep") == "Sun 20:00"
}

test "the drive home moves with the flight" {
  tab = open_planner()
  drag_by(tab, :mouse, "Flight home", 180)
  expect readout(tab, "drive-home")[0] == "Sat 13:30–14:30"
  expect readout(tab, "drive-home")[1] == "Awake 25 h 30 min by the end"
}

test "a mouse drags by as little as a quarter of an hour" {
  tab = open_phone_planner()
  stroke(tab, :mouse, "Thursday’s sleep", path: [(3.0, 0.0)])
  expect time_of(tab, "Thursday’s sleep") == "Thu 07:45"
}

test "the figures follow a drag, and Escape takes it back" {
  tab = open_planner()
  begin_drag(tab, :mouse, "Tuesday’s sleep", 210)
  expect readout(tab, "first-night-low")[0] == "Thu 05:47–06:47"
  tab.press("escape")
  tab.pointer_up()
  expect readout(tab, "first-night-low")[0] == "Thu 04:48–05:48"
}

test "undoing a nap while it's being dragged ends the drag" {
  tab = open_planner()
  tab.click("Add a nap, Wed 06:00–17:30")
  begin_drag(tab, :mouse, "Wednesday’s nap", 60)
  tab.press("ctrl+z")
  tab.pointer_up()
  expect tab.count(css(".block.sleep")) == 6
  tab.press("ctrl+shift+z")
  expect time_of(tab, "Wednesday’s nap") == "Wed 11:00"
}

test "removing a sleep while it's being dragged doesn't hand the drag to the next one" {
  tab = open_planner()
  begin_drag(tab, :mouse, "Tuesday’s sleep", 60)
  tab.press("delete")
  tab.pointer_up()
  expect tab.count(css(".block.sleep")) == 5 and time_of(tab, "Thursday’s sleep") == "Thu 07:30"
}

test "a drag doesn't outlast the roster's closing" {
  tab = open_planner()
  begin_drag(tab, :mouse, "Tuesday’s sleep", 120)
  tab.press_in("Guess again", "enter")
  tab.pointer_up()
  tab.click("Combine the curves")
  expect time_of(tab, "Tuesday’s sleep") == "Tue 21:30"
}

test "a setting that changes during a drag abandons it" {
  tab = open_planner()
  tab.press_in("Flight home", "right")
  begin_drag(tab, :mouse, "Saturday’s sleep", hour)
  tab.press_in(each("Night shifts", "Bus, each way"), "up")
  tab.pointer_up()
  expect sleeps(tab).last()?.contains(" 20:00 to ") == true
  tab.click("Undo")
  expect time_of(tab, "Flight home") == "Sat 08:15"
    and time_of(tab, "Saturday’s sleep") == "Sat 20:00"
}
