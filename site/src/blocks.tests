import test_tabs { css }
import ./helpers { drag_by, drawn_span, open_planner, pull, readout, time_of }
import ./week { at }

with test_tabs

test "dragging Tuesday's sleep later moves the first night's dip later" {
  tab = open_planner()
  drag_by(tab, "Tuesday’s sleep", 210)
  expect drawn_span(tab, "Tuesday’s sleep") == Span(at(:wednesday, 1), 510)
  expect readout(tab, "first-night-low")
    == ["Thu 05:47–06:47", "Curve at 23, 3 above the sample", "Awake 21 h 17 min by the end"]
  expect readout(tab, "drive-home")[1] == "Curve at 26, 3 below the sample"
}

test "each end of a sleep moves by itself, and stops at the bus" {
  tab = open_planner()
  drag_by(tab, "Start of Thursday’s sleep", -300)
  expect drawn_span(tab, "Thursday’s sleep") == Span(at(:thursday, 6, minutes: 30), 390)
  drag_by(tab, "End of Tuesday’s sleep", 120)
  expect drawn_span(tab, "Tuesday’s sleep") == Span(at(:tuesday, 21, minutes: 30), 630)
}

test "the drive home moves with the flight" {
  tab = open_planner()
  drag_by(tab, "Flight home", 180)
  expect readout(tab, "drive-home")[0] == "Sat 13:30–14:30"
  expect readout(tab, "drive-home")[2] == "Awake 25 h 30 min by the end"
}

test "the figures follow a drag, and Escape takes it back" {
  tab = open_planner()
  pull(tab, "Tuesday’s sleep", 210)
  expect readout(tab, "first-night-low")[0] == "Thu 05:47–06:47"
  tab.press("escape")
  tab.pointer_up()
  expect readout(tab, "first-night-low")[0] == "Thu 04:48–05:48"
}

test "a touch that's interrupted changes nothing" {
  tab = open_planner()
  tab.finger_down("Tuesday’s sleep", 50.0, 20.0)
  tab.finger_move("Tuesday’s sleep", 104.0, 20.0)
  expect time_of(tab, "Tuesday’s sleep") == "Tue 23:30"
  tab.cancel_touch()
  expect time_of(tab, "Tuesday’s sleep") == "Tue 21:30"
}

test "a second finger doesn't take over a drag" {
  tab = open_planner()
  tab.finger_down("Tuesday’s sleep", 50.0, 20.0)
  tab.finger_move("Tuesday’s sleep", 104.0, 20.0)
  tab.finger_down("Start of Thursday’s sleep", 6.0, 20.0, finger: 2)
  tab.finger_move("Start of Thursday’s sleep", 60.0, 20.0, finger: 2)
  tab.finger_up(finger: 2)
  tab.finger_up()
  expect time_of(tab, "Tuesday’s sleep") == "Tue 23:30"
  expect time_of(tab, "Thursday’s sleep") == "Thu 07:30"
}
