// The chosen block's heading and buttons. Copying is in copy_button.tests.
import test_tabs { css }
import ./page_helpers { heading, open_planner, readout, sleeps }

with test_tabs

test "the buttons change the chosen block" {
  tab = open_planner()
  tab.click("Thursday’s sleep")
  tab.click("Bed earlier")
  tab.click("Up later")
  expect tab.texts(css("#inspector :is(h3, output)"))
    == ["Thursday’s sleep, 6 h", "Bed 07:15", "Up 13:15"]
  tab.click("Remove")
  expect not tab.is_visible("Thursday’s sleep")

  tab.click("Flight home")
  tab.click("Flight later")
  expect readout(tab, "drive-home")[0] == "Sat 10:45–11:45"
  expect tab.texts(css("#inspector :is(output, p)"))
    == ["Flight 08:15", "Then an hour’s drive, home at 11:45."]
}

test "the last sleep of all can be removed" {
  tab = open_planner()
  for index in reverse 0..6 {
    tab.click(css("#sleep-{index}"))
    tab.click("Remove")
  }

  expect readout(tab, "swing-low")[1] == "Curve at 0, 20 below the sample"
}

test "a sleep of three hours or less is a nap" {
  tab = open_planner()
  tab.click("Thursday’s sleep")
  for _ in 0..9 { tab.click("Up earlier") }

  expect heading(tab) == "Thursday’s sleep, 3 h 15 min"
  tab.click("Up earlier")
  expect heading(tab) == "Thursday’s nap, 3 h"
}

test "a sleep that starts before 05:00 is named for the evening before" {
  set_time_limit(120s)
  tab = open_planner()
  tab.click("Tuesday’s sleep")
  for _ in 0..29 { tab.click("Bed later") }

  expect sleeps(tab)[2] == "Wed 04:45 to Wed 06:00"
  expect heading(tab) == "Tuesday’s nap, 1 h 15 min"
  tab.click("Bed later")
  expect heading(tab) == "Wednesday’s nap, 1 h"
}
