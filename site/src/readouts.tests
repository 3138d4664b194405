// The drive card, whose figures were worked out by hand.
import test_tabs { css }
import ./helpers { open_planner, readout }

with test_tabs

fn drive_card(times: Str, awake: Str, in_24_hours: Str, in_48_hours: Str) -> List<Text> {
  [
    times,
    "Awake {awake} by the end",
    "Slept {in_24_hours} in the last 24 hours",
    "Slept {in_48_hours} in the last 48 hours",
  ]
}

test "a later flight without the camp sleep doesn't read as the better drive" {
  tab = open_planner()
  tab.click("Sleep, then fly")
  tab.press_in(css("#sleep-6"), "delete")
  expect readout(tab, "drive-home")
    == drive_card("Sat 17:30–18:30", "29 h 30 min", "0 h", "5 h 30 min")
}

test "the hint says what the camp sleep does, with it there or removed" {
  tab = open_planner()
  hint = "A sleep at camp lets out pressure before the trip. Waiting up only adds hours awake."
  tab.click("Sleep, then fly")
  expect tab.texts(css("#hint")) == [hint]
  tab.press_in(css("#sleep-6"), "delete")
  expect tab.texts(css("#hint")) == [hint]
}
