// "Copy to next day" on the page. copies.tests has what a copy does to a plan.
import json
import random
import test_tabs { BrowserTab, css, open_tab }
import ./copies { with_copy }
import ./ideas { Idea }
import ./original_week { at }
import ./page_helpers {
  drawn_span, drive_card, open_phone_planner, open_planner, readout, show_plan, sleeps, time_of,
}
import ./plan { Plan }
import ./plan_helpers { longest, plan_with, random_plan, random_roster, sample_with }
import ./pointer_helpers { begin_drag, drag_by, stroke }
import ./samples { sample, sample_for }
import ./swing_time { Span, hour, on_day }

with test_tabs

const button = "Copy to next day"

fn chosen_times(tab: BrowserTab) -> Text {
  ["start", "finish"].filter_map(end => time_of(tab, css(".chosen .{end}"))).join(" to ")
}

fn is_chosen_in_view(tab: BrowserTab) -> Bool {
  drawn_span(tab, css("#timeline")).covers(drawn_span(tab, css(".chosen")))
}

fn note(tab: BrowserTab) -> Text { tab.texts(css("#copy-note")).join("") }

test "a copy replaces the next day's sleep, is saved, reaches another tab, and can be undone" {
  set_time_limit(120s)
  tab = open_planner()
  other = open_tab("/")
  tab.scroll_by(css("#timeline"), 400.0, 0.0)
  drag_by(tab, :mouse, "Start of Thursday’s sleep", -30)
  drag_by(tab, :mouse, "End of Thursday’s sleep", 90)
  before = sleeps(tab)
  expect before[3..5] == ["Thu 07:00 to Thu 14:30", "Fri 07:30 to Fri 13:00"]

  tab.click(button)
  expect chosen_times(tab) == "Fri 07:00 to Fri 14:30" and tab.is_focused(button)
  after = before[..4] + [before[5], "Fri 07:00 to Fri 14:30"]
  expect sleeps(tab) == after
  expect readout(tab, "drive-home") == drive_card("Sat 10:30–11:30", "21 h", "3 h", "10 h 30 min")

  tab.click("Undo")
  expect sleeps(tab) == before and sleeps(other) == before
  tab.click("Redo")
  tab.reload()
  for showing in [tab, other] {
    expect sleeps(showing) == after
    expect readout(showing, "drive-home")
      == drive_card("Sat 10:30–11:30", "21 h", "3 h", "10 h 30 min")
  }
}

test "the keys carry a nap on for two days, and each copy is a nap of its own" {
  set_time_limit(120s)
  tab = open_planner()
  own_sample = sleeps(tab)
  naps = ["Wed", "Thu", "Fri"].map(day => "{day} 14:00 to {day} 15:30")
  tab.press_in("Add a nap, Wed 06:00–17:30", "enter")
  for _ in 0..12 { tab.press("right") }

  tab.press("enter")
  expect tab.is_focused(button) and sleeps(tab) == own_sample + naps[..1]
  tab.press("enter")
  tab.press("space")
  expect sleeps(tab) == own_sample + naps and tab.is_focused(button)
  expect readout(tab, "swing-low")[..2] == ["Thu 05:02–06:02", "Curve at 26, 6 above the sample"]
  expect readout(tab, "drive-home") == drive_card("Sat 10:30–11:30", "20 h", "3 h", "10 h")

  tab.press("ctrl+z")
  expect sleeps(tab) == own_sample + naps[..2]
  tab.press_in("Thursday’s nap", "right")
  expect sleeps(tab) == own_sample + [naps[0], "Thu 14:15 to Thu 15:45"]
  tab.press("left")
  tab.press_in("Wednesday’s nap", "delete")
  expect sleeps(tab) == own_sample + [naps[1]]
}

test "a copy replaces the whole of a longer sleep" {
  set_time_limit(120s)
  tab = open_planner()
  show_plan(tab, plan_with([Span(at(:sunday, 20, minutes: 30), 8 * hour)] + sample.sleeps[1..]))
  tab.click("Sunday’s sleep")
  tab.click(button)
  tab.click(button)
  expect sleeps(tab)[4..] == ["Mon 20:30 to Tue 04:30", "Tue 20:30 to Wed 04:30"]
  expect tab.is_visible("Add a nap, Wed 04:30–17:30")
  dip = readout(tab, "first-night-low")
  expect dip[0] == "Thu 04:19–05:19" and dip[2] == "Awake 24 h 49 min by the end"
}

test "a nap that a copy touches stays, and one Undo brings back both sleeps that it overlapped" {
  set_time_limit(120s)
  tab = open_planner()
  var spans = sample.sleeps + [Span(at(:friday, 7), 30), Span(at(:friday, 14, minutes: 30), 90)]
  spans[3].to = at(:thursday, 15)
  show_plan(tab, plan_with(spans))
  before = tab.stored(:local, "plan")
  tab.click("Thursday’s sleep")
  tab.click(button)
  expect sleeps(tab).filter(sleep => sleep.starts_with("Fri"))
    == ["Fri 07:00 to Fri 07:30", "Fri 07:30 to Fri 15:00"]
  expect tab.is_visible("Add a nap, Fri 15:00–17:30")
  row = "#nights tbody tr:nth-child(5)"
  expect tab.texts(css("{row} > :is(:nth-child(1), :nth-child(4))")) == ["Thursday", "8 h"]

  tab.click("Undo")
  expect tab.stored(:local, "plan") == before and tab.is_disabled("Undo")
  expect sleeps(tab).filter(sleep => sleep.starts_with("Fri"))
    == ["Fri 07:30 to Fri 13:00", "Fri 07:00 to Fri 07:30", "Fri 14:30 to Fri 16:00"]
}

test "a copy that's already there is only chosen and shown, and only a sleep can be copied" {
  tab = open_planner()
  expect not tab.is_visible(button)
  tab.click("Thursday’s sleep")
  tab.click(button)
  expect chosen_times(tab) == "Fri 07:30 to Fri 13:00" and is_chosen_in_view(tab)
  expect tab.is_disabled("Back to the sample") and tab.is_disabled("Undo")
  tab.click("Flight home")
  expect not tab.is_visible(button)
}

test "on a phone, five taps in one place carry a sleep through seven nights" {
  set_time_limit(240s)
  tab = open_phone_planner(width: 340, height: 700)
  for setting in ["Day shifts", "Night shifts"] { tab.type(setting, "7") }

  tab.tap("Tuesday’s sleep, day 9")
  for _ in 0..8 { tab.tap("Up later") }

  tab.focus(button)
  place = tab.bounding_box(button)
  for number in 10..=14 {
    tab.tap(button)
    expect drawn_span(tab, css(".chosen")) == Span(on_day(number, 7, minutes: 30), 450)
    expect is_chosen_in_view(tab) and tab.bounding_box(button) == place
  }

  saved = json.decode<Plan>(tab.stored(:local, "plan") else panic("nothing is saved"))
  expect saved.is_same_as(Idea.longer_days.applied_to(sample_for(longest)))
  expect readout(tab, "drive-home")
    == drive_card("Mon, day 15, 10:30–11:30", "20 h 30 min", "3 h 30 min", "11 h")
}

test "a copy that has no room isn't made, and the button says why and keeps the focus" {
  set_time_limit(120s)
  tab = open_planner()
  before = sleeps(tab)
  tab.click("Thursday’s sleep")
  expect note(tab) == "" and tab.is_enabled(button)
  tab.click(button)
  expect tab.is_focused(button) and tab.is_disabled(button)

  for (name, reason) in [
    ("Tuesday’s sleep", "A copy would overlap a shift or its bus."),
    ("Friday’s sleep", "A copy would overlap the trip home."),
    ("Saturday’s sleep", "A copy would run past the timeline’s end."),
  ] {
    tab.click(name)
    chosen = chosen_times(tab)
    tab.press_in(button, "enter")
    stroke(tab, :mouse, button)
    expect note(tab) == reason and chosen_times(tab) == chosen and tab.is_focused(button)
    expect sleeps(tab) == before and time_of(tab, "Flight home") == "Sat 08:00"
    expect tab.is_disabled("Undo")
  }
}

test "Enter goes to the button from any part of a sleep, and copies nothing however long it's held" {
  set_time_limit(120s)
  tab = open_planner()
  for part in ["Start of ", "", "End of "] {
    tab.focus("{part}Monday’s sleep")
    tab.key_down("enter")
    tab.key_repeat("enter")
    tab.key_up("enter")
    expect tab.is_focused(button) and chosen_times(tab) == "Mon 21:30 to Tue 04:30"
    expect tab.is_disabled("Undo")
  }

  tab.press_in("Flight home", "enter")
  expect tab.is_focused("Flight home")
}

test "Enter reaches the button after an Undo has left the focused sleep unchosen" {
  tab = open_planner()
  tab.press_in("Thursday’s sleep", "right")
  for key in ["ctrl+z", "enter", "enter"] { tab.press(key) }

  expect chosen_times(tab) == "Fri 07:30 to Fri 13:00" and tab.is_focused(button)
}

test "a copy that's already there leaves Redo and the notice of lost sleep alone" {
  set_time_limit(120s)
  tab = open_planner()
  show_plan(tab, sample_with(Span(at(:wednesday, 17), 30)))
  tab.type("Bus, each way", "45\u{a0}min")
  tab.click("Thursday’s sleep")
  tab.click(button)
  expect tab.texts(css("#sleep-lost")) == ["15 min of sleep was lost."]

  tab.click("Monday’s sleep")
  tab.click(button)
  expect tab.texts(css("#sleep-lost")).join("") == ""
  tab.click("Undo")
  tab.click("Thursday’s sleep")
  tab.click(button)
  expect tab.is_enabled("Redo")
}

test "a copy in the middle of a drag abandons it, and takes the sleep as it was" {
  tab = open_planner()
  before = sleeps(tab)
  begin_drag(tab, :mouse, "Monday’s sleep", hour)
  expect chosen_times(tab) == "Mon 22:30 to Tue 05:30"
  tab.press_in(button, "enter")
  tab.pointer_up()
  expect sleeps(tab) == before[..2] + before[3..] + ["Tue 21:30 to Wed 04:30"]
  tab.click("Undo")
  expect sleeps(tab) == before and tab.is_disabled("Undo")
}

test "on drawn rosters and plans, one Undo brings back exactly the plan before a copy" {
  set_time_limit(240s)
  tab = open_planner()
  var rng = random.new(5), changes = 0
  for _ in 0..8 {
    roster = random_roster(edit rng)
    plan = random_plan(edit rng, roster: roster)
    for index in 0..plan.sleeps.size {
      copied = with_copy(plan, index) else continue
      if copied.plan == plan { continue }
      show_plan(tab, plan)
      tab.press_in(css("#sleep-{index}"), "enter")
      tab.press("enter")
      expect tab.stored(:local, "plan") == json.encode(copied.plan) and is_chosen_in_view(tab)
      tab.press("ctrl+z")
      expect tab.stored(:local, "plan") == json.encode(plan) and tab.is_disabled("Undo")
      changes += 1
      break
    }
  }

  expect changes >= 6
}

test "at any width, the button stays put as the day's name changes, and nothing covers it" {
  set_time_limit(240s)
  tab = open_planner()
  show_plan(tab, sample_for(longest))
  for width in [320, 390, 704, 1024, 1280] {
    tab.resize(width, 800)
    tab.press_in("Tuesday’s sleep, day 9", "enter")
    place = tab.bounding_box(button)
    for _ in 0..5 {
      tab.press("enter")
      expect tab.bounding_box(button) == place
    }

    expect note(tab) != "" and not tab.overflows_horizontally(css("#inspector"))
    boxes = tab.bounding_boxes(css("#inspector :is(h3, button, output, p), #planner dl"))
    for i, box in boxes { expect not boxes[..i].any(other => other.overlaps(box)) }
  }
}
