import random
import test_tabs { css }
import ./original_week { at }
import ./page_helpers { drive_card, open_planner, readout, show_plan }
import ./plan { Plan }
import ./plan_helpers { plan_with, random_plan, random_roster, sample_with }
import ./pointer_helpers { begin_drag, drag_by }
import ./roster { original }
import ./samples { sample }
import ./swing_time { Span, hour }

with test_tabs

// These came from a separate floating-point version of the model.
test "the sample plan's figures" {
  tab = open_planner()
  first_night: List<Text> = [
    "Thu 04:48–05:48",
    "Curve at 20, as in the sample",
    "Awake 23 h 48 min by the end",
  ]
  expect readout(tab, "swing-low") == first_night and readout(tab, "first-night-low") == first_night
  expect tab.texts(css("#swing .pin")) == ["20", "24", "23"]
}

test "the sample's drive counts only the part of a sleep that's in its 24 or 48 hours" {
  tab = open_planner()
  expect readout(tab, "drive-home")
    == drive_card("Sat 10:30–11:30", "22 h 30 min", "1 h 30 min", "7 h")
}

test "a later flight without the camp sleep doesn't read as the better drive" {
  tab = open_planner()
  tab.click("Sleep, then fly")
  expect readout(tab, "drive-home")
    == drive_card("Sat 17:30–18:30", "5 h 30 min", "5 h 30 min", "11 h")
  tab.press_in(css("#sleep-6"), "delete")
  expect readout(tab, "drive-home")
    == drive_card("Sat 17:30–18:30", "29 h 30 min", "0 h", "5 h 30 min")
}

test "the shortest nap resets the hours awake, and adds only itself to the sleep" {
  tab = open_planner()
  nap = Span(at(:saturday, 7), 15)
  show_plan(tab, sample_with(nap))
  expect readout(tab, "drive-home")
    == drive_card("Sat 10:30–11:30", "4 h 15 min", "1 h 45 min", "7 h 15 min")
}

test "the latest flight's drive ends with the week" {
  tab = open_planner()
  show_plan(tab, plan_with(sample.sleeps, flight: at(:sunday, 14)))
  drag_by(tab, :mouse, "Flight home", hour)
  expect readout(tab, "drive-home") == drive_card("Sun 17:00–18:00", "11 h", "11 h", "11 h")
}

test "the drive's figures follow a drag before it's let go" {
  tab = open_planner()
  begin_drag(tab, :mouse, "Flight home", hour)
  expect readout(tab, "drive-home") == drive_card("Sat 11:30–12:30", "23 h 30 min", "30 min", "6 h")
}

// A plain model of the card, which goes by the plan's sleeps and never looks at the curve.
fn expected_drive_card(plan: Plan) -> List<Text> {
  home = plan.flight + 150 + plan.roster.drive_length
  earlier = plan.sleeps.filter(sleep => sleep.to <= home)
  woke = earlier.map(sleep => sleep.to).max() else (-12 * hour)
  slept = [24, 48].map(hours => {
    earlier.sum(sleep => max(0, sleep.to - max(sleep.from, home - hours * hour)))
  })

  drive_card(
    words.day_and_times(plan.roster, Span { from: plan.flight + 150, to: home }),
    words.duration(home - woke),
    words.duration(slept[0]),
    words.duration(slept[1]),
  )
}

test "whatever the plan, the drive card has its times, hours awake and sleep, and nothing else" {
  set_time_limit(120s)
  tab = open_planner()
  var rng = random.new(1)
  is_original = each(true, false)
  for _ in 0..40 {
    plan =
      random_plan(edit rng, roster: if is_original { original } else { random_roster(edit rng) })
    show_plan(tab, plan)
    expect readout(tab, "drive-home") == expected_drive_card(plan)
  }
}
