import test_tabs { BrowserTab, css, open_tab }
import ./ideas { Idea }
import ./page_helpers { open_planner, sleeps, time_of }
import ./pointer_helpers { begin_drag, drag_by }

with test_tabs

test "a drag is one step to undo and redo, and a click is none" {
  tab = open_planner()
  tab.click("Thursday’s sleep")
  expect tab.is_disabled("Undo")
  drag_by(tab, :mouse, "Thursday’s sleep", 120)
  tab.click("Undo")
  expect time_of(tab, "Thursday’s sleep") == "Thu 07:30" and tab.is_disabled("Undo")
  tab.click("Redo")
  expect time_of(tab, "Thursday’s sleep") == "Thu 09:30" and tab.is_disabled("Redo")
}

test "going back to the sample can be undone" {
  tab = open_planner()
  tab.press_in("Flight home", "right")
  tab.click("Back to the sample")
  expect time_of(tab, "Flight home") == "Sat 08:00"
  tab.click("Undo")
  expect time_of(tab, "Flight home") == "Sat 08:15"
}

test "trying an idea that's already in the plan leaves Redo alone" {
  tab = open_planner()
  tab.click("Nap before the first night")
  tab.click("Sleep longer by day")
  tab.press_in("Flight home", "right")
  tab.click("Undo")
  tab.click("Nap before the first night")
  expect tab.is_enabled("Redo")
}

test "a plan that's been put back by hand is the sample" {
  tab = open_planner()
  tab.click("Sleep longer by day")
  drag_by(tab, :mouse, "End of Thursday’s sleep", -120)
  expect tab.is_enabled("Back to the sample")
  drag_by(tab, :mouse, "End of Friday’s sleep", -120)
  expect tab.is_disabled("Back to the sample")
}

test "an idea lets go of the chosen sleep, whose index may now be another's" {
  tab = open_planner()
  tab.click("Tuesday’s sleep")
  expect tab.is_visible("Remove")
  tab.click("Stay up, then sleep in")
  expect not tab.is_visible("Remove")
}

test "Delete after an Undo doesn't remove the sleep that came back" {
  tab = open_planner()
  tab.press_in("Tuesday’s sleep", "delete")
  tab.click("Thursday’s sleep")
  tab.press("ctrl+z")
  tab.press("delete")
  expect tab.is_visible("Tuesday’s sleep")
}

test "the plan outlasts a reload" {
  tab = open_planner()
  tab.press_in("Flight home", "right")
  tab.reload()
  expect time_of(tab, "Flight home") == "Sat 08:15"
}

test "another tab's change ends this one's drag, and its history" {
  tab = open_planner()
  tab.click("Add a nap, Wed 06:00–17:30")
  other = open_tab("/")
  begin_drag(tab, :mouse, "Wednesday’s nap", 60)
  other.click("Back to the sample")
  tab.pointer_up()
  expect tab.count(css(".block.sleep")) == 6 and tab.is_disabled("Undo")
}

// A tab that's frozen in the background doesn't hear of other tabs' saves.
test "a tab that missed another's save doesn't erase it" {
  tab = open_planner()
  tab.hide()
  tab.store(:local, "plan", `{"sleeps":[{"from":0,"to":600}],"flight":8040}`, is_heard: false)
  tab.show()
  tab.press_in("Flight home", "right")
  tab.reload()
  expect tab.count(css(".block.sleep")) == 1
}

type Edit = drag | nudge | nap | next_day | remove | idea | reset | setting | original | undo | redo

fn make_edit(tab: BrowserTab, kind: Edit) {
  match kind {
    :drag => drag_by(tab, :mouse, "Tuesday’s sleep", 60)
    :nudge => tab.press_in("Flight home", "right")
    :nap => tab.press_in("Add a nap, Thu 13:00–17:30", "enter")
    :next_day => {
      tab.click("Monday’s sleep")
      tab.click("Copy to next day")
    }
    :remove => tab.press_in("Monday’s sleep", "delete")
    :idea => tab.click("Sleep longer by day")
    :reset => tab.click("Back to the sample")
    :setting => tab.type("Night shifts", "4")
    :original => tab.click("Original roster")
    :undo => tab.click("Undo")
    :redo => tab.click("Redo")
  }
}

// Every kind of edit is open after this.
fn open_with_history() -> BrowserTab {
  tab = open_planner()
  tab.press_in("Flight home", "right")
  tab.press("right")
  tab.click("Undo")
  tab
}

fn nights(tab: BrowserTab) -> List<Text> { tab.texts(css("#nights tbody tr")) }

test "every step of Undo shows a change, whichever idea is tried again after whichever other" {
  set_time_limit(120s)
  tab = open_planner()
  repeated = Idea.all[each(0..Idea.all.size)]
  var seen: List<List<Text>> = [nights(tab)]
  for other in Idea.all {
    for idea in [repeated, other] {
      tab.click(idea.label)
      if seen.last() != nights(tab) { seen.push(nights(tab)) }
    }
  }

  expect seen.size == Idea.all.size + 1
  for earlier in reverse seen[..seen.size - 1] {
    tab.click("Undo")
    expect nights(tab) == earlier
  }

  expect tab.is_disabled("Undo")
}

test "no edit replaces a saved plan that this tab hasn't shown, and the tab catches up instead" {
  set_time_limit(120s)
  tab = open_with_history()
  unseen = `{"sleeps":[{"from":0,"to":600}],"flight":8040}`
  tab.store(:local, "plan", unseen, is_heard: false)
  make_edit(tab, Edit.all[each(0..Edit.all.size)])
  expect tab.stored(:local, "plan") == unseen
  expect tab.count(css(".block.sleep")) == 1 and tab.is_disabled("Undo") and tab.is_disabled("Redo")
  expect tab.value("Night shifts") == "3"

  tab.press_in("Flight home", "right")
  settings = `{"days":2,"nights":3,"day_start":360,"bus_length":30,"drive_length":60}`
  expect tab.stored(:local, "plan")
    == `{"sleeps":[{"from":0,"to":600}],"flight":8055,"roster":` + settings + "}"
}

// Focuses each sleep in turn, and then has the plan change under it, and change back.
fn expect_focus_never_strays(tab: BrowserTab, change: fn(), change_back: fn()) {
  for name in ["Sunday’s sleep", "End of Thursday’s sleep", "Start of Saturday’s sleep"] {
    tab.focus(name)
    change()
    expect tab.is_focused(name) or tab.is_focused("The week’s timeline")
    tab.focus(name)
    change_back()
    expect tab.is_focused(name) or tab.is_focused("The week’s timeline")
  }
}

test "no Undo or Redo hands the focus from one sleep to another" {
  set_time_limit(120s)
  tab = open_planner()
  tab.click("Stay up, then sleep in")
  make_edit(tab, each(Edit.nudge, :nap, :next_day, :remove, :idea, :reset, :original))
  expect_focus_never_strays(tab, () => tab.press("ctrl+z"), () => tab.press("ctrl+shift+z"))
}

test "from any point in the history, and after any idle presses, the focus stays with its sleep" {
  set_time_limit(120s)
  (undone, idle_presses) = (each(0..=3), each(0..=2))
  tab = open_planner()
  tab.click("Nap before the first night")

  // Each of these gives Friday's sleep another place among the rest.
  for day in ["Sunday", "Monday", "Tuesday"] { tab.press_in("{day}’s sleep", "delete") }

  for _ in 0..undone { tab.press("ctrl+z") }

  // An idea that's already in the plan changes nothing, and leaves the steps to redo.
  for _ in 0..idle_presses { tab.click("Nap before the first night") }

  for key in List.filled(undone, "ctrl+shift+z") + List.filled(4, "ctrl+z") {
    tab.press_in("Friday’s sleep", key)
    expect tab.is_focused("Friday’s sleep") or tab.is_focused("The week’s timeline")
  }

  expect tab.is_disabled("Undo")
}

test "Delete after a Redo removes no sleep that the reader didn't pick" {
  set_time_limit(120s)
  tab = open_planner()
  tab.resize(1280, 800)
  tab.click("Nap before the first night")
  tab.click("Monday’s sleep")
  for key in ["delete", "ctrl+z"] { tab.press(key) }

  tab.click("Nap before the first night")
  tab.click("Thursday’s sleep")
  for key in ["ctrl+shift+z", "delete"] { tab.press(key) }

  expect sleeps(tab).filter(sleep => sleep != "Thu 07:30 to Thu 13:00") == [
    "Sun 21:30 to Mon 04:30",
    "Tue 21:30 to Wed 06:00",
    "Fri 07:30 to Fri 13:00",
    "Sat 20:00 to Sun 07:00",
    "Wed 14:00 to Wed 16:00",
  ]
}

test "no change in another tab hands the focus from one sleep to another" {
  set_time_limit(120s)
  tab = open_planner()
  other = open_tab("/")
  other.press_in("Monday’s sleep", "delete")
  expect_focus_never_strays(tab, () => other.click("Undo"), () => other.click("Redo"))
}

test "the keys stay with a sleep while its moves are undone and redone" {
  tab = open_planner()
  tab.press_in("Thursday’s sleep", "right")
  for key in ["right", "ctrl+z", "ctrl+z", "ctrl+shift+z", "right"] { tab.press(key) }

  expect time_of(tab, "Thursday’s sleep") == "Thu 08:00"
}

test "a saved plan that sleeps through a shift gives way to the sample" {
  tab = open_planner()
  tab.store(:local, "plan", `{"sleeps":[{"from":0,"to":600}],"flight":8040}`)
  expect tab.count(css(".block.sleep")) == 1
  tab.store(:local, "plan", `{"sleeps":[{"from":0,"to":900}],"flight":8040}`)
  tab.reload()
  expect tab.count(css(".block.sleep")) == 6
}

test "a saved plan that breaks any other rule gives way too" {
  set_time_limit(120s)
  tab = open_planner()
  broken: List<Text> = [
    `{"sleeps":[{"from":0,"to":300},{"from":299,"to":600}],"flight":8100}`,
    `{"sleeps":[{"from":8309,"to":8400}],"flight":8100}`,
    `{"sleeps":[{"from":300,"to":0}],"flight":8100}`,
    `{"sleeps":[{"from":0,"to":14}],"flight":8100}`,
    `{"sleeps":[{"from":10000,"to":10081}],"flight":8100}`,
    `{"sleeps":[],"flight":7949}`,
    `{"sleeps":[],"flight":9223372036854775807}`,
  ]
  for text in broken {
    tab.store(:local, "plan", `{"sleeps":[],"flight":8100}`)
    tab.store(:local, "plan", text)

    // An open page stays with the last plan that it could read.
    expect tab.count(css(".block.sleep")) == 0 and time_of(tab, "Flight home") == "Sat 09:00"
    tab.reload()
    expect tab.count(css(".block.sleep")) == 6 and time_of(tab, "Flight home") == "Sat 08:00"
  }
}

test "a saved plan that can't be read doesn't cost an open page its own" {
  tab = open_planner()
  tab.click("Nap before the first night")
  tab.store(:local, "plan", "damaged", is_heard: each(true, false))
  tab.press_in("Flight home", "right")
  tab.reload()
  expect tab.is_visible("Wednesday’s nap") and time_of(tab, "Flight home") == "Sat 08:15"
}

test "the roster still works when nothing can be saved" {
  tab = open_planner()
  tab.set_storage_full(true)
  tab.press_in("Flight home", "right")
  tab.press("right")
  expect time_of(tab, "Flight home") == "Sat 08:30"
  tab.click("Undo")
  expect time_of(tab, "Flight home") == "Sat 08:15"

  tab.set_storage_full(false)
  tab.click("Redo")
  tab.reload()
  expect time_of(tab, "Flight home") == "Sat 08:30"
}

test "Undo and Redo bring back each roster together with its plan, exactly" {
  set_time_limit(120s)
  tab = open_planner()
  var versions = List<(Text?, List<Text>)>()
  for (target, choice) in [
    ("Stay up, then sleep in", ""),
    ("Drive home", "5\u{a0}h"),
    ("Sleep, then fly", ""),
    ("Bus, each way", "1\u{a0}h"),
    ("Day shifts", "7"),
    ("Nap before the first night", ""),
    ("Day shift starts", "07:45"),
    ("Night shifts", "1"),
    ("Original roster", ""),
  ] {
    if choice == "" { tab.click(target) } else { tab.type(target, choice) }
    versions.push((tab.stored(:local, "plan"), nights(tab)))
  }

  for earlier in reverse versions[..versions.size - 1] {
    tab.click("Undo")
    expect (tab.stored(:local, "plan"), nights(tab)) == earlier
  }

  for later in versions[1..] {
    tab.click("Redo")
    expect (tab.stored(:local, "plan"), nights(tab)) == later
  }
}
