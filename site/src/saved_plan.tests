// Saving the plan, reading back an old or impossible one, and sharing it with other tabs.
import test_tabs { BrowserTab, css, open_tab }
import ./edit_helpers { Edit, make_edit }
import ./page_helpers { open_planner, readout, time_of }
import ./pointer_helpers { begin_drag }

with test_tabs

test "the plan outlasts a reload" {
  tab = open_planner()
  tab.press_in("Flight home", "right")
  tab.reload()
  expect time_of(tab, "Flight home") == "Sat 08:15"
}

test "the roster still works when nothing can be saved" {
  tab = open_planner()
  tab.set_storage_full(true)
  tab.press_in("Flight home", "right")
  tab.press("right")
  expect time_of(tab, "Flight home") == "Sat 08:30"
  tab.click("Undo")
  expect time_of(tab, "Flight home") == "Sat 08:15"

  tab.set_storage_full(false)
  tab.click("Redo")
  tab.reload()
  expect time_of(tab, "Flight home") == "Sat 08:30"
}

test "a plan that was saved without a roster opens on the original" {
  tab = open_planner()
  tab.store(:local, "plan", `{"sleeps":[{"from":4080,"to":4200}],"flight":8040}`, is_heard: false)
  tab.reload()
  expect time_of(tab, "Wednesday’s nap") == "Wed 14:00"
  expect time_of(tab, "End of Wednesday’s nap") == "Wed 16:00"
  expect tab.count(css(".strip")) == 7 and tab.count(css(".block.work")) == 5
}

test "a saved plan that sleeps through a shift gives way to the sample" {
  tab = open_planner()
  tab.store(:local, "plan", `{"sleeps":[{"from":0,"to":600}],"flight":8040}`)
  expect tab.count(css(".block.sleep")) == 1
  tab.store(:local, "plan", `{"sleeps":[{"from":0,"to":900}],"flight":8040}`)
  tab.reload()
  expect tab.count(css(".block.sleep")) == 6
}

test "a saved plan that breaks any other rule gives way too" {
  set_time_limit(120s)
  tab = open_planner()
  broken: List<Text> = [
    `{"sleeps":[{"from":0,"to":300},{"from":299,"to":600}],"flight":8100}`,
    `{"sleeps":[{"from":8309,"to":8400}],"flight":8100}`,
    `{"sleeps":[{"from":300,"to":0}],"flight":8100}`,
    `{"sleeps":[{"from":0,"to":14}],"flight":8100}`,
    `{"sleeps":[{"from":10000,"to":10081}],"flight":8100}`,
    `{"sleeps":[],"flight":7949}`,
    `{"sleeps":[],"flight":9223372036854775807}`,
  ]
  for text in broken {
    tab.store(:local, "plan", `{"sleeps":[],"flight":8100}`)
    tab.store(:local, "plan", text)

    // An open page stays with the last plan that it could read.
    expect tab.count(css(".block.sleep")) == 0 and time_of(tab, "Flight home") == "Sat 09:00"
    tab.reload()
    expect tab.count(css(".block.sleep")) == 6 and time_of(tab, "Flight home") == "Sat 08:00"
  }
}

fn saved_text(settings: [Int], sleeps: Str, flight: Int) -> Text {
  [days, nights, start, bus, drive] = settings else panic("there are five")
  roster = "\"days\":{days},\"nights\":{nights},\"day_start\":{start}"
    + ",\"bus_length\":{bus},\"drive_length\":{drive}"
  "\{\"sleeps\":[{sleeps}],\"flight\":{flight},\"roster\":\{{roster}}}"
}

test "an impossible saved roster or plan gives way to the original and its sample" {
  set_time_limit(120s)
  tab = open_planner()
  from_half_past_six = `{"from":5070,"to":5400}`
  for text in [
    saved_text([2, 8, 360, 30, 60], "", 15240),
    saved_text([0, 5, 360, 30, 60], "", 8040),
    saved_text([2, 3, 225, 30, 60], "", 8040),
    saved_text([2, 3, 361, 30, 60], "", 8040),
    saved_text([2, 3, 360, 20, 60], "", 8040),
    saved_text([2, 3, 360, 75, 60], "", 8040),
    saved_text([2, 3, 360, 30, 0], "", 8040),
    saved_text([2, 3, 360, 30, 315], "", 8040),
    saved_text([2, 3, 360, 60, 60], from_half_past_six, 8040),
    saved_text([2, 4, 360, 30, 60], "", 8040),
  ] {
    tab.store(:local, "plan", saved_text([2, 3, 360, 30, 120], from_half_past_six, 8040))
    expect readout(tab, "drive-home")[0] == "Sat 10:30–12:30"
    tab.store(:local, "plan", text)
    tab.reload()
    expect tab.count(css(".block.sleep")) == 6 and tab.is_disabled("Back to the sample")
    expect time_of(tab, "Thursday’s sleep") == "Thu 07:30"
    expect readout(tab, "drive-home")[0] == "Sat 10:30–11:30"
  }
}

test "a saved plan that can't be read doesn't cost an open page its own" {
  tab = open_planner()
  tab.click("Nap before the first night")
  tab.store(:local, "plan", "damaged", is_heard: each(true, false))
  tab.press_in("Flight home", "right")
  tab.reload()
  expect tab.is_visible("Wednesday’s nap") and time_of(tab, "Flight home") == "Sat 08:15"
}

test "another tab's change ends this one's drag, and its history" {
  tab = open_planner()
  tab.click("Add a nap, Wed 06:00–17:30")
  other = open_tab("/")
  begin_drag(tab, :mouse, "Wednesday’s nap", 60)
  other.click("Back to the sample")
  tab.pointer_up()
  expect tab.count(css(".block.sleep")) == 6 and tab.is_disabled("Undo")
}

// A tab that's frozen in the background doesn't hear of other tabs' saves.
test "a tab that missed another's save doesn't erase it" {
  tab = open_planner()
  tab.hide()
  tab.store(:local, "plan", `{"sleeps":[{"from":0,"to":600}],"flight":8040}`, is_heard: false)
  tab.show()
  tab.press_in("Flight home", "right")
  tab.reload()
  expect tab.count(css(".block.sleep")) == 1
}

// Every kind of edit is open after this.
fn open_with_history() -> BrowserTab {
  tab = open_planner()
  tab.press_in("Flight home", "right")
  tab.press("right")
  tab.click("Undo")
  tab
}

test "no edit replaces a saved plan that this tab hasn't shown, and the tab catches up instead" {
  set_time_limit(120s)
  tab = open_with_history()
  unseen = `{"sleeps":[{"from":0,"to":600}],"flight":8040}`
  tab.store(:local, "plan", unseen, is_heard: false)
  make_edit(tab, Edit.all[each(0..Edit.all.size)])
  expect tab.stored(:local, "plan") == unseen
  expect tab.count(css(".block.sleep")) == 1 and tab.is_disabled("Undo") and tab.is_disabled("Redo")
  expect tab.value("Night shifts") == "3"

  tab.press_in("Flight home", "right")
  settings = `{"days":2,"nights":3,"day_start":360,"bus_length":30,"drive_length":60}`
  expect tab.stored(:local, "plan")
    == `{"sleeps":[{"from":0,"to":600}],"flight":8055,"roster":` + settings + "}"
}
