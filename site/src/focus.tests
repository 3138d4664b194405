// The focus never passes from one sleep to another, since Delete would then remove the wrong one.
// numbering.stet sees to that.
import test_tabs { BrowserTab, open_tab }
import ./edit_helpers { Edit, make_edit }
import ./page_helpers { open_planner, sleeps, time_of }

with test_tabs

// Focuses each sleep in turn, and then has the plan change under it, and change back.
fn expect_focus_never_strays(tab: BrowserTab, change: fn(), change_back: fn()) {
  for name in ["Sunday’s sleep", "End of Thursday’s sleep", "Start of Saturday’s sleep"] {
    tab.focus(name)
    change()
    expect tab.is_focused(name) or tab.is_focused("The week’s timeline")
    tab.focus(name)
    change_back()
    expect tab.is_focused(name) or tab.is_focused("The week’s timeline")
  }
}

test "no Undo or Redo hands the focus from one sleep to another" {
  set_time_limit(120s)
  tab = open_planner()
  tab.click("Stay up, then sleep in")
  make_edit(tab, each(Edit.nudge, :nap, :next_day, :remove, :idea, :reset, :original))
  expect_focus_never_strays(tab, () => tab.press("ctrl+z"), () => tab.press("ctrl+shift+z"))
}

test "from any point in the history, and after any idle presses, the focus stays with its sleep" {
  set_time_limit(120s)
  (undone, idle_presses) = (each(0..=3), each(0..=2))
  tab = open_planner()
  tab.click("Nap before the first night")

  // Each of these gives Friday's sleep another place among the rest.
  for day in ["Sunday", "Monday", "Tuesday"] { tab.press_in("{day}’s sleep", "delete") }

  for _ in 0..undone { tab.press("ctrl+z") }

  // An idea that's already in the plan changes nothing, and leaves the steps to redo.
  for _ in 0..idle_presses { tab.click("Nap before the first night") }

  for key in List.filled(undone, "ctrl+shift+z") + List.filled(4, "ctrl+z") {
    tab.press_in("Friday’s sleep", key)
    expect tab.is_focused("Friday’s sleep") or tab.is_focused("The week’s timeline")
  }

  expect tab.is_disabled("Undo")
}

test "Delete after an Undo doesn't remove the sleep that came back" {
  tab = open_planner()
  tab.press_in("Tuesday’s sleep", "delete")
  tab.click("Thursday’s sleep")
  tab.press("ctrl+z")
  tab.press("delete")
  expect tab.is_visible("Tuesday’s sleep")
}

test "Delete after a Redo removes no sleep that the reader didn't pick" {
  set_time_limit(120s)
  tab = open_planner()
  tab.resize(1280, 800)
  tab.click("Nap before the first night")
  tab.click("Monday’s sleep")
  for key in ["delete", "ctrl+z"] { tab.press(key) }

  tab.click("Nap before the first night")
  tab.click("Thursday’s sleep")
  for key in ["ctrl+shift+z", "delete"] { tab.press(key) }

  expect sleeps(tab).filter(sleep => sleep != "Thu 07:30 to Thu 13:00") == [
    "Sun 21:30 to Mon 04:30",
    "Tue 21:30 to Wed 06:00",
    "Fri 07:30 to Fri 13:00",
    "Sat 20:00 to Sun 07:00",
    "Wed 14:00 to Wed 16:00",
  ]
}

test "no change in another tab hands the focus from one sleep to another" {
  set_time_limit(120s)
  tab = open_planner()
  other = open_tab("/")
  other.press_in("Monday’s sleep", "delete")
  expect_focus_never_strays(tab, () => other.click("Undo"), () => other.click("Redo"))
}

test "the keys stay with a sleep while its moves are undone and redone" {
  tab = open_planner()
  tab.press_in("Thursday’s sleep", "right")
  for key in ["right", "ctrl+z", "ctrl+z", "ctrl+shift+z", "right"] { tab.press(key) }

  expect time_of(tab, "Thursday’s sleep") == "Thu 08:00"
}
