// Undo, Redo and "Back to the sample".
import test_tabs { BrowserTab, css }
import ./ideas { Idea }
import ./page_helpers { open_planner, time_of }
import ./pointer_helpers { drag_by }

with test_tabs

test "a drag is one step to undo and redo, and a click is none" {
  tab = open_planner()
  tab.click("Thursday’s sleep")
  expect tab.is_disabled("Undo")
  drag_by(tab, :mouse, "Thursday’s sleep", 120)
  tab.click("Undo")
  expect time_of(tab, "Thursday’s sleep") == "Thu 07:30" and tab.is_disabled("Undo")
  tab.click("Redo")
  expect time_of(tab, "Thursday’s sleep") == "Thu 09:30" and tab.is_disabled("Redo")
}

test "going back to the sample can be undone" {
  tab = open_planner()
  tab.press_in("Flight home", "right")
  tab.click("Back to the sample")
  expect time_of(tab, "Flight home") == "Sat 08:00"
  tab.click("Undo")
  expect time_of(tab, "Flight home") == "Sat 08:15"
}

test "trying an idea that's already in the plan leaves Redo alone" {
  tab = open_planner()
  tab.click("Nap before the first night")
  tab.click("Sleep longer by day")
  tab.press_in("Flight home", "right")
  tab.click("Undo")
  tab.click("Nap before the first night")
  expect tab.is_enabled("Redo")
}

test "a plan that's been put back by hand is the sample" {
  tab = open_planner()
  tab.click("Sleep longer by day")
  drag_by(tab, :mouse, "End of Thursday’s sleep", -120)
  expect tab.is_enabled("Back to the sample")
  drag_by(tab, :mouse, "End of Friday’s sleep", -120)
  expect tab.is_disabled("Back to the sample")
}

fn table_rows(tab: BrowserTab) -> List<Text> { tab.texts(css("#nights tbody tr")) }

test "every step of Undo shows a change, whichever idea is tried again after whichever other" {
  set_time_limit(120s)
  tab = open_planner()
  repeated = Idea.all[each(0..Idea.all.size)]
  var seen: List<List<Text>> = [table_rows(tab)]
  for other in Idea.all {
    for idea in [repeated, other] {
      tab.click(idea.label)
      if seen.last() != table_rows(tab) { seen.push(table_rows(tab)) }
    }
  }

  expect seen.size == Idea.all.size + 1
  for earlier in reverse seen[..seen.size - 1] {
    tab.click("Undo")
    expect table_rows(tab) == earlier
  }

  expect tab.is_disabled("Undo")
}

test "Undo and Redo bring back each roster together with its plan, exactly" {
  set_time_limit(120s)
  tab = open_planner()
  var versions = List<(Text?, List<Text>)>()
  for (target, choice) in [
    ("Stay up, then sleep in", ""),
    ("Drive home", "5\u{a0}h"),
    ("Sleep, then fly", ""),
    ("Bus, each way", "1\u{a0}h"),
    ("Day shifts", "7"),
    ("Nap before the first night", ""),
    ("Day shift starts", "07:45"),
    ("Night shifts", "1"),
    ("Original roster", ""),
  ] {
    if choice == "" { tab.click(target) } else { tab.type(target, choice) }
    versions.push((tab.stored(:local, "plan"), table_rows(tab)))
  }

  for earlier in reverse versions[..versions.size - 1] {
    tab.click("Undo")
    expect (tab.stored(:local, "plan"), table_rows(tab)) == earlier
  }

  for later in versions[1..] {
    tab.click("Redo")
    expect (tab.stored(:local, "plan"), table_rows(tab)) == later
  }
}
