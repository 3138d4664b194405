import test_tabs { BrowserTab, css, open_tab }
import ./ideas { Idea }
import ./page_helpers { open_planner }
import ./plan_helpers { longest }
import ./roster { original }

with test_tabs

fn shown_hint(tab: BrowserTab) -> Text { tab.texts(css("#hint")).join("") }

test "an idea's hint doesn't come back after a return to the sample" {
  tab = open_planner()
  question = shown_hint(tab)
  tab.click("Sleep, then fly")
  tab.click("Back to the sample")
  tab.press_in("Flight home", "right")
  expect shown_hint(tab) == question
}

test "each plan in the history keeps the hint of the last idea that went into it" {
  set_time_limit(120s)
  tab = open_planner()
  question = shown_hint(tab)
  tab.press_in("Flight home", "right")
  var hints: List<Text> = [question, question]
  for idea in Idea.all {
    tab.click(idea.label)
    tab.press_in("Monday’s sleep", "left")
    hints.grow_by(2, idea.hint(original))
  }

  tab.click("Back to the sample")
  tab.press_in("Flight home", "right")
  hints.grow_by(2, question)

  for expected in reverse hints[1..] {
    expect shown_hint(tab) == expected
    tab.click("Undo")
  }

  for expected in hints[1..] {
    tab.click("Redo")
    expect shown_hint(tab) == expected
  }
}

test "a hint goes when its idea is taken out by hand, or another tab changes the plan" {
  tab = open_planner()
  question = shown_hint(tab)
  tab.click("Nap before the first night")
  expect shown_hint(tab) == Idea.nap.hint(original)
  remover = if each(true, false) { tab } else { open_tab("/") }
  remover.press_in("Wednesday’s nap", "delete")
  tab.press_in("Flight home", "right")
  expect shown_hint(tab) == question
}

test "the hint says what the camp sleep does, with it there or removed" {
  tab = open_planner()
  hint = "A sleep at camp lets out pressure before the trip. Waiting up only adds hours awake."
  tab.click("Sleep, then fly")
  expect tab.texts(css("#hint")) == [hint]
  tab.press_in(css("#sleep-6"), "delete")
  expect tab.texts(css("#hint")) == [hint]
}

test "no hint tells the reader to give up a sleep" {
  hint = Idea.all[each(0..Idea.all.size)].hint(each(original, longest)).lower_ascii()
  expect ["remove", "delete", "skip", "drop", "stay up"].filter(order => hint.contains(order)) == []
}
