import test_tabs { css }
import ./page_helpers { open_planner, show_plan }
import ./plan_helpers { longest, shortest }
import ./samples { sample_for }

with test_tabs

test "the page fits a small phone" {
  tab = open_planner()
  tab.resize(340, 700)
  tab.click("Thursday’s sleep")
  expect not tab.overflows_horizontally(css("html"))
  expect not tab.overflows_horizontally(css("#inspector"))
}

test "nothing panics under random use" {
  set_time_limit(120s)
  open_planner().run_random_steps(60)
}

test "nothing panics under random use of the shortest or the longest swing" {
  set_time_limit(240s)
  tab = open_planner()
  show_plan(tab, sample_for(each(shortest, longest)))
  tab.run_random_steps(60)
}
