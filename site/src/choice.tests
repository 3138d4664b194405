import test_tabs
import ./page_helpers { open_planner }

with test_tabs

test "an idea lets go of the chosen sleep, whose index may now be another's" {
  tab = open_planner()
  tab.click("Tuesday’s sleep")
  expect tab.is_visible("Remove")
  tab.click("Stay up, then sleep in")
  expect not tab.is_visible("Remove")
}
