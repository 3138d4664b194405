import test_tabs { open_tab }

with test_tabs

test "the roster waits for the guess" {
  tab = open_tab("/")
  expect not tab.is_visible("Now move the sleep")
  tab.click("Combine the curves")
  expect tab.is_visible("Now move the sleep")
}
