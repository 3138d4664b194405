import test_tabs { css, open_tab }

with test_tabs

test "the clock's shift is given after one day, and after the slider's last" {
  tab = open_tab("/")
  tab.type("Days of sleeping by day", "1")
  expect tab.texts(css("#rhythm .finding"))
    == ["Bedtime has moved by 10 h. After 1 day, the low has moved by 43 min, to 04:43."]

  tab.type("Days of sleeping by day", "7")
  expect tab.texts(css("#rhythm .finding"))
    == ["Bedtime has moved by 10 h. After 7 days, the low has moved by 5 h 7 min, to 09:07."]
}
