import test_tabs { css, open_tab }

with test_tabs

// By hand: 330 minutes of sleep a day, at eight seconds each, is 44 minutes a day. The first
// falls a few seconds short, as the pull fades toward the middle of the body's day.
test "the clock's low creeps later with each day of sleeping by day" {
  tab = open_tab("/")
  expect tab.texts(css("#rhythm .pin")) == ["04:00"]

  tab.type("Days of sleeping by day", "3")
  expect tab.texts(css("#rhythm .finding"))
    == ["Bedtime has moved by 10 h. After 3 days, the low has moved by 2 h 11 min, to 06:11."]
  expect (tab.attribute(css("#rhythm polyline.line-rhythm"), "points") else "").contains(
    " 735,1000 "
  )
}

test "the clock's shift is given after one day, and after the slider's last" {
  tab = open_tab("/")
  tab.type("Days of sleeping by day", "1")
  expect tab.texts(css("#rhythm .finding"))
    == ["Bedtime has moved by 10 h. After 1 day, the low has moved by 43 min, to 04:43."]

  tab.type("Days of sleeping by day", "7")
  expect tab.texts(css("#rhythm .finding"))
    == ["Bedtime has moved by 10 h. After 7 days, the low has moved by 5 h 7 min, to 09:07."]
}
