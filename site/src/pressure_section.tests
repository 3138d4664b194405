import test_tabs { css, open_tab }

with test_tabs

// By hand: 53 on arrival is 62.3 at bedtime and 9.3 on waking, so it's 100 - 90.7e^(-hours / 18.2).
test "staying up past midnight goes on building pressure" {
  tab = open_tab("/")
  expect tab.texts(css("#pressure .finding"))
    == ["Up at 06:00 and in bed at 22:00: after 16 hours awake, the pressure has reached 62."]

  tab.type("Hours awake before bed", "25")
  expect tab.texts(css("#pressure .finding"))
    == ["Up at 06:00 and in bed at 07:00: after 25 hours awake, the pressure has reached 77."]
  expect (tab.attribute(css("#pressure polyline"), "points") else "").contains(" 2220,230 ")
}
