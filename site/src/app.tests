import test_tabs { css, open_tab }
import ./page_helpers { open_planner, show_plan }
import ./plan_helpers { longest, shortest }
import ./samples { sample_for }

with test_tabs

// By hand: 53 on arrival is 62.3 at bedtime and 9.3 on waking, so it's 100 - 90.7e^(-hours / 18.2).
test "staying up past midnight goes on building pressure" {
  tab = open_tab("/")
  expect tab.texts(css("#pressure .finding"))
    == ["Up at 06:00 and in bed at 22:00: after 16 hours awake, the pressure has reached 62."]

  tab.type("Hours awake before bed", "25")
  expect tab.texts(css("#pressure .finding"))
    == ["Up at 06:00 and in bed at 07:00: after 25 hours awake, the pressure has reached 77."]
  expect (tab.attribute(css("#pressure polyline"), "points") else "").contains(" 2220,230 ")
}

// By hand: 330 minutes of sleep a day, at eight seconds each, is 44 minutes a day. The first
// falls a few seconds short, as the pull fades toward the middle of the body's day.
test "the clock's low creeps later with each day of sleeping by day" {
  tab = open_tab("/")
  expect tab.texts(css("#rhythm .pin")) == ["04:00"]

  tab.type("Days of sleeping by day", "3")
  expect tab.texts(css("#rhythm .finding"))
    == ["Bedtime has moved by 10 h. After 3 days, the low has moved by 2 h 11 min, to 06:11."]
  expect (tab.attribute(css("#rhythm polyline.line-rhythm"), "points") else "").contains(
    " 735,1000 "
  )
}

test "the page fits a small phone" {
  tab = open_planner()
  tab.resize(340, 700)
  tab.click("Thursday’s sleep")
  expect not tab.overflows_horizontally(css("html"))
  expect not tab.overflows_horizontally(css("#inspector"))
}

test "nothing panics under random use" {
  set_time_limit(120s)
  open_planner().run_random_steps(60)
}

test "nothing panics under random use of the shortest or the longest swing" {
  set_time_limit(240s)
  tab = open_planner()
  show_plan(tab, sample_for(each(shortest, longest)))
  tab.run_random_steps(60)
}
