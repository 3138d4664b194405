// What a finger does on a phone: taps that slip, drags, and swipes that scroll the page.
import test_tabs { BrowserTab, css, wait }
import ./helpers { open_phone_planner, sleeps, stroke, time_of }

with test_tabs

const thursday = "Thursday’s sleep"

fn heading(tab: BrowserTab) -> Text { tab.texts(css("#inspector h3")).join("") }

test "a tap that slips only chooses the sleep, and its copy has the same times" {
  set_time_limit(120s)
  tab = open_phone_planner()
  for slip in [3.0, -8.0, 14.0] {
    stroke(tab, thursday, [(slip, 0.0)])
    expect heading(tab) == "Thursday’s sleep, 5 h 30 min"
    expect sleeps(tab)[3] == "Thu 07:30 to Thu 13:00" and tab.is_disabled("Undo")
  }

  tab.tap("Copy to next day")
  tab.reload()
  expect sleeps(tab)[3..5] == ["Thu 07:30 to Thu 13:00", "Fri 07:30 to Fri 13:00"]
}

test "a tap that slips moves neither the end of a sleep nor the flight" {
  set_time_limit(120s)
  tab = open_phone_planner()
  stroke(tab, "End of {thursday}", [(8.0, 0.0)])
  expect time_of(tab, "End of {thursday}") == "Thu 13:00"
  stroke(tab, "Flight home", [(8.0, 0.0)])
  expect heading(tab) == "The trip home" and time_of(tab, "Flight home") == "Sat 08:00"
}

test "a drag is measured from where the finger landed, and stays a drag if it comes back" {
  set_time_limit(120s)
  tab = open_phone_planner()
  stroke(tab, thursday, [(36.0, 0.0)])
  expect sleeps(tab)[3] == "Thu 09:30 to Thu 15:00"
  tab.tap("Undo")
  expect sleeps(tab)[3] == "Thu 07:30 to Thu 13:00" and tab.is_disabled("Undo")
  stroke(tab, thursday, [(36.0, 0.0), (9.0, 0.0)])
  expect sleeps(tab)[3] == "Thu 08:00 to Thu 13:30"
}
