// What the page does when one of the roster's settings is changed.
import test_tabs { BrowserTab, css, open_tab }
import ./original_week { at }
import ./page_helpers {
  drive_card, open_phone_planner, open_planner, readout, show_plan, sleeps, time_of,
}
import ./plan_helpers { plan_with }
import ./swing_time { Span }

with test_tabs

fn set(tab: BrowserTab, setting: Setting, text: Str) {
  tab.type(setting.label, words.unbroken(text))
}

fn set_all(tab: BrowserTab, texts: [Str]) {
  for i, text in texts { set(tab, Setting.all[i], text) }
}

fn chosen(tab: BrowserTab) -> Text {
  Setting.all.map(setting => tab.value(setting.label)).join(" ")
}

fn lost(tab: BrowserTab) -> Text { tab.texts(css("#sleep-lost")).join("") }

fn dip_card(times: Str, awake: Str) -> List<Text> {
  [times, "Curve at 20, as in the sample", "Awake {awake} by the end"]
}

fn expect_original(tab: BrowserTab) {
  expect chosen(tab) == "2 3 360 30 60" and tab.is_disabled("Original roster")
  expect tab.count(css(".strip")) == 7 and not tab.screen().contains(", day ")
  expect readout(tab, "swing-low") == dip_card("Thu 04:48–05:48", "23 h 48 min")
}

test "only the values in each setting's range can be chosen" {
  tab = open_planner()
  expect_original(tab)
  options = tab.texts(css("#settings option"))
  expect options[..14].join("") == "12345671234567"
  expect options[14..16] == ["04:00", "04:15"] and options[30] == "08:00"
  expect options[31..35] == ["15 min", "30 min", "45 min", "1 h"]
  expect options[35..37] == ["15 min", "30 min"] and options[53..] == ["4 h 45 min", "5 h"]
}

fn expect_seven_and_seven(tab: BrowserTab) {
  expect chosen(tab) == "7 7 360 30 60" and tab.count(css("#nights tbody tr")) == 16
  dip = dip_card("Tue, day 9, 04:48–05:48", "23 h 48 min")
  expect readout(tab, "swing-low") == dip and readout(tab, "first-night-low") == dip
  expect readout(tab, "drive-home")[0] == "Mon, day 15, 10:30–11:30"
  expect tab.has_text(css("#nights .finding"), "moved {words.unbroken("4 h 35 min")} later.")
  expect tab.has_text(css("#answer"), "The lowest waking hour is 04:48–05:48.")
}

test "seven days and seven nights outlast a reload, reach another tab, and can be undone" {
  set_time_limit(120s)
  tab = open_planner()
  other = open_tab("/")
  essay = tab.texts(css("#pressure, #rhythm, #guess"))
  set_all(tab, ["7", "7"])
  expect_seven_and_seven(tab)
  expect_seven_and_seven(other)
  expect tab.texts(css("#pressure, #rhythm, #guess")) == essay
  tab.reload()
  expect_seven_and_seven(tab)
  tab.click("Original roster")
  expect_original(tab)
  expect_original(other)
  tab.click("Undo")
  expect_seven_and_seven(tab)
}

test "four days and four nights, with an early start, a long bus and a long drive" {
  set_time_limit(120s)
  tab = open_planner()
  set_all(tab, ["4", "4", "05:00", "45 min", "3 h"])
  expect tab.count(css(".strip")) == 10
  own_sample = sleeps(tab)
  expect own_sample[3..6] == [
    "Wed, day 3, 20:15 to Thu, day 4, 03:15",
    "Thu, day 4, 21:30 to Fri, day 5, 06:00",
    "Sat, day 6, 06:45 to Sat, day 6, 12:15",
  ]
  expect readout(tab, "first-night-low") == dip_card("Sat, day 6, 04:15–05:15", "23 h 15 min")
  expect time_of(tab, "Flight home") == "Tue, day 9, 07:15"
  expect readout(tab, "drive-home")
    == drive_card("Tue, day 9, 09:45–12:45", "24 h 30 min", "0 h", "5 h 30 min")

  tab.click("Nap before the first night")
  expect sleeps(tab) == own_sample + ["Fri, day 5, 12:45 to Fri, day 5, 14:45"]
  tab.click("Back to the sample")
  expect sleeps(tab) == own_sample and chosen(tab) == "4 4 300 45 180"
  expect tab.attribute(css("#swing .line-sample"), "points")
    == tab.attribute(css("#swing polyline.line-alertness"), "points")
}

test "one day and one night, with the earliest start" {
  set_time_limit(120s)
  tab = open_planner()
  set_all(tab, ["1", "1", "04:00", "1 h", "15 min"])
  expect tab.count(css(".strip")) == 4 and not tab.is_visible("Sleep longer by day")
  expect sleeps(tab)
    == ["Sun 19:00 to Mon 02:00", "Mon 21:30 to Tue 06:00", "Wed 20:00 to Thu 07:00"]
  expect readout(tab, "first-night-low")[..2]
    == ["Wed 04:24–05:24", "Curve at 20, as in the sample"]
  expect readout(tab, "drive-home")
    == drive_card("Wed 09:00–09:15", "27 h 15 min", "0 h", "8 h 30 min")
}

test "a longer bus takes from an edited plan what only Undo brings back" {
  set_time_limit(120s)
  tab = open_planner()
  var spans = sample.sleeps + [Span(at(:wednesday, 17), 30)]
  spans[3] = Span(at(:thursday, 6, minutes: 30), 330)
  show_plan(tab, plan_with(spans, flight: at(:saturday, 6, minutes: 30)))
  before = sleeps(tab)
  var after: List<Text> = copy before[..6]
  after[3] = "Thu 07:00 to Thu 12:00"

  set(tab, :bus_length, "1 h")
  expect sleeps(tab) == after and time_of(tab, "Flight home") == "Sat 07:00"
  expect lost(tab) == "1 h of sleep was lost."
  tab.click("Undo")
  expect sleeps(tab) == before and time_of(tab, "Flight home") == "Sat 06:30"
  expect chosen(tab) == "2 3 360 30 60" and lost(tab) == "" and tab.is_disabled("Undo")

  tab.click("Redo")
  expect chosen(tab) == "2 3 360 60 60"
  set(tab, :bus_length, "30 min")
  expect sleeps(tab) == after and time_of(tab, "Flight home") == "Sat 07:00" and lost(tab) == ""
}

test "a longer drive brings the last flight forward, into a nap" {
  set_time_limit(120s)
  tab = open_planner()
  nap = Span(at(:sunday, 13), 90)
  show_plan(tab, plan_with(sample.sleeps + [nap], flight: nap.to))
  set(tab, :drive_length, "1 h 15 min")
  expect time_of(tab, "Flight home") == "Sun 14:15" and sleeps(tab)[6] == "Sun 13:00 to Sun 14:15"
  expect lost(tab) == "15 min of sleep was lost."

  set(tab, :drive_length, "2 h")
  expect time_of(tab, "Flight home") == "Sun 13:30" and sleeps(tab)[6] == "Sun 13:00 to Sun 13:30"
  expect lost(tab) == "45 min of sleep was lost."
  expect readout(tab, "drive-home")
    == drive_card("Sun 16:00–18:00", "4 h 30 min", "11 h 30 min", "11 h 30 min")

  // The loss is old news once anything else changes, here or in another tab.
  editing = if each(true, false) { tab } else { open_tab("/") }
  editing.press_in("Monday’s sleep", "left")
  expect lost(tab) == ""
}

test "the keys change a setting, and undo it without leaving the field" {
  tab = open_planner()
  tab.press_in("Night shifts", "down")
  expect chosen(tab) == "2 4 360 30 60" and tab.is_focused("Night shifts")
  tab.press("ctrl+z")
  expect_original(tab)
  tab.press("ctrl+shift+z")
  expect chosen(tab) == "2 4 360 30 60"
}

fn expect_apart(tab: BrowserTab, selector: Str) {
  boxes = tab.bounding_boxes(css(selector))
  expect boxes.size > 1
  for i in 1..boxes.size { expect not boxes[i - 1].overlaps(boxes[i]) }
}

test "on a small phone, a finger can reach each setting, and no label covers another" {
  set_time_limit(120s)
  tab = open_phone_planner(width: 340, height: 700)
  set_all(tab, ["7", "7", "07:45", "15 min", "4 h 45 min"])
  for setting in Setting.all { expect tab.bounding_box(setting.label).height >= 32.0 }

  tab.tap("Wednesday’s sleep, day 10")
  for part in ["html", "#settings", "#settings .shifts", "#inspector", "#planner dl"] {
    expect not tab.overflows_horizontally(css(part))
  }

  expect_apart(tab, "#inspector :is(h3, .remove)")
  for labels in ["#settings label", "#overview .day", "#swing .axis span", "#swing .axis b"] {
    expect_apart(tab, labels)
  }

  tab.tap("Original roster")
  expect_original(tab)
}
