// What a finger does on a touch screen: taps, drags, and swipes that scroll the page.
import random { Rng }
import test_tabs { BrowserTab, css, open_tab, wait }
import ./original_week { at, week_end }
import ./page_helpers {
  drawn_span, heading, open_phone, open_phone_planner, open_planner, sleeps, time_of,
}
import ./pointer_helpers { Offset, bar_of, begin_drag, drag_by, hold, stroke }

with test_tabs

const thursday = "Thursday’s sleep"

// Scrolls a target to the middle of the screen, so that a finger has room on every side of it.
fn center(tab: BrowserTab, target: Str) {
  tab.hover(target)
  box = tab.bounding_box(target)
  tab.scroll_by(target, box.x + box.width / 2.0 - 195.0, 0.0)
  tab.scroll_by(target, 0.0, box.y + box.height / 2.0 - 400.0)
}

// Each kind of part, with the heading of its block.
const parts = [
  ("Start of Tuesday’s sleep", "Tuesday’s sleep, 8 h 30 min"),
  ("Thursday’s sleep", "Thursday’s sleep, 5 h 30 min"),
  ("Flight home", "The trip home"),
  ("End of Friday’s sleep", "Friday’s sleep, 5 h 30 min"),
]

// A tap chooses, and moves nothing.

test "a tap that slips only chooses the sleep, and its copy has the same times" {
  set_time_limit(120s)
  tab = open_phone_planner()
  for slip in [3.0, -8.0, 14.0] {
    stroke(tab, :finger, thursday, path: [(slip, 0.0)])
    expect heading(tab) == "Thursday’s sleep, 5 h 30 min"
    expect sleeps(tab)[3] == "Thu 07:30 to Thu 13:00" and tab.is_disabled("Undo")
  }

  tab.tap("Copy to next day")
  tab.reload()
  expect sleeps(tab)[3..5] == ["Thu 07:30 to Thu 13:00", "Fri 07:30 to Fri 13:00"]
}

test "a tap that slips moves neither the end of a sleep nor the flight" {
  set_time_limit(120s)
  tab = open_phone_planner()
  stroke(tab, :finger, "End of {thursday}", path: [(8.0, 0.0)])
  expect time_of(tab, "End of {thursday}") == "Thu 13:00"
  stroke(tab, :finger, "Flight home", path: [(8.0, 0.0)])
  expect heading(tab) == "The trip home" and time_of(tab, "Flight home") == "Sat 08:00"
}

// Three points that are under 15 pixels from where the finger landed. The last is only just.
fn random_slip(edit rng: Rng) -> List<Offset> {
  var path = List<Offset>()
  for distance in [14.0 * rng.float(), 14.0 * rng.float(), 14.9] {
    angle = 6.283 * rng.float()
    path.push((distance * angle.cos(), distance * angle.sin()))
  }

  path
}

test "wherever a tap lands on a part, and however it slips, it takes that part and changes nothing" {
  set_time_limit(240s)
  tab = open_phone_planner()
  var rng = random.new(1)
  for _ in 0..8 {
    for (part, block) in parts {
      center(tab, part)
      box = tab.bounding_box(part)
      (x, y) = (3.0 + (box.width - 6.0) * rng.float(), 3.0 + (box.height - 6.0) * rng.float())
      stroke(tab, :finger, part, from: (x, y), path: random_slip(edit rng))
      expect tab.stored(:local, "plan") is none and tab.is_disabled("Undo")
      expect heading(tab) == block and tab.is_focused(part)
    }
  }
}

test "a tap that slips off a handle onto free time adds no nap" {
  tab = open_phone_planner()
  center(tab, "Start of Tuesday’s sleep")
  tab.tap("Tuesday’s sleep")
  (swing, sleep) = (tab.bounding_box(css("#swing")), tab.bounding_box("Tuesday’s sleep"))
  on_handle = (sleep.x - swing.x - 17.0, sleep.y - swing.y + 24.0)
  stroke(tab, :finger, css("#swing"), from: on_handle, path: [(-14.0, 0.0)])
  expect heading(tab) == "Tuesday’s sleep, 8 h 30 min" and tab.is_disabled("Undo")
}

test "a finger can take the chosen sleep's ends from 24 pixels away" {
  tab = open_phone_planner()
  tab.tap("Thursday’s sleep")
  for (end, pixels) in [("start", -18.0), ("finish", 18.0)] {
    (x, y) = bar_of(tab, ".chosen .{end}")
    stroke(tab, :finger, css("#swing"), from: (x + pixels, y))
    expect tab.is_focused(css(".chosen .{end}")) and tab.is_disabled("Undo")
  }
}

// A drag moves the part that it holds.

test "a drag is measured from where the finger landed, and stays a drag if it comes back" {
  set_time_limit(120s)
  tab = open_phone_planner()
  stroke(tab, :finger, thursday, path: [(36.0, 0.0)])
  expect sleeps(tab)[3] == "Thu 09:30 to Thu 15:00"
  tab.tap("Undo")
  expect sleeps(tab)[3] == "Thu 07:30 to Thu 13:00" and tab.is_disabled("Undo")
  stroke(tab, :finger, thursday, path: [(36.0, 0.0), (9.0, 0.0)])
  expect sleeps(tab)[3] == "Thu 08:00 to Thu 13:30"
}

test "15 pixels sideways or more is a drag of any part, and the keys then go to that part" {
  set_time_limit(240s)
  tab = open_phone_planner()
  (pixels, minutes) = each((15.0, 45), (36.0, 120))
  for (part, _) in parts {
    before = tab.attribute(part, "aria-valuenow")?.to_int() else panic("no time")
    center(tab, part)
    tab.focus("Day shifts")
    stroke(tab, :finger, part, path: [(pixels, 0.0)])
    expect tab.attribute(part, "aria-valuenow") == "{before + minutes}"
    tab.press("right")
    expect tab.attribute(part, "aria-valuenow") == "{before + minutes + 15}"
      and tab.value("Day shifts") == "2"
  }
}

test "what a finger is dragging shows as chosen, and Escape brings back the choice from before" {
  set_time_limit(120s)
  tab = open_phone_planner()
  tab.tap("Friday’s sleep")
  center(tab, thursday)
  hold(tab, :finger, thursday, path: [(36.0, 0.0)])
  expect sleeps(tab)[3] == "Thu 09:30 to Thu 15:00"
  expect heading(tab) == "Thursday’s sleep, 5 h 30 min"

  tab.press("escape")
  tab.finger_up()
  expect sleeps(tab)[3] == "Thu 07:30 to Thu 13:00" and tab.is_disabled("Undo")
  expect heading(tab) == "Friday’s sleep, 5 h 30 min"
}

test "Escape takes back a finger's drag too" {
  tab = open_planner()
  begin_drag(tab, :finger, "Tuesday’s sleep", 120)
  tab.press("escape")
  tab.finger_up()
  expect time_of(tab, "Tuesday’s sleep") == "Tue 21:30"
}

test "a touch that's interrupted changes nothing" {
  tab = open_planner()
  begin_drag(tab, :finger, "Tuesday’s sleep", 120)
  expect time_of(tab, "Tuesday’s sleep") == "Tue 23:30"
  tab.cancel_touch()
  expect time_of(tab, "Tuesday’s sleep") == "Tue 21:30"
}

test "a second finger doesn't take over a drag" {
  tab = open_planner()
  begin_drag(tab, :finger, "Tuesday’s sleep", 120)
  drag_by(tab, :second_finger, "Start of Thursday’s sleep", 120)
  tab.finger_up()
  expect time_of(tab, "Tuesday’s sleep") == "Tue 23:30"
  expect time_of(tab, "Thursday’s sleep") == "Thu 07:30"
}

test "Delete removes the sleep that a finger has just dragged, and not the one before" {
  tab = open_planner()
  tab.click("Thursday’s sleep")
  drag_by(tab, :finger, "Tuesday’s sleep", 120)
  tab.press("delete")
  expect tab.is_visible("Thursday’s sleep") and not tab.is_visible("Tuesday’s sleep")
}

test "the arrows move whichever part a finger last dragged" {
  set_time_limit(120s)
  tab = open_planner()
  tab.click("Nap before the first night")
  tab.click("Tuesday’s sleep")

  // Each goes an hour by finger, and a quarter by key.
  for (name, time) in [
    ("Start of Wednesday’s nap", "Wed 15:15"),
    ("Thursday’s sleep", "Thu 08:45"),
    ("End of Tuesday’s sleep", "Wed 07:15"),
  ] {
    drag_by(tab, :finger, name, 60)
    tab.press("right")
    expect time_of(tab, name) == time
  }
}

test "whatever takes a sleep from under a finger, the next finger drags from the saved plan" {
  set_time_limit(120s)
  tab = open_planner()
  other = open_tab("/")
  begin_drag(tab, :finger, "Tuesday’s sleep", 120)
  presser = if each(true, false) { tab } else { other }
  labels: List<Text> = if each(true, false) {
    ["Guess again", "Combine the curves"]
  } else {
    ["Nap before the first night", "Back to the sample"]
  }

  for label in labels { presser.press_in(label, "enter") }

  tab.finger_up()
  wait(100ms)
  drag_by(tab, :second_finger, "Tuesday’s sleep", 60)
  expect time_of(tab, "Tuesday’s sleep") == "Tue 22:30"
  expect time_of(other, "Tuesday’s sleep") == "Tue 22:30"
}

// A scroll changes nothing.

fn expect_swipe_scrolls(tab: BrowserTab, target: Str, path: [Offset]) {
  tab.hover(target)
  before = tab.bounding_box(css("h1")).y
  stroke(tab, :finger, target, path: path)
  expect (tab.bounding_box(css("h1")).y - before).abs() > 50.0
}

test "a swipe from a sleep or the trip leaves the choice alone, so Remove takes the nap" {
  set_time_limit(120s)
  tab = open_phone_planner()
  free = "Add a nap, Thu 13:00–17:30"
  center(tab, free)
  stroke(tab, :finger, free, from: (2.75 * 18.0, 24.0))
  expect sleeps(tab)[6] == "Thu 15:00 to Thu 16:30"
  expect_swipe_scrolls(tab, thursday, [(0.0, -150.0)])
  expect heading(tab) == "Thursday’s nap, 1 h 30 min"
  tab.tap("Remove")
  expect sleeps(tab).size == 6 and sleeps(tab)[3] == "Thu 07:30 to Thu 13:00"

  expect_swipe_scrolls(tab, "Flight home", [(0.0, -150.0)])
  expect heading(tab) == "" and tab.count(css(".chosen")) == 0
}

// A swipe up or down, at a slant, that slips first and curves away sideways at the end.
fn random_swipe(edit rng: Rng) -> List<Offset> {
  down = if rng.chance(0.5) { 120.0 } else { -120.0 }
  right = 100.0 * rng.float() - 50.0
  [(right / 10.0, 0.0), (right, down), (-2.0 * right, down)]
}

// Each way that a finger on a part can turn out not to have taken hold of it.
type Scroll = swipe | swipe_after_drag | interrupted_drag | page_moves | timeline_moves

fn scroll_from(tab: BrowserTab, part: Str, scroll: Scroll, edit rng: Rng) {
  match scroll {
    :swipe => expect_swipe_scrolls(tab, part, random_swipe(edit rng))
    // The page takes 15 pixels for a drag, but Chromium can still turn that into a scroll.
    :swipe_after_drag => stroke(tab, :finger, part, path: [(15.0, 0.0), (15.0, -150.0)])
    :interrupted_drag => {
      hold(tab, :finger, part, path: [(36.0, 0.0)])
      tab.cancel_touch()
    }
    // This is what a finger hears when it lands on something that's coasting, and stops it.
    :page_moves | :timeline_moves => {
      hold(tab, :finger, part)
      (right, down) = if scroll == :page_moves { (0.0, 4.0) } else { (4.0, 0.0) }
      tab.scroll_by(part, right, down)
      tab.finger_up()
    }
  }
}

test "no scroll from any part changes the plan, the choice or the focus" {
  set_time_limit(240s)
  tab = open_phone_planner()
  var rng = random.new(3)
  (focused, chosen) = each(("Day shifts", ""), ("Monday’s sleep", "Monday’s sleep, 7 h"))
  tab.focus(focused)
  for (part, _) in parts {
    for scroll in Scroll.all {
      center(tab, part)
      scroll_from(tab, part, scroll, edit rng)
      expect (scroll, heading(tab)) == (scroll, chosen)
      expect tab.is_focused(focused) and tab.stored(:local, "plan") is none
    }
  }
}

// The sliders and the overview go by the same rules.

test "swiping up and down from the chart scrolls the page, and leaves the guess alone" {
  set_time_limit(120s)
  tab = open_phone()
  tab.type("Your guess", "{at(:thursday, 5, minutes: 15)}")
  for down in [-150.0, 150.0] { expect_swipe_scrolls(tab, "Your guess", [(0.0, down)]) }

  tab.reload()
  tab.tap("Combine the curves")
  expect tab.texts(css("#answer"))
    == ["The lowest waking hour is 04:48–05:48. Your guess, 05:15, is right in it."]
}

test "a tap on the chart sets the guess, and so does a sideways drag" {
  set_time_limit(120s)
  tab = open_phone()
  plot = tab.bounding_box(css("#guess .plot"))
  hour = plot.width / 25.5
  ten_at_night = plot.x - tab.bounding_box("Your guess").x + 16.0 * hour
  stroke(tab, :finger, "Your guess", from: (ten_at_night, 150.0))
  expect tab.texts(css(".marker")) == ["Your guess: 22:00"]
  stroke(tab, :finger, "Your guess", from: (ten_at_night, 150.0), path: [(5.0 * hour, 0.0)])
  expect tab.texts(css(".marker")) == ["Your guess: 03:00"]
}

test "no scroll from any slider changes the page, and a key, a tap and a drag then still do" {
  set_time_limit(240s)
  tab = open_phone()
  var rng = random.new(4)
  sliders = ["Hours awake before bed", "Days of sleeping by day", "Your guess"]
  expect tab.count(css("input")) == sliders.size
  for slider in sliders {
    tab.press_in(slider, "home")
    before = (tab.screen(), tab.value(slider), tab.stored(:local, "guess"))
    for scroll in [Scroll.swipe, :swipe_after_drag, :interrupted_drag, :page_moves] {
      center(tab, slider)
      scroll_from(tab, slider, scroll, edit rng)
      expect (scroll, (tab.screen(), tab.value(slider), tab.stored(:local, "guess")))
        == (scroll, before)
    }

    // A slant of 45 degrees is a scroll to the browser, but a slide to its own slider.
    stroke(tab, :finger, slider, path: [(100.0, -100.0)])
    expect tab.screen() == before.0

    var values = [before.1].list()
    tab.press_in(slider, "right")
    values.push(tab.value(slider))
    for path in [[(0.0, 0.0)], [(100.0, 0.0)]] {
      stroke(tab, :finger, slider, path: path)
      values.push(tab.value(slider))
    }

    numbers = values.filter_map(value => value.to_int())
    expect numbers[0] < numbers[1] < numbers[2] < numbers[3]
  }
}

test "a slider that's touched a step away, and dragged straight back, ends where it was" {
  tab = open_phone()
  slider = "Days of sleeping by day"
  box = tab.bounding_box(slider)
  a_step_along = (box.width / 10.0, box.height / 2.0)
  stroke(tab, :finger, slider, from: a_step_along)
  expect tab.value(slider) == "1"
  tab.press_in(slider, "home")
  stroke(tab, :finger, slider, from: a_step_along, path: [(-30.0, 0.0)])
  expect tab.value(slider) == "0"
}

test "a swipe from the overview leaves the timeline where it is, and a tap or a drag scrolls it" {
  set_time_limit(120s)
  tab = open_phone_planner()
  var rng = random.new(5)
  (overview, timeline) = (css("#overview"), css("#timeline"))
  center(tab, "Monday’s sleep")
  before = drawn_span(tab, timeline)
  for scroll in [Scroll.swipe, :swipe, :page_moves] {
    center(tab, overview)
    scroll_from(tab, overview, scroll, edit rng)
    expect drawn_span(tab, timeline) == before
  }

  stroke(tab, :finger, overview)
  expect drawn_span(tab, timeline).has(week_end / 2)
  stroke(tab, :finger, overview, path: [(-170.0, 0.0)])
  expect drawn_span(tab, timeline).from == 0
}
