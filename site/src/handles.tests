// What a press on the roster takes hold of.
import test_tabs { BrowserTab, css, wait }
import ./original_week { at, week_end }
import ./page_helpers { drawn_span, open_phone_planner, open_planner, show_plan, sleeps }
import ./plan { Plan }
import ./plan_helpers { longest, plan_with, sample_with, shortest }
import ./pointer_helpers { Pointer, bar_of, stroke }
import ./roster { Roster, original }
import ./samples { sample_for }
import ./swing_time { Span }

with test_tabs

// A finger is on a phone, where an hour is narrowest and the handles are widest.
fn open_for(pointer: Pointer, plan: Plan) -> BrowserTab {
  tab = if pointer == :mouse { open_planner() } else { open_phone_planner() }
  show_plan(tab, plan)
  wait(100ms)
  tab
}

test "a short nap that touches the chosen sleep is dragged by its middle" {
  pointer = each(Pointer.mouse, :finger)
  nap = Span(at(:wednesday, 6), 30)
  tab = open_for(pointer, sample_with(nap))
  tab.click("Tuesday’s sleep")
  two_hours = tab.bounding_box("Wednesday’s nap").width * 4.0
  stroke(tab, pointer, "Wednesday’s nap", path: [(two_hours, 0.0)])
  expect drawn_span(tab, "Wednesday’s nap") == Span(at(:wednesday, 8), 30)
  expect drawn_span(tab, "Tuesday’s sleep") == Span(at(:tuesday, 21, minutes: 30), 510)
}

fn expect_press_chooses(tab: BrowserTab, pointer: Pointer, block: Str) {
  stroke(tab, pointer, css(block))
  expect tab.count(css("{block}:is(.chosen *)")) == 1 and tab.is_focused(css(block))
}

fn expect_ends_within_reach(tab: BrowserTab, pointer: Pointer) {
  for end in [css(".chosen .start"), css(".chosen .finish")] {
    box = tab.bounding_box(end)
    expect box.width >= 14.0 and box.height >= 24.0
    stroke(tab, pointer, end)
    expect tab.is_focused(end)
  }
}

fn expect_all_within_reach(pointer: Pointer, roster: Roster, length: Int, gap: Int) {
  tab = open_for(pointer, sample_for(roster))

  // This sleep is the gap away from each end of the timeline, from the trip, and from the shortest
  // nap.
  flight = roster.earliest_flight() + 510
  spans = [
    Span(gap, length),
    Span(2 * gap + length, 15),
    Span(flight - 2 * gap - length - 15, 15),
    Span(flight - gap - length, length),
    Span(flight + roster.trip_length() + gap, length),
    Span(roster.end() - 2 * gap - length - 15, 15),
    Span(roster.end() - gap - length, length),
  ]
  show_plan(tab, plan_with(spans, flight: flight, roster: roster))

  trip = ".trip .body"
  rows: List<List<Text>> = [
    ["#sleep-0", "#sleep-1"],
    ["#sleep-2", "#sleep-3", trip, "#sleep-4"],
    ["#sleep-5", "#sleep-6"],
  ]
  for row in rows {
    for chosen in row {
      for other in row.filter(block => block != chosen) {
        expect_press_chooses(tab, pointer, chosen)
        expect_press_chooses(tab, pointer, other)
      }

      expect_press_chooses(tab, pointer, chosen)
      if chosen != trip { expect_ends_within_reach(tab, pointer) }
    }
  }
}

test "a press on a block's middle takes that block, and the chosen sleep's ends can be pressed" {
  set_time_limit(120s)
  pointer = each(Pointer.mouse, :finger)
  (length, gap) = each((15, 0), (15, 15), (30, 75), (90, 90), (165, 0), (180, 0), (180, 30))
  expect_all_within_reach(pointer, original, length, gap)
}

test "the same holds on the shortest and the longest swing" {
  set_time_limit(240s)
  expect_all_within_reach(:finger, each(shortest, longest), 15, 0)
}

fn drag_bar(tab: BrowserTab, handle: Str, pixels: F64) {
  stroke(tab, :finger, css("#swing"), from: bar_of(tab, handle), path: [(pixels, 0.0)])
}

test "each bar between a sleep and a nap drags its own end, though the other is chosen" {
  set_time_limit(120s)
  (minutes, from, later) = each((30, "07:30", "08:30"), (45, "07:45", "08:45"))
  nap = Span { from: at(:wednesday, 7, minutes: minutes), to: at(:wednesday, 9) }
  tab = open_for(:finger, sample_with(nap))
  tab.scroll_by(css("#timeline"), -250.0, 0.0)
  tab.tap("Tuesday’s sleep")
  drag_bar(tab, ".sleep:has(#sleep-6) .start", 18.0)
  expect sleeps(tab)[6] == "Wed {later} to Wed 09:00" and sleeps(tab)[2] == "Tue 21:30 to Wed 06:00"

  tab.tap("Undo")
  tab.tap(css("#sleep-6"))
  drag_bar(tab, ".sleep:has(#sleep-2) .finish", -18.0)
  expect sleeps(tab)[2] == "Tue 21:30 to Wed 05:00" and sleeps(tab)[6] == "Wed {from} to Wed 09:00"
}

const morning = at(:wednesday, 6)

test "in a row of sleeps, no two bars overlap, and each takes its own end whatever is chosen" {
  set_time_limit(240s)
  pointer = each(Pointer.finger, :mouse)
  (from, length, gap) = each(
    (morning, 90, 90),
    (morning, 30, 105),
    (morning, 30, 75),
    (morning, 15, 45),
    (morning, 15, 30),
    (morning, 15, 15),
    (morning, 15, 0),
    (morning, 180, 30),
    (0, 15, 15),
  )
  row = List.filled_by(3, index => Span(from + index * (length + gap), length))
  tab = open_for(pointer, plan_with(row))
  var handles = List<Text>()
  for index in 0..row.size {
    for end in ["start", "finish"] { handles.push(".sleep:has(#sleep-{index}) .{end}") }
  }

  // A bar is 4 pixels wide, and at most 24 high.
  bars = handles.map(handle => bar_of(tab, handle))
  for i, bar in bars {
    expect bars[..i].all(other => (other.0 - bar.0).abs() >= 4.0 or (other.1 - bar.1).abs() >= 24.0)
  }

  for chosen in 0..row.size {
    for handle in handles {
      tab.focus(css("#sleep-{chosen}"))
      stroke(tab, pointer, css("#swing"), from: bar_of(tab, handle))
      expect tab.is_focused(css(handle))
    }
  }
}

test "a pointer can reach every part of the chosen sleep, whatever it rests against" {
  set_time_limit(120s)
  tab = open_planner()

  // These touch the week's start, a bus, each other, the trip and the week's end.
  starts = [0, at(:monday, 5, minutes: 15), 300, 315, at(:saturday, 7, minutes: 45), week_end - 15]
  naps = starts.map(from => Span(from, 15))
  show_plan(tab, plan_with(naps, flight: at(:saturday, 8)))
  for index in 0..naps.size {
    tab.focus(css("#sleep-{index}"))
    for part in ["start", "body", "finish"] {
      target = css(".chosen .{part}")
      stroke(tab, :mouse, target)
      expect tab.is_focused(target)
    }
  }
}
