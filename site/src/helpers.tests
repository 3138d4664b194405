import json
import random { Rng }
import test_tabs { BrowserTab, css, open_tab, wait }
import ./plan { Plan }
import ./roster { earliest_flight, trip_length }
import ./runs { runs_in }
import ./week { Span, week_end, whole_week }

pub fn open_planner() -> BrowserTab {
  tab = open_tab("/")
  tab.click("Combine the curves")
  wait(100ms)
  tab
}

pub fn show_plan(tab: BrowserTab, plan: Plan) { tab.store(:local, "plan", json.encode(plan)) }

pub fn sleepless(flight: Int) -> Plan { Plan.checked([], flight) else panic("it fits") }

pub fn always_in_bed(flight: Int) -> Plan {
  runs = runs_in(sleepless(flight).activities(), whole_week)
  sleeps = runs.filter(run => run.activity == :free).map(run => run.span)
  Plan.checked(sleeps, flight) else panic("it fits")
}

// The flight is at any time, and anything from none to all of the time off is slept.
pub fn random_plan(edit rng: Rng) -> Plan {
  flight = earliest_flight + 15 * rng.below((week_end - trip_length - earliest_flight) / 15 + 1)
  share_asleep = rng.float()
  var sleeps = List<Span>()
  for run in runs_in(sleepless(flight).activities(), whole_week) {
    var from = run.span.from
    while run.activity == :free and from < run.span.to {
      to = min(from + 15 * (1 + rng.below(32)), run.span.to)
      if rng.chance(share_asleep) { sleeps.push(Span { from, to }) }
      from = to
    }
  }

  rng.shuffle(edit sleeps)
  Plan.checked(sleeps, flight) else panic("it fits")
}

pub fn readout(tab: BrowserTab, id: Str) -> List<Text> { tab.texts(css("#{id} dd")) }

// The minutes that an element covers, going by where it's drawn on the timeline.
pub fn drawn_span(tab: BrowserTab, target: Str) -> Span {
  (track, box) = (tab.bounding_box(css("#week")), tab.bounding_box(target))
  from = (box.x - track.x) / track.width * F64(week_end)
  length = box.width / track.width * F64(week_end)
  Span(from.round().to_int_clamped(0, week_end), length.round().to_int_clamped(0, week_end))
}

// Takes hold of a target and moves it along the timeline, without letting go.
pub fn pull(tab: BrowserTab, target: Str, minutes: Int) {
  pixels = F64(minutes) / F64(week_end) * tab.bounding_box(css("#week")).width
  tab.point_at(target, 6.0, 20.0)
  tab.pointer_down()
  tab.point_at(target, 6.0 + pixels, 20.0)
}

pub fn drag_by(tab: BrowserTab, target: Str, minutes: Int) {
  pull(tab, target, minutes)
  tab.pointer_up()
}

pub fn time_of(tab: BrowserTab, handle: Str) -> Text? { tab.attribute(handle, "aria-valuetext") }

// How high a line in a figure is drawn at this minute, in whole points.
pub fn drawn_level(tab: BrowserTab, figure: Str, line: Str, minute: Int) -> Int {
  points = tab.attribute(css("{figure} polyline.line-{line}"), "points") else panic("no line")
  rest = points.cut_text(" {minute},").1 else panic("no point at that minute")
  y = rest.cut(' ').0.to_int() else panic("no height")
  (1000 - y + 5) / 10
}
