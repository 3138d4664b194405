import json
import random { Rng }
import test_tabs { BrowserTab, css, open_blank_tab, open_tab, wait }
import ./plan { Plan }
import ./week { Span }

pub fn open_planner() -> BrowserTab {
  tab = open_tab("/")
  tab.click("Combine the curves")
  wait(100ms)
  tab
}

// An hour of its timeline is 18 pixels.
pub fn open_phone() -> BrowserTab {
  tab = open_blank_tab()
  tab.add_touch_screen()
  tab.resize(390, 800)
  tab.visit("/")
  tab
}

pub fn open_phone_planner() -> BrowserTab {
  tab = open_phone()
  tab.tap("Combine the curves")
  wait(100ms)
  tab
}

// Lands a finger on a point of a target, takes it through `path`, and lifts it. The path's points
// are pixels right and down from where it landed.
pub fn stroke_from(tab: BrowserTab, target: Str, x: F64, y: F64, path: [(F64, F64)]) {
  // This scrolls the point into view, so that the target is measured before the finger changes it.
  tab.point_at(target, x, y)
  landed = tab.bounding_box(target)
  tab.finger_down(target, x, y)
  for (right, down) in path {
    now = tab.bounding_box(target)
    tab.finger_move(target, x + right + landed.x - now.x, y + down + landed.y - now.y)
  }

  tab.finger_up()
}

pub fn stroke(tab: BrowserTab, target: Str, path: [(F64, F64)]) {
  box = tab.bounding_box(target)
  stroke_from(tab, target, box.width / 2.0, box.height / 2.0, path)
}

// A swipe up or down, at a slant, that slips first and curves away sideways at the end.
pub fn random_swipe(edit rng: Rng) -> List<(F64, F64)> {
  down = if rng.chance(0.5) { 120.0 } else { -120.0 }
  right = 100.0 * rng.float() - 50.0
  [(right / 10.0, 0.0), (right, down), (-2.0 * right, down)]
}

pub fn expect_swipe_scrolls(tab: BrowserTab, target: Str, path: [(F64, F64)]) {
  tab.hover(target)
  before = tab.bounding_box(css("h1")).y
  stroke(tab, target, path)
  expect (tab.bounding_box(css("h1")).y - before).abs() > 50.0
}

pub fn show_plan(tab: BrowserTab, plan: Plan) { tab.store(:local, "plan", json.encode(plan)) }

pub fn readout(tab: BrowserTab, id: Str) -> List<Text> { tab.texts(css("#{id} dd")) }

pub fn heading(tab: BrowserTab) -> Text { tab.texts(css("#inspector h3")).join("") }

fn timeline_end(tab: BrowserTab) -> Int {
  tab.attribute("Flight home", "aria-valuemax")?.to_int() else panic("no end")
}

// The minutes that an element covers, going by where it's drawn on the timeline.
pub fn drawn_span(tab: BrowserTab, target: Str) -> Span {
  (track, box) = (tab.bounding_box(css("#week")), tab.bounding_box(target))
  end = timeline_end(tab)
  from = (box.x - track.x) / track.width * F64(end)
  length = box.width / track.width * F64(end)
  Span(from.round().to_int_clamped(0, end), length.round().to_int_clamped(0, end))
}

// Takes hold of a target and moves it along the timeline, without letting go.
pub fn pull(tab: BrowserTab, target: Str, minutes: Int) {
  pixels = F64(minutes) / F64(timeline_end(tab)) * tab.bounding_box(css("#week")).width
  tab.point_at(target, 6.0, 20.0)
  tab.pointer_down()
  tab.point_at(target, 6.0 + pixels, 20.0)
}

pub fn drag_by(tab: BrowserTab, target: Str, minutes: Int) {
  pull(tab, target, minutes)
  tab.pointer_up()
}

pub fn time_of(tab: BrowserTab, handle: Str) -> Text? { tab.attribute(handle, "aria-valuetext") }

// Each sleep's bedtime and waking, in the plan's order.
pub fn sleeps(tab: BrowserTab) -> List<Text> {
  List.filled_by(tab.count(css(".block.sleep")), index => {
    block = ".sleep:has(#sleep-{index})"
    ["start", "finish"].filter_map(end => time_of(tab, css("{block} .{end}"))).join(" to ")
  })
}

// How high a line in a figure is drawn at this minute, in whole points.
pub fn drawn_level(tab: BrowserTab, figure: Str, line: Str, minute: Int) -> Int {
  points = tab.attribute(css("{figure} polyline.line-{line}"), "points") else panic("no line")
  rest = points.cut_text(" {minute},").1 else panic("no point at that minute")
  y = rest.cut(' ').0.to_int() else panic("no height")
  (1000 - y + 5) / 10
}
