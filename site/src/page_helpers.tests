// Opens the page for a test, and reads back what it shows.
import json
import test_tabs { BrowserTab, css, open_blank_tab, open_tab, wait }
import ./plan { Plan }
import ./swing_time { Span }

pub fn open_planner() -> BrowserTab {
  tab = open_tab("/")
  tab.click("Combine the curves")
  wait(100ms)
  tab
}

// An hour of its timeline is 18 pixels.
pub fn open_phone(width: Int = 390, height: Int = 800) -> BrowserTab {
  tab = open_blank_tab()
  tab.add_touch_screen()
  tab.resize(width, height)
  tab.visit("/")
  tab
}

pub fn open_phone_planner(width: Int = 390, height: Int = 800) -> BrowserTab {
  tab = open_phone(width: width, height: height)
  tab.tap("Combine the curves")
  wait(100ms)
  tab
}

pub fn show_plan(tab: BrowserTab, plan: Plan) { tab.store(:local, "plan", json.encode(plan)) }

pub fn readout(tab: BrowserTab, id: Str) -> List<Text> { tab.texts(css("#{id} dd")) }

// The lines that the drive's readout should have. A tab reads a no-break space as a plain one.
pub fn drive_card(times: Str, awake: Str, in_24_hours: Str, in_48_hours: Str) -> List<Text> {
  [
    times,
    "Awake {awake} by the end",
    "Slept {in_24_hours} in the last 24 hours",
    "Slept {in_48_hours} in the last 48 hours",
  ].map(line => line.replace("\u{a0}", " "))
}

pub fn heading(tab: BrowserTab) -> Text { tab.texts(css("#inspector h3")).join("") }

pub fn timeline_end(tab: BrowserTab) -> Int {
  tab.attribute("Flight home", "aria-valuemax")?.to_int() else panic("no end")
}

// The minutes that an element covers, going by where it's drawn on the timeline.
pub fn drawn_span(tab: BrowserTab, target: Str) -> Span {
  (track, box) = (tab.bounding_box(css("#swing")), tab.bounding_box(target))
  end = timeline_end(tab)
  from = (box.x - track.x) / track.width * F64(end)
  length = box.width / track.width * F64(end)
  Span(from.round().to_int_clamped(0, end), length.round().to_int_clamped(0, end))
}

pub fn time_of(tab: BrowserTab, handle: Str) -> Text? { tab.attribute(handle, "aria-valuetext") }

// Each sleep's bedtime and waking, in the plan's order.
pub fn sleeps(tab: BrowserTab) -> List<Text> {
  List.filled_by(tab.count(css(".block.sleep")), index => {
    block = ".sleep:has(#sleep-{index})"
    ["start", "finish"].filter_map(end => time_of(tab, css("{block} .{end}"))).join(" to ")
  })
}

// How high a line in a figure is drawn at this minute, in whole points.
pub fn drawn_level(tab: BrowserTab, figure: Str, line: Str, minute: Int) -> Int {
  points = tab.attribute(css("{figure} polyline.line-{line}"), "points") else panic("no line")
  rest = points.cut_text(" {minute},").1 else panic("no point at that minute")
  y = rest.cut(' ').0.to_int() else panic("no height")
  (1000 - y + 5) / 10
}
