import test_tabs { BrowserTab, css, open_tab, wait }
import ./week { Span, week_end }

pub fn open_planner() -> BrowserTab {
  tab = open_tab("/")
  tab.click("Combine the curves")
  wait(100ms)
  tab
}

pub fn readout(tab: BrowserTab, id: Str) -> List<Text> { tab.texts(css("#{id} dd")) }

// The minutes that an element covers, going by where it's drawn on the timeline.
pub fn drawn_span(tab: BrowserTab, target: Str) -> Span {
  (track, box) = (tab.bounding_box(css("#week")), tab.bounding_box(target))
  from = (box.x - track.x) / track.width * F64(week_end)
  length = box.width / track.width * F64(week_end)
  Span(from.round().to_int_clamped(0, week_end), length.round().to_int_clamped(0, week_end))
}
