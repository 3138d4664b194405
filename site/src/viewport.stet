// Which part of the swing the timeline is scrolled to.
import page
import ./shown
import ./swing_time { Span, day }

pub var visible = Span(0, day)

// The minute of the swing at this distance from the window's left, kept to the part that shows.
pub fn minute_at(client_x: F64) -> Int {
  (some(frame), some(track)) = (page.rect("#timeline"), page.rect("#swing")) else return 0
  x = client_x.clamp(frame.x, frame.x + frame.width) - track.x
  (x / track.width * F64(shown.roster.end())).round().to_int_clamped(0, shown.roster.end())
}

pub fn measure() {
  frame = page.rect("#timeline") else return
  @visible = Span { from: minute_at(frame.x), to: minute_at(frame.x + frame.width) }
}

pub fn center_on(minute: Int) {
  (some(frame), some(track)) = (page.rect("#timeline"), page.rect("#swing")) else return
  left = F64(minute) / F64(shown.roster.end()) * track.width - frame.width / 2.0
  Window.scroll("timeline", left.round().to_int() else 0, 0)
}

// Shows all of `span` if it fits, and otherwise its end, which is where its dip is.
pub fn show(span: Span) {
  measure()
  center_on(max(span.middle(), span.to - @visible.length() / 2))
}

pub fn bring_into_view(minute: Int) {
  if not @visible.has(minute) { center_on(minute) }
}
