// What a press on the roster takes hold of.
import test_tabs { BrowserTab, open_blank_tab, wait }
import ./helpers { drawn_span, show_plan }
import ./plan { Plan, sample }
import ./week { Span, at }

with test_tabs

type Pointer = mouse | finger

// A finger is on a phone, where an hour is narrowest and the handles are widest.
fn open_for(pointer: Pointer, plan: Plan) -> BrowserTab {
  tab = open_blank_tab()
  if pointer == :finger {
    tab.add_touch_screen()
    tab.resize(390, 800)
  }

  show_plan(tab, plan)
  tab.visit("/")
  tab.click("Combine the curves")
  wait(100ms)
  tab
}

// Presses the middle of a target, moves this many pixels to the right, and lets go.
fn press_middle(tab: BrowserTab, pointer: Pointer, target: Str, pixels: F64 = 0.0) {
  box = tab.bounding_box(target)
  (x, y) = (box.width / 2.0, box.height / 2.0)
  if pointer == :mouse {
    tab.point_at(target, x, y)
    tab.pointer_down()
    if pixels != 0.0 { tab.point_at(target, x + pixels, y) }
    tab.pointer_up()
  } else {
    tab.finger_down(target, x, y)
    if pixels != 0.0 { tab.finger_move(target, x + pixels, y) }
    tab.finger_up()
  }
}

test "a short nap that touches the chosen sleep is dragged by its middle" {
  pointer = each(Pointer.mouse, :finger)
  nap = Span(at(:wednesday, 6), 30)
  tab = open_for(pointer, Plan.checked(sample.sleeps + [nap], sample.flight) else panic("it fits"))
  tab.click("Tuesday’s sleep")
  two_hours = tab.bounding_box("Wednesday’s nap").width * 4.0
  press_middle(tab, pointer, "Wednesday’s nap", pixels: two_hours)
  expect drawn_span(tab, "Wednesday’s nap") == Span(at(:wednesday, 8), 30)
  expect drawn_span(tab, "Tuesday’s sleep") == Span(at(:tuesday, 21, minutes: 30), 510)
}
