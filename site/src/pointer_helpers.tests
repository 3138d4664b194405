// Presses and drags the page for a test, by the mouse or a finger.
import test_tabs { BrowserTab, css }
import ./page_helpers { timeline_end }

pub type Pointer = mouse | finger | second_finger

// Pixels to the right, and down.
pub type Offset = (F64, F64)

fn finger_number(pointer: Pointer) -> Int {
  if pointer == :second_finger { 2 } else { 1 }
}

fn middle_of(tab: BrowserTab, target: Str) -> Offset {
  box = tab.bounding_box(target)
  (box.width / 2.0, box.height / 2.0)
}

// Lands on a target and goes through `path`, without letting go. `from` is measured from the
// target's corner, and is otherwise its middle. The path is measured from where the pointer landed.
pub fn hold(
  tab: BrowserTab,
  pointer: Pointer,
  target: Str,
  from: Offset? = none,
  path: [Offset] = [],
) {
  (x, y) = from else middle_of(tab, target)

  // This scrolls the point into view, so that the target is measured before the press changes it.
  tab.point_at(target, x, y)
  landed = tab.bounding_box(target)
  finger = finger_number(pointer)
  if pointer == :mouse { tab.pointer_down() } else { tab.finger_down(target, x, y, finger: finger) }
  for (right, down) in path {
    now = tab.bounding_box(target)
    (next_x, next_y) = (x + right + landed.x - now.x, y + down + landed.y - now.y)
    if pointer == :mouse {
      tab.point_at(target, next_x, next_y)
    } else {
      tab.finger_move(target, next_x, next_y, finger: finger)
    }
  }
}

pub fn release(tab: BrowserTab, pointer: Pointer) {
  if pointer == :mouse { tab.pointer_up() } else { tab.finger_up(finger: finger_number(pointer)) }
}

// Holds and lets go. With no path, that's a click or a tap.
pub fn stroke(
  tab: BrowserTab,
  pointer: Pointer,
  target: Str,
  from: Offset? = none,
  path: [Offset] = [],
) {
  hold(tab, pointer, target, from: from, path: path)
  release(tab, pointer)
}

// Holds a part of the roster, and takes it this many minutes along the timeline. The pointer lands
// near the part's left end, which leaves room on the screen to take even the last part later.
pub fn begin_drag(tab: BrowserTab, pointer: Pointer, part: Str, minutes: Int) {
  pixels = F64(minutes) / F64(timeline_end(tab)) * tab.bounding_box(css("#swing")).width
  hold(tab, pointer, part, from: (6.0, 20.0), path: [(pixels, 0.0)])
}

pub fn drag_by(tab: BrowserTab, pointer: Pointer, part: Str, minutes: Int) {
  begin_drag(tab, pointer, part, minutes)
  release(tab, pointer)
}

// The middle of the bar that's drawn for one end of a sleep, in pixels from the corner of #swing.
pub fn bar_of(tab: BrowserTab, handle: Str) -> Offset {
  (swing, box) = (tab.bounding_box(css("#swing")), tab.bounding_box(css(handle)))
  turned = ":is(.inside, .one_row_down)"
  is_at_left = tab.count(css("{handle}:is(.start{turned}, .finish:not({turned}))")) == 1
  x = if is_at_left { box.x + 6.0 } else { box.x + box.width - 6.0 }
  (x - swing.x, box.y + box.height / 2.0 - swing.y)
}
