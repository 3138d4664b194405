// Tells a finger's tap from its drag, and both from a scroll of the page.

// A finger is seldom perfectly still. It's a tap until it's this many pixels from where it landed.
const tap_radius = 15.0

// The browser's positions are only about this exact, so 15 pixels can come as 14.9999.
const rounding = 0.001

// In pixels. Any less could be the layout's own rounding.
const least_scroll = 0.5

pub type Kind = tap | drag | scroll

// What one pointer has done since it went down. A mouse is steady, so it drags from the start. A
// pen slips and scrolls as a finger does, and counts as one.
pub type Gesture {
  pub readonly pointer: Int,
  pub readonly is_finger: Bool,
  pub readonly kind: Kind,
  landing: PointerEvent,
}

pub fn Gesture.new(landing: PointerEvent) -> Gesture {
  is_finger = landing.touch or landing.pen
  Gesture { pointer: landing.id, is_finger, kind: if is_finger { :tap } else { :drag }, landing }
}

// Once a finger has gone too far for a tap, it stays a drag or a scroll even if it comes back.
pub fn Gesture.follow(edit self, event: PointerEvent) {
  if event.id != @pointer or @kind != :tap { return }
  if has_target_moved(@landing, event) {
    @kind = :scroll
    return
  }

  (right, down) = (event.client_x - @landing.client_x, event.client_y - @landing.client_y)
  if right.hypot(down) + rounding < tap_radius { return }
  @kind = if right.abs() > down.abs() { :drag } else { :scroll }
}

// The browser has taken the pointer over.
pub fn Gesture.cancel(edit self) { @kind = :scroll }

pub fn Gesture.is_finger_drag(self) -> Bool { @is_finger and @kind == :drag }

// A finger that lands on a coasting page only means to stop it, and the page slides on a little
// under it. An event's x and y are from its element's corner, so they tell where that corner is.
fn has_target_moved(before: PointerEvent, now: PointerEvent) -> Bool {
  right = (now.client_x - now.x) - (before.client_x - before.x)
  down = (now.client_y - now.y) - (before.client_y - before.y)
  right.hypot(down) >= least_scroll
}
