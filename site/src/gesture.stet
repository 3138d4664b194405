// Tells a finger's tap from its drag, and both from a scroll of the page.

// A finger is seldom perfectly still. It's a tap until it's this many pixels from where it landed.
const tap_radius = 15.0

// The browser's positions are only about this exact, so 15 pixels can come as 14.9999.
const rounding = 0.001

// In pixels. Any less could be the layout's own rounding.
const least_scroll = 0.5

type Kind = tap | drag | scroll

// What one pointer has done since it went down.
type Press { landing: PointerEvent, kind: Kind }

// The press that's under way on a control, if any. A control keeps one of these, and calls `start`,
// `follow`, `finish` and `cancel` for pointerdown, pointermove, pointerup and pointercancel.
pub type Gesture { press: Press? }

pub fn Gesture.new() -> Gesture { Gesture { press: none } }

// A pen slips and scrolls as a finger does, and counts as one.
pub fn is_finger(event: PointerEvent) -> Bool { event.touch or event.pen }

// A mouse is steady, so it drags from the start.
pub fn Gesture.start(edit self, landing: PointerEvent) {
  @press = Press { landing, kind: if is_finger(landing) { :tap } else { :drag } }
}

// Returns whether it's now a drag. Once a finger has gone too far for a tap, it stays a drag or a
// scroll even if it comes back.
pub fn Gesture.follow(edit self, event: PointerEvent) -> ignorable Bool {
  edit press = @press else return false
  if press.kind == :tap and press.landing.id == event.id {
    press.kind = kind_of_move(press.landing, event)
  }

  press.kind == :drag
}

// Returns whether the control should act on it, as it should on a tap or a drag.
pub fn Gesture.finish(edit self, event: PointerEvent) -> Bool {
  @follow(event)
  @press.take()?.kind is some(:tap | :drag)
}

pub fn Gesture.cancel(edit self) { @press = none }

pub fn Gesture.is_made_by(self, event: PointerEvent) -> Bool { @press?.landing.id == event.id }

pub fn Gesture.is_finger_drag(self) -> Bool {
  @press is some(press) and press.kind == :drag and is_finger(press.landing)
}

fn kind_of_move(landing: PointerEvent, now: PointerEvent) -> Kind {
  if has_target_moved(landing, now) { return :scroll }
  (right, down) = (now.client_x - landing.client_x, now.client_y - landing.client_y)
  if right.hypot(down) + rounding < tap_radius { return :tap }
  if right.abs() > down.abs() { :drag } else { :scroll }
}

// A finger that lands on a coasting page only means to stop it, and the page slides on a little
// under it. An event's x and y are from its element's corner, so they tell where that corner is.
fn has_target_moved(before: PointerEvent, now: PointerEvent) -> Bool {
  right = (now.client_x - now.x) - (before.client_x - before.x)
  down = (now.client_y - now.y) - (before.client_y - before.y)
  right.hypot(down) >= least_scroll
}
