// The part of the plan that a pointer has hold of. A drag changes nothing until it's let go.
import ./gesture { Gesture }
import ./moves { Grip }

// `minutes` is how far the pointer has gone from `start`, the minute where it took hold.
pub data Drag { grip: Grip, start: Int, minutes: Int = 0 }

// All the roster's handles share these, so only one is held at a time.
var gesture = Gesture()
pub var current: Drag? = none

pub live is_finger_dragging = @gesture.is_finger_drag()

pub fn is_made_by(event: PointerEvent) -> Bool { @gesture.is_made_by(event) }

// Here and in `follow`, `minute` is the one that's under the pointer.
pub fn start(grip: Grip, event: PointerEvent, minute: Int) {
  @gesture.start(event)
  @current = Drag { grip, start: minute }
}

// Even a write that changes nothing has every sleep checked for redrawing, so this avoids those.
pub fn follow(event: PointerEvent, minute: Int) {
  var followed = @gesture
  is_drag = followed.follow(event)
  if followed != @gesture { @gesture = followed }
  held = @current else return
  minutes = moves.snap(minute - held.start)
  if is_drag and minutes != held.minutes { @current = Drag { ..held, minutes } }
}

// Returns the part that was tapped or dragged, and none after a scroll.
pub fn finish(event: PointerEvent) -> Grip? {
  grip = @current.take()?.grip
  if @gesture.finish(event) { grip } else { none }
}

pub fn cancel() {
  @gesture.cancel()
  @current = none
}
