// The part of the plan that a pointer has hold of. A drag changes nothing until it's let go.
import ./gesture { Gesture }
import ./moves { Grip }

// `minutes` is how far the pointer has gone from `start`, the minute where it took hold.
pub data Drag { grip: Grip, gesture: Gesture, start: Int, minutes: Int = 0 }

pub var current: Drag? = none

pub fn is_made_by(event: PointerEvent) -> Bool { @current?.gesture.pointer == event.id }

// `minute` is the one that's under the pointer.
pub fn start(grip: Grip, event: PointerEvent, minute: Int) {
  @current = Drag { grip, gesture: Gesture(event), start: minute }
}

pub fn follow(event: PointerEvent, minute: Int) {
  var held = @current else return
  held.gesture.follow(event)
  if held.gesture.kind == :drag { held.minutes = moves.snap(minute - held.start) }
  if @current != held { @current = held }
}

pub fn cancel() { @current = none }
