// The browser's own slider, except that scrolling the page from it leaves its value alone.
import ./gesture { Gesture }

// The browser moves a slider as soon as a finger lands. `asked` holds that value back until the
// finger turns out to be a tap or a drag.
data Touch { gesture: Gesture, before: Int, asked: Int? = none }

pub view Slider(current: Int, on.slide: Int, ...input) {
  var touch: Touch? = none

  fn land(event: PointerEvent) {
    gesture = Gesture(event)
    @touch = if gesture.is_finger { Touch { gesture, before: current } } else { none }
  }

  fn ask_for(asked: Int) {
    if edit @touch is some(touch) and touch.gesture.kind != :drag {
      touch.asked = asked
    } else {
      on.slide(asked)
    }
  }

  fn follow(event: PointerEvent) {
    edit held = @touch else return
    held.gesture.follow(event)
    if held.gesture.kind == :drag and held.asked.take() is some(asked) { on.slide(asked) }
  }

  fn lift(event: PointerEvent) {
    follow(event)
    lifted = @touch.take() else return
    if lifted.gesture.kind == :tap and lifted.asked is some(asked) { on.slide(asked) }
  }

  // The browser's slider may go on following a finger that scrolls, so the touch is still kept.
  fn give_way() {
    edit held = @touch else return
    (has_slid, before) = (held.gesture.kind == :drag, held.before)
    held.gesture.cancel()
    if has_slid { on.slide(before) }
  }

  <input
    type="range"
    value={current}
    on.input={ask_for(value)}
    on.pointerdown={land(event)}
    on.pointermove={follow(event)}
    on.pointerup={lift(event)}
    on.pointercancel={give_way()}
    on.touchend={@touch = none}
    on.touchcancel={@touch = none}
    ...
  />
}
