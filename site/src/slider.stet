// The browser's own slider, except that scrolling the page from it leaves its value alone.
import ./gesture { Gesture, is_finger }

// The browser moves a slider as soon as a finger lands. `asked` holds that value back until the
// finger turns out to be a tap or a drag.
data Touch { before: Int, asked: Int? = none }

pub view Slider(current: Int, on.slide: Int, ...input) {
  var gesture = Gesture()

  // This outlasts a canceled gesture, since the browser's slider may go on following the finger.
  var touch: Touch? = none

  fn ask_for(asked: Int) {
    if edit @touch is some(touch) and not @gesture.is_finger_drag() {
      touch.asked = asked
    } else {
      on.slide(asked)
    }
  }

  fn grant_what_was_asked() {
    if edit @touch is some(touch) and touch.asked.take() is some(asked) { on.slide(asked) }
  }

  <input
    type="range"
    value={current}
    on.input={ask_for(value)}
    on.pointerdown={
      @gesture.start(event)
      @touch = if is_finger(event) { Touch { before: current } } else { none }
    }
    on.pointermove={if @gesture.follow(event) { grant_what_was_asked() }}
    on.pointerup={
      if @gesture.finish(event) { grant_what_was_asked() }
      @touch = none
    }
    on.pointercancel={
      if @gesture.is_finger_drag() and @touch is some(touch) { on.slide(touch.before) }
      @gesture.cancel()
    }
    on.touchend={@touch = none}
    on.touchcancel={@touch = none}
    ...
  />
}
