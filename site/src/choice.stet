// The part of the plan that's chosen, which is what the inspector shows and the keys act on.
import ./drag
import ./moves { Grip }

// This is what's chosen whenever no finger is dragging.
pub var lasting: Grip? = none

// A finger makes no lasting choice until it lifts, since the browser may yet take it for a scroll.
pub live current = if drag.is_finger_dragging { drag.current?.grip } else { @lasting }

pub fn choose(grip: Grip) { @lasting = grip }

// Leaves nothing chosen, and nothing held.
pub fn let_go() {
  drag.cancel()
  @lasting = none
}
