// The reader's plan, the ways to change it, and what follows from it.
import ./moves { Direction, Grip }
import ./outlook { Outlook }
import ./plan { Plan, sample }
import ./viewport
import ./week { Span }

// `minutes` is how far the pointer has gone from the minute where it took hold.
data Drag { grip: Grip, pointer: Int, start: Int, minutes: Int = 0 }

var kept = sample
var drag: Drag? = none
pub var chosen: Grip? = none

// A drag is only a preview until it's let go, so one that's interrupted leaves nothing behind.
pub live shown = if @drag is some(drag) {
  moves.dragged(@kept, drag.grip, drag.minutes)
} else {
  @kept
}

pub live current = Outlook(@shown)
pub live lowest = @current.lowest()
pub live usual = Outlook(sample)
pub live usual_lowest = @usual.lowest()

fn keep(next: Plan) {
  @kept = next
  @drag = none
}

pub fn start_drag(grip: Grip, pointer: Int, minute: Int) {
  if @drag is some(drag) and drag.pointer != pointer { return }
  @drag = Drag { grip, pointer, start: minute }
  @chosen = grip
}

pub fn continue_drag(pointer: Int, minute: Int) {
  held = @drag else return
  minutes = moves.snap(minute - held.start)
  if held.pointer == pointer and held.minutes != minutes { @drag = Drag { ..held, minutes } }
}

pub fn finish_drag(pointer: Int) {
  if @drag?.pointer == pointer { keep(@shown) }
}

pub fn cancel_drag() { @drag = none }

pub fn choose(grip: Grip) { @chosen = grip }

pub fn nudge(grip: Grip, direction: Direction) {
  next = moves.nudged(@shown, grip, direction) else return
  keep(next)
  @chosen = grip
  viewport.bring_into_view(moves.position(next, grip))
}

pub fn add_nap(gap: Span, middle: Int) {
  next = moves.with_nap(@shown, gap, middle) else return
  keep(next)
  index = next.sleeps.size - 1
  @chosen = :sleep(index)
  Window.focus("sleep-{index}")
}

pub fn remove_sleep(index: Int) {
  keep(moves.without_sleep(@shown, index))
  @chosen = none

  // The next sleep takes over this one's element, where a second Delete would remove it too.
  Window.focus("timeline")
}
