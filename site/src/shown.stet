// The plan as the page shows it, and the figures that follow from it.
import ./drag
import ./moves
import ./outlook { Outlook }
import ./samples { sample_for }
import ./saved_plan

// A drag is only a preview until it's let go, so one that's interrupted leaves nothing behind.
pub live plan = if drag.current is some(held) {
  moves.dragged(saved_plan.current, held.grip, held.minutes)
} else {
  saved_plan.current
}

pub live roster = saved_plan.current.roster
pub live timeline = @roster.timeline()

pub live outlook = Outlook(@plan)
pub live lowest = @outlook.lowest()

// The reader's plan is compared with its own roster's sample.
pub live sample_outlook = Outlook(sample_for(@roster))
pub live sample_lowest = @sample_outlook.lowest()
