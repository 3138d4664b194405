// The line under the ideas, which speaks of the last one that was tried.
import ./ideas { Idea }
import ./roster { Roster }

// The last idea that went into the plan since it was the sample.
pub var idea: Idea? = none

pub fn show_for(tried: Idea?) { @idea = tried }

pub fn clear() { @idea = none }

pub fn text(roster: Roster) -> Str {
  @idea?.hint(roster)
    else "Can you lift the first night’s dip? And if you do, where does the lowest hour go?"
}
