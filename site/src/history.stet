// The steps that Undo and Redo can take.
import extra/undo
import ./hint
import ./ideas { Idea }
import ./numbering
import ./plan { Plan }

// All that a step brings back. The roster is a part of the plan.
type Version { plan: Plan, numbering: Int, hinted: Idea? }

var steps = undo.History<Version>.new()
pub live can_undo = @steps.can_undo()
pub live can_redo = @steps.can_redo()

fn version_of(plan: Plan) -> Version {
  Version { plan, numbering: numbering.current, hinted: hint.idea }
}

// Call this before the plan, its numbering or its hint is changed.
pub fn record(before: Plan) { @steps.record(version_of(before)) }

pub fn clear() { @steps.clear() }

// These two bring back a step's numbering and hint, and return its plan for the caller to save.
pub fn step_back(now: Plan) -> Plan? {
  var version = version_of(now)
  if @steps.undo(edit version) { arrive_at(version) } else { none }
}

pub fn step_forward(now: Plan) -> Plan? {
  var version = version_of(now)
  if @steps.redo(edit version) { arrive_at(version) } else { none }
}

fn arrive_at(take version: Version) -> Plan {
  numbering.return_to(version.numbering)
  hint.show_for(version.hinted)
  version.plan
}
