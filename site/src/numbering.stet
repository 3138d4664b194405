// The page knows a sleep by its index in the plan. A numbering lasts for as long as each index
// means the same sleep. A sleep's element is keyed by both, so the focus never passes to another.

pub var current = 0

// Undo takes `current` back, but not this, so a new numbering is never one that Redo still holds.
var newest = 0

pub fn start_new() {
  @newest += 1
  @current = @newest
}

pub fn return_to(earlier: Int) { @current = earlier }
