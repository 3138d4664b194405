// The notice of how much sleep a new bus or drive took. It lasts until the plan next changes.

pub var minutes_lost = 0

// This tells one notice from the next, even if both are of the same loss.
pub var serial_number = 0

pub fn show(minutes: Int) {
  @minutes_lost = minutes
  @serial_number += 1
}

pub fn clear() { @minutes_lost = 0 }
