// Lays the bookkeeping's tables out one after another, from the start of the device.
//
// Each table is a small record that only knows where it is. All that changes is in the device's
// memory, which its methods are given, and a table of zeros is an empty one.

import ./device { cell_bytes }

pub type Layout { pub readonly size: Int }

pub fn Layout.new() -> Layout { Layout { size: 0 } }

// Returns the new table's offset.
pub fn Layout.reserve(edit self, bytes: Int) -> Int {
  at = @size
  @size += bytes.round_up(cell_bytes)
  at
}
