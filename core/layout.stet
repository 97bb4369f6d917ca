// Lays the bookkeeping's tables out one after another, from the start of the device.
//
// Each table is a small record that only knows where it is. All that changes is in the device's
// memory, which its methods are given, and a table of zeros is an empty one.

import ./device { cell_bytes }

pub type Layout { pub readonly size: Size }
  claim @size % cell_bytes == 0

pub fn Layout.new() -> Layout { Layout { size: 0 } }

// Returns the new table's offset.
pub fn Layout.reserve(edit self, bytes: Size) -> Size {
  claim result == old @size and result + bytes <= @size

  at = @size
  @size += bytes.round_up(cell_bytes)
  at
}

// The bytes of one table. Claims read a table through this, so that what they say of it stays true
// while only other parts of the memory change.
pub spec fn table_in(memory: [u8], at: Int, end: Int) -> [u8] {
  if 0 <= at <= end <= memory.size { memory[at..end] } else { [] }
}

// Nothing has changed outside one range of the memory.
pub spec fn only_changed(before: [u8], after: [u8], at: Int, end: Int) -> Bool {
  after.size == before.size and every i in 0..before.size { at <= i < end or after[i] == before[i] }
}

// The number at an offset in a table, or 0 if that's outside it.
pub spec fn u64_at(table: [u8], at: Int) -> u64 {
  if 0 <= at and at + 8 <= table.size <= 1 << 48 { table.load_le64(at) } else { 0 }
}

pub spec fn u32_at(table: [u8], at: Int) -> u32 {
  if 0 <= at and at + 4 <= table.size <= 1 << 48 { table.load_le32(at) } else { 0 }
}
