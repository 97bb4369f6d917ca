// What the worked examples share.

import guardrows { Allocator, Device }

// One bank of 64 rows of 4,096 bytes.
pub fn one_bank(distance: Int = 2) -> Allocator {
  Allocator.new(Device.new(64, 4096, []), distance, tenants: 3)
}

pub fn totals(heap: Allocator, tenant: Int) -> [Int; 4] {
  account = heap.account(tenant)
  [account.blocks, account.bytes, account.row_bytes, account.footprint]
}

// No byte is 0, and a copy that's out by some cells doesn't match.
pub fn pattern(size: Int) -> List<u8> { List.filled_by(size, at => u8(1 + at % 251)) }

pub fn zeros(size: Int) -> List<u8> { List.filled(size, u8(0)) }

// Allocates a block, and writes the pattern to it.
pub fn add_filled(edit heap: Allocator, tenant: Int, size: Int) -> Int {
  offset = heap.allocate(tenant, size)
  edit bytes = heap.block(tenant, offset) else panic("the new block is missing")
  bytes.copy_from(pattern(bytes.size))
  offset
}
