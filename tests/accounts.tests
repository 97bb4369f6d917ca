// Worked examples of accounts and eviction.

import guardrows { Allocator, Device }

fn one_bank() -> Allocator {
  Allocator.new(Device.new(64, 4096, []), distance: 2, tenants: 3)
}

fn totals(heap: Allocator, tenant: Int) -> [Int; 4] {
  account = heap.account(tenant)
  [account.blocks, account.bytes, account.row_bytes, account.footprint]
}

test "a shared guard counts in full for both tenants" {
  var heap = one_bank()
  first = heap.allocate(0, 100)
  second = heap.allocate(1, 100)
  expect second - first == 3 * 4096
  expect totals(heap, 0) == [1, 128, 4096, 20_480] and totals(heap, 1) == [1, 128, 4096, 20_480]

  heap.free(0, first)
  expect totals(heap, 0) == [0, 0, 0, 0] and totals(heap, 1) == [1, 128, 4096, 20_480]
}

test "an eviction wipes and frees one tenant's blocks, and nobody else's" {
  var heap = one_bank()
  offsets = [100, 5000, 64].map(size => heap.allocate(0, size))
  kept = heap.allocate(1, 100)
  for offset in offsets { (try heap.block(0, offset)).fill(7) }
  (try heap.block(1, kept)).fill(9)
  bystander = heap.account(1)

  expect heap.evict(0) == 3
  expect heap.device_memory()[heap.bookkeeping_bytes..kept].all(byte => byte == 0)
  for offset in offsets { expect heap.free(0, offset) fails :not_a_block }
  expect totals(heap, 0) == [0, 0, 0, 0]
  expect (try heap.block(1, kept)) == List.filled(128, u8(9)) and heap.account(1) == bystander
  expect heap.guard_bytes() == 24_576

  expect heap.evict(0) == 0
  expect heap.allocate(0, 100) == offsets[0]
}

test "an eviction reaches the last cell of the device" {
  var heap = one_bank()
  var count = 0
  loop {
    _ = heap.allocate(0, 64) catch :no_room { break }
    count += 1
  }

  expect heap.block(0, heap.device.size() - 64) is not none
  expect heap.evict(0) == count and heap.guard_bytes() == 2 * 4096
}
