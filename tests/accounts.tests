// Worked examples of accounts.

import guardrows { Allocator, Device }

fn one_bank() -> Allocator {
  Allocator.new(Device.new(64, 4096, []), distance: 2, tenants: 3)
}

fn totals(heap: Allocator, tenant: Int) -> [Int; 4] {
  account = heap.account(tenant)
  [account.blocks, account.bytes, account.row_bytes, account.footprint]
}

test "a shared guard counts in full for both tenants" {
  var heap = one_bank()
  first = heap.allocate(0, 100)
  second = heap.allocate(1, 100)
  expect second - first == 3 * 4096
  expect totals(heap, 0) == [1, 128, 4096, 20_480] and totals(heap, 1) == [1, 128, 4096, 20_480]

  heap.free(0, first)
  expect totals(heap, 0) == [0, 0, 0, 0] and totals(heap, 1) == [1, 128, 4096, 20_480]
}
