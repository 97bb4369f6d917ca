// Worked examples of accounts, limits and eviction.

import guardrows { Allocator, Device }
import ./helpers { one_bank, totals }

test "a shared guard counts in full for both tenants" {
  var heap = one_bank()
  first = heap.allocate(0, 100)
  second = heap.allocate(1, 100)
  expect second - first == 3 * 4096
  expect heap.account(0).limit is none and heap.account(1).limit is none
  expect totals(heap, 0) == [1, 128, 4096, 20_480] and totals(heap, 1) == [1, 128, 4096, 20_480]

  heap.free(0, first)
  expect totals(heap, 0) == [0, 0, 0, 0] and totals(heap, 1) == [1, 128, 4096, 20_480]
}

test "a limit is any number of bytes from 0 up, and can be changed or removed" {
  var heap = one_bank()
  limit = each(0, 1, 12_288, Int.max_value())
  heap.set_limit(0, limit)
  expect heap.set_limit(0, each(-1, Int.min_value())) fails :bad_limit
  expect heap.set_limit(3, -1) fails :unknown_tenant
  expect heap.account(0).limit == limit and heap.account(1).limit is none
  heap.set_limit(0, none)
  expect heap.account(0).limit is none
}

test "the last row needs no guard on its outer side, and so fits a smaller limit" {
  var heap = one_bank()
  heap.set_limit(0, 12_287)
  expect heap.allocate(0, 64) fails :over_limit
  heap.set_limit(0, 12_288)
  expect heap.device.locate(heap.allocate(0, 64)).row == 63
  expect heap.account(0).footprint == 12_288
}

test "a block with no safe place has no room, whatever the limit is" {
  var heap = one_bank()
  heap.set_limit(0, 20_480)
  expect heap.allocate(0, 262_144) fails :no_room
  expect heap.allocate(0, 12_289) fails :over_limit
  expect heap.allocate(0, 12_288) == 249_856
}

test "a tenant who is over its limit still gets room in its own rows" {
  var heap = one_bank()
  first = heap.allocate(0, 64)
  heap.set_limit(0, 0)
  expect heap.allocate(0, 4032) == first + 64
  expect totals(heap, 0) == [2, 4096, 4096, 20_480]
  expect heap.allocate(0, 64) fails :over_limit
  heap.set_limit(0, none)
  expect heap.allocate(0, 64) succeeds
}

test "a new row is allowed if the footprint doesn't grow" {
  var heap = one_bank()
  offsets = List.filled_by(3, _ => heap.allocate(0, 4096))
  heap.free(0, offsets[1])
  expect totals(heap, 0) == [2, 8192, 8192, 28_672]
  heap.set_limit(0, 0)
  expect heap.allocate(0, 4097) fails :over_limit
  expect heap.allocate(0, 4096) == offsets[1]
}

test "the one allowed place is found, though it crosses from one band to the next" {
  var heap = Allocator.new(Device.striped(4, 64, 1024, 256), distance: 2, tenants: 3)
  heap.set_limit(0, 5119)
  expect heap.allocate(0, 512) fails :over_limit
  heap.set_limit(0, 5120)
  expect heap.allocate(0, 512) == 253_696
  expect heap.row_use(2, 61) == :tenant(0) and heap.row_use(2, 62) == :tenant(0)
}

test "limits reserve nothing, and may add up to more than the device" {
  var heap = one_bank()
  for tenant in 0..3 { heap.set_limit(tenant, each(64 * 4096, Int.max_value())) }
  expect heap.allocate(0, 56 * 4096) succeeds
  expect heap.allocate(1, 4 * 4096) fails :no_room
}

test "a tenant who spreads thinly can't shut another out" {
  mib = 1 << 20
  var heap = Allocator.new(Device.striped(16, 2048, 8192, 256), distance: 2, tenants: 3)
  heap.set_limit(0, 16 * mib)
  kept = each(0, 159)
  for _ in 0..10 {
    var offsets = List<Int>()
    loop {
      offset = heap.allocate(0, 4096) catch :over_limit { break }
      offsets.push(offset)
      expect heap.account(0).footprint <= 16 * mib
    }

    for index, offset in offsets {
      if index % 160 != kept { heap.free(0, offset) }
    }
  }

  loop {
    _ = heap.allocate(1, 4096) catch :no_room { break }
  }

  expect heap.account(1).bytes > 200 * mib
}

test "an eviction wipes and frees one tenant's blocks, and nobody else's" {
  var heap = one_bank()
  heap.set_limit(0, 65_536)
  offsets = [100, 5000, 64].map(size => heap.allocate(0, size))
  kept = heap.allocate(1, 100)
  for offset in offsets { (try heap.block(0, offset)).fill(7) }
  (try heap.block(1, kept)).fill(9)
  bystander = heap.account(1)

  expect heap.evict(0) == 3
  expect heap.device_memory()[heap.bookkeeping_bytes..kept].all(byte => byte == 0)
  for offset in offsets { expect heap.free(0, offset) fails :not_a_block }
  expect totals(heap, 0) == [0, 0, 0, 0] and heap.account(0).limit == 65_536
  expect (try heap.block(1, kept)) == List.filled(128, u8(9)) and heap.account(1) == bystander
  expect heap.guard_bytes() == 24_576

  expect heap.evict(0) == 0
  expect heap.allocate(0, 100) == offsets[0]
}

test "a resized block is evicted as one block" {
  var heap = one_bank()
  offset = heap.allocate(0, 64)
  expect offset == 20_480 and heap.resize(0, offset, 200_000) == offset
  (try heap.block(0, offset)).fill(7)
  expect heap.resize(0, offset, 70_000) == offset and heap.block(0, offset)?.size == 70_016
  expect heap.allocate(0, 64) == 90_496
  expect totals(heap, 0) == [2, 70_080, 73_728, 90_112]

  expect heap.evict(0) == 2
  expect heap.device_memory()[heap.bookkeeping_bytes..].all(byte => byte == 0)
  expect heap.guard_bytes() == 8192
}

test "an eviction reaches the last cell of the device" {
  var heap = one_bank()
  var count = 0
  loop {
    _ = heap.allocate(0, 64) catch :no_room { break }
    count += 1
  }

  expect heap.block(0, heap.device.size() - 64) is not none
  expect heap.evict(0) == count and heap.guard_bytes() == 2 * 4096
}
