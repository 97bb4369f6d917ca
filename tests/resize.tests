// Worked examples of resizing a block.

import guardrows { Allocator, Device }

const row = 4096

// Where the first block goes, unless a limit is set.
const first = 20_480

fn one_bank() -> Allocator {
  Allocator.new(Device.new(64, row, []), distance: 2, tenants: 3)
}

// No byte is 0, and a copy that's out by some cells doesn't match.
fn pattern(size: Int) -> List<u8> { List.filled_by(size, at => u8(1 + at % 251)) }

fn zeros(size: Int) -> List<u8> { List.filled(size, u8(0)) }

fn add_filled(edit heap: Allocator, tenant: Int, size: Int) -> Int {
  offset = heap.allocate(tenant, size)
  edit bytes = heap.block(tenant, offset) else panic("the new block is missing")
  bytes.copy_from(pattern(bytes.size))
  offset
}

fn totals(heap: Allocator, tenant: Int) -> [Int; 4] {
  account = heap.account(tenant)
  [account.blocks, account.bytes, account.row_bytes, account.footprint]
}

test "a size that rounds up to the same one changes nothing" {
  var heap = one_bank()
  _ = add_filled(edit heap, 0, 100)
  before = copy heap.device_memory()
  expect heap.resize(0, first, each(65, 128)) == first
  expect heap.device_memory() == before
}

test "a block shrinks where it is, whatever the limit is, and gives up its rows" {
  var heap = one_bank()
  _ = add_filled(edit heap, 0, 12_288)
  expect add_filled(edit heap, 1, 100) == 40_960
  bystander = heap.account(1)
  heap.set_limit(0, 0)

  expect heap.resize(0, first, 1) == first
  expect (try heap.block(0, first)) == pattern(64)
  expect heap.device_memory()[first + 64..first + 12_288] == zeros(12_224)
  expect totals(heap, 0) == [1, 64, 4096, 20_480] and heap.guard_bytes() == 32_768
  expect (try heap.block(1, 40_960)) == pattern(128) and heap.account(1) == bystander
}

test "the bytes that a block gives up can be used again" {
  var heap = one_bank()
  _ = add_filled(edit heap, 0, row)
  heap.set_limit(0, 0)
  expect heap.allocate(0, 64) fails :over_limit
  expect heap.resize(0, first, 1024) == first
  expect heap.free(0, first + 1024) fails :not_a_block
  expect heap.allocate(0, row - 1024) == first + 1024
}

test "a block with another right after it moves to grow" {
  var heap = one_bank()
  expect add_filled(edit heap, 0, 64) == first and add_filled(edit heap, 0, 64) == 20_544
  expect heap.resize(0, first, 200) == 20_608
  expect (try heap.block(0, 20_608)) == pattern(64) + zeros(192)
  expect heap.device_memory()[first..first + 64] == zeros(64)
  expect heap.free(0, first) fails :not_a_block
  expect (try heap.block(0, 20_544)) == pattern(64) and totals(heap, 0) == [2, 320, 4096, 20_480]
}

test "a block at the end of the device moves to grow" {
  var heap = one_bank()
  heap.set_limit(0, 12_288)
  expect add_filled(edit heap, 0, row) == 258_048
  heap.set_limit(0, none)
  expect heap.resize(0, 258_048, 4097) == 253_888
  expect (try heap.block(0, 253_888)) == pattern(row) + zeros(64)
  expect heap.device_memory()[258_048..] == zeros(row)
  expect totals(heap, 0) == [1, 4160, 8192, 20_480]
}

test "a block that has to move is refused as a new one would be" {
  var heap = one_bank()
  expect add_filled(edit heap, 0, 128) == first and add_filled(edit heap, 0, 128) == 20_608
  heap.set_limit(0, 0)
  expect heap.resize(0, first, 8192) fails :over_limit
  expect heap.resize(0, first, each(262_144, Int.max_value())) fails :no_room
  expect (try heap.block(0, first)) == pattern(128) and (try heap.block(0, 20_608)) == pattern(128)
  expect totals(heap, 0) == [2, 256, 4096, 20_480]
}

test "the tenant is looked at first, then the offset, and then the size" {
  var heap = one_bank()
  _ = add_filled(edit heap, 0, 128)
  size = each(0, Int.min_value())
  expect heap.resize(each(3, -1), first, size) fails :unknown_tenant
  expect heap.resize(1, first, size) fails :not_a_block
  expect heap.resize(0, first, size) fails :bad_size
  expect heap.resize(0, each(20_544, 0, -64, Int.max_value()), 64) fails :not_a_block
  expect (try heap.block(0, first)) == pattern(128)
}
