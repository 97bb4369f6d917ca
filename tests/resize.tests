// Worked examples of resizing a block.

import guardrows { Allocator, Device }
import ./helpers { add_filled, one_bank, pattern, totals, zeros }

const row = 4096

// Where the first block goes, unless a limit is set.
const first = 20_480

test "a size that rounds up to the same one changes nothing" {
  var heap = one_bank()
  _ = add_filled(edit heap, 0, 100)
  before = copy heap.device_memory()
  expect heap.resize(0, first, each(65, 128)) == first
  expect heap.device_memory() == before
}

test "a block shrinks where it is, whatever the limit is, and gives up its rows" {
  var heap = one_bank()
  _ = add_filled(edit heap, 0, 12_288)
  expect add_filled(edit heap, 1, 100) == 40_960
  bystander = heap.account(1)
  heap.set_limit(0, 0)

  expect heap.resize(0, first, 1) == first
  expect (try heap.block(0, first)) == pattern(64)
  expect heap.device_memory()[first + 64..first + 12_288] == zeros(12_224)
  expect totals(heap, 0) == [1, 64, 4096, 20_480] and heap.guard_bytes() == 32_768
  expect (try heap.block(1, 40_960)) == pattern(128) and heap.account(1) == bystander
}

test "the bytes that a block gives up can be used again" {
  var heap = one_bank()
  _ = add_filled(edit heap, 0, row)
  heap.set_limit(0, 0)
  expect heap.allocate(0, 64) fails :over_limit
  expect heap.resize(0, first, 1024) == first
  expect heap.free(0, first + 1024) fails :not_a_block
  expect heap.allocate(0, row - 1024) == first + 1024
}

test "a block grows where it is, within its row" {
  var heap = one_bank()
  _ = add_filled(edit heap, 0, 100)
  heap.set_limit(0, each(none, some(0)))
  expect heap.resize(0, first, 1000) == first
  expect (try heap.block(0, first)) == pattern(128) + zeros(896)
  expect totals(heap, 0) == [1, 1024, 4096, 20_480]
  expect heap.free(0, first + 128) fails :not_a_block
}

test "a block grows into its own guard, which moves out" {
  var heap = one_bank()
  _ = add_filled(edit heap, 0, row)
  expect heap.resize(0, first, 12_288) == first
  expect (try heap.block(0, first)) == pattern(row) + zeros(2 * row)
  expect totals(heap, 0) == [1, 12_288, 12_288, 28_672] and heap.guard_bytes() == 16_384
}

test "a block can grow to the last cell of the device, and no further" {
  var heap = one_bank()
  _ = add_filled(edit heap, 0, 64)
  expect heap.resize(0, first, 59 * row + 1) fails :no_room
  expect heap.resize(0, first, 59 * row) == first
  expect heap.resize(0, first, 59 * row + 1) fails :no_room
  expect (try heap.block(0, first)) == pattern(64) + zeros(59 * row - 64)
}

test "a buffer grows a little at a time, to nearly all of its limit" {
  (step, mib) = (65_536, 1 << 20)
  var heap = Allocator.new(Device.striped(16, 8192, 8192, 256), distance: 2, tenants: 3)
  heap.set_limit(0, 8 * mib)
  offset = add_filled(edit heap, 0, step)
  for size in 2 * step..=7 * mib by step { expect heap.resize(0, offset, size) == offset }
  expect (try heap.block(0, offset))[..step] == pattern(step)
  expect totals(heap, 0) == [1, 7_340_032, 7_340_032, 7_864_320]
}

test "a block moves rather than grow into another tenant's guard" {
  var heap = one_bank()
  _ = add_filled(edit heap, 0, row)
  expect add_filled(edit heap, 1, 64) == 8 * row
  moved = heap.resize(0, first, row + 1)
  expect moved >= 11 * row and heap.row_use(0, 6) == :guard
  expect (try heap.block(0, moved)) == pattern(row) + zeros(64)
  expect (try heap.block(1, 8 * row)) == pattern(64)
}

test "a block doesn't grow into the free part of another tenant's row" {
  var heap = one_bank(distance: 0)
  offset = add_filled(edit heap, 0, row)
  expect heap.allocate(1, 64) == offset + row and heap.allocate(1, 64) == offset + row + 64
  heap.free(1, offset + row)
  expect heap.resize(0, offset, row + 64) >= offset + 2 * row
}

test "a block grows where it is only as far as the limit allows" {
  var heap = one_bank()
  _ = add_filled(edit heap, 0, row)
  heap.set_limit(0, 6 * row - 1)
  expect heap.resize(0, first, row + 1) fails :over_limit
  expect (try heap.block(0, first)) == pattern(row) and totals(heap, 0) == [1, row, row, 5 * row]
  heap.set_limit(0, 6 * row)
  expect heap.resize(0, first, 2 * row) == first
}

test "a block that's too dear to grow where it is moves to a place that's allowed" {
  var heap = one_bank()
  offsets = [row, 2 * row, row].map(size => add_filled(edit heap, 0, size))
  heap.free(0, offsets[1])
  heap.set_limit(0, 0)
  expect heap.resize(0, offsets[2], 2 * row) == offsets[1]
  expect totals(heap, 0) == [2, 3 * row, 3 * row, 7 * row]
}

test "a block that only its limit keeps from growing isn't told that there's no room" {
  var heap = one_bank()
  _ = add_filled(edit heap, 0, 40 * row)
  heap.set_limit(0, 44 * row)
  expect heap.allocate(0, 41 * row) fails :no_room
  expect heap.resize(0, first, 41 * row) fails :over_limit
  heap.set_limit(0, 45 * row)
  expect heap.resize(0, first, 41 * row) == first
}

test "a block moves within its tenant's rows rather than take a new row to stay" {
  var heap = one_bank()
  _ = add_filled(edit heap, 0, 1024)
  _ = add_filled(edit heap, 0, row - 1152)
  offset = add_filled(edit heap, 0, 64)
  heap.free(0, first)
  expect heap.resize(0, offset, 128) == offset
  size = each(192, 1024, 1025)
  expect heap.resize(0, offset, size) == if size <= 1024 { first + 1024 - size } else { offset }
  expect heap.account(0).row_bytes == if size <= 1024 { row } else { 2 * row }
}

test "a block with another right after it moves to grow" {
  var heap = one_bank()
  expect add_filled(edit heap, 0, 64) == first and add_filled(edit heap, 0, 64) == 20_544
  expect heap.resize(0, first, 200) == 20_608
  expect (try heap.block(0, 20_608)) == pattern(64) + zeros(192)
  expect heap.device_memory()[first..first + 64] == zeros(64)
  expect heap.free(0, first) fails :not_a_block
  expect (try heap.block(0, 20_544)) == pattern(64) and totals(heap, 0) == [2, 320, 4096, 20_480]
}

test "a block at the end of the device moves to grow" {
  var heap = one_bank()
  heap.set_limit(0, 12_288)
  expect add_filled(edit heap, 0, row) == 258_048
  heap.set_limit(0, none)
  expect heap.resize(0, 258_048, 4097) == 253_888
  expect (try heap.block(0, 253_888)) == pattern(row) + zeros(64)
  expect heap.device_memory()[258_048..] == zeros(row)
  expect totals(heap, 0) == [1, 4160, 8192, 20_480]
}

test "a block that has to move is refused as a new one would be" {
  var heap = one_bank()
  expect add_filled(edit heap, 0, 128) == first and add_filled(edit heap, 0, 128) == 20_608
  heap.set_limit(0, 0)
  expect heap.resize(0, first, 8192) fails :over_limit
  expect heap.resize(0, first, each(262_144, Int.max_value())) fails :no_room
  expect (try heap.block(0, first)) == pattern(128) and (try heap.block(0, 20_608)) == pattern(128)
  expect totals(heap, 0) == [2, 256, 4096, 20_480]
}

test "a block never slides into a place that overlaps its old one" {
  var heap = one_bank()
  expect heap.allocate(0, 102_400) == first and add_filled(edit heap, 0, 139_264) == 122_880
  heap.free(0, first)
  expect heap.resize(0, 122_880, 139_265) fails :no_room
  expect (try heap.block(0, 122_880)) == pattern(139_264)
  expect totals(heap, 0) == [1, 139_264, 139_264, 147_456]
}

test "a move counts both places against the limit" {
  var heap = one_bank()
  expect add_filled(edit heap, 0, row) == first and heap.allocate(1, 64) == 32_768
  heap.set_limit(0, 36_863)
  expect heap.resize(0, first, 2 * row) fails :over_limit
  heap.set_limit(0, 36_864)
  expect heap.resize(0, first, 2 * row) == 253_952
  expect (try heap.block(0, 253_952)) == pattern(row) + zeros(row)
  expect heap.account(0).footprint == 16_384 and heap.guard_bytes() == 32_768
}

test "the tenant is looked at first, then the offset, and then the size" {
  var heap = one_bank()
  _ = add_filled(edit heap, 0, 128)
  size = each(0, Int.min_value())
  expect heap.resize(each(3, -1), first, size) fails :unknown_tenant
  expect heap.resize(1, first, size) fails :not_a_block
  expect heap.resize(0, first, size) fails :bad_size
  expect heap.resize(0, each(20_544, 0, -64, Int.max_value()), 64) fails :not_a_block
  expect (try heap.block(0, first)) == pattern(128)
}
