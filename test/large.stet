// No claim rules out a panic, and the other tests' devices are small. So this fills and empties
// devices at the far ends of what Device.new takes, where a count or a tree's note could overflow.

import guardrows { Allocator, Device }
import random

const mib = 1 << 20

data Block { tenant: Int, offset: Int, size: Int }

fn fill_and_empty(device: Device, distance: Int, tenants: Int) {
  var heap = Allocator.new(device, distance, tenants), rng = random.new(1), blocks = List<Block>()
  guards_at_first = heap.guard_bytes()

  // The blocks get smaller whenever they no longer fit, and a third of them are freed on the way.
  var largest = device.size() / 8
  while largest >= device.size() >> 14 {
    (tenant, size) = (rng.below(tenants), rng.between(largest / 2, largest))
    offset = heap.allocate(tenant, size) catch :no_room {
      largest /= 2
      continue
    }

    blocks.push(Block { tenant, offset, size })
    if rng.below(3) == 0 {
      gone = blocks.swap_remove(rng.below(blocks.size))
      heap.free(gone.tenant, gone.offset)
    }
  }

  if blocks.sum(block => block.size) < device.size() / 8 { panic("the device is nearly empty") }
  for block in blocks {
    if not heap.is_safe(block.tenant, block.offset, block.size) { panic("a block isn't safe") }
    if block.tenant % 2 == 1 { heap.free(block.tenant, block.offset) }
  }

  var evicted = 0
  for tenant in 0..tenants { evicted += heap.evict(tenant) }
  if evicted != blocks.count(block => block.tenant % 2 == 0) { panic("an eviction missed a block") }

  if heap.guard_bytes() != guards_at_first { panic("some guards weren't reclaimed") }
  stretch_a_block(edit heap, tenants - 1)
  if heap.guard_bytes() != guards_at_first { panic("a resize left some guards behind") }
  fill_a_limit(edit heap, tenants - 1, device.size() / 4)
}

// Makes a large block move, grows it to the end of the device, and shrinks it to a cell.
fn stretch_a_block(edit heap: Allocator, tenant: Int) {
  size = heap.device.size() / 8
  first = heap.allocate(tenant, size)
  if edit heap.block(tenant, first) is some(bytes) { bytes.fill(7) }
  neighbor = heap.allocate(tenant, size)
  moved = heap.resize(tenant, first, size + 1)
  if moved == first { panic("a block grew over its neighbor") }
  heap.free(tenant, neighbor)

  if heap.resize(tenant, moved, heap.device.size() - moved) != moved {
    panic("a block moved, though it had room to grow")
  }

  bytes = heap.block(tenant, moved) else panic("the resized block is missing")
  if bytes[..size].any(byte => byte != 7) { panic("a block lost its contents") }
  if heap.resize(tenant, moved, 1) != moved { panic("a block moved as it shrank") }
  if heap.device_memory()[heap.bookkeeping_bytes..].count(byte => byte != 0) != 64 {
    panic("a resize left some bytes behind")
  }

  heap.free(tenant, moved)
}

// Takes blocks of half the size each time that one is refused, from one that's as large as the
// limit.
fn fill_a_limit(edit heap: Allocator, tenant: Int, limit: Int) {
  heap.set_limit(tenant, limit)
  var size = limit
  while size >= 4096 {
    _ = heap.allocate(tenant, size) catch :over_limit { size /= 2 }
  }

  account = heap.account(tenant)
  if account.footprint > limit { panic("a footprint passed its limit") }
  if account.bytes < limit / 2 { panic("a tenant was refused long before its limit") }
}

fn main() {
  // The largest rows.
  fill_and_empty(Device.striped(2, 12, 16 * mib, 64), distance: 1, tenants: 3)

  // The most banks, with a million small rows.
  fill_and_empty(Device.striped(64, 1 << 14, 256, 64), distance: 2, tenants: 100)

  // Many bands, and a long distance.
  fill_and_empty(Device.striped(1, 1 << 14, 4096, 4096), distance: 40, tenants: 20)

  // A million tenants.
  fill_and_empty(Device.striped(16, 1024, 8192, 256), distance: 0, tenants: 1_000_000)
}
