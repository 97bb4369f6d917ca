// No claim limits how long a call takes. A tenant at its limit who keeps asking mustn't hold up the
// others, so this times refusals on README.md's 1 GiB device, with 64 tenants at limits of 8 MiB.
// It also checks that an eviction's time doesn't go by the size of the device.

import guardrows { Allocator }
import random { Rng }
import ./timing { Tally, allocate_or_tally, best_of, mib, readme_device, time_of }

const tenants = 64

data Sizes { smallest: Int, largest: Int }

const all_sizes = Sizes { smallest: 64, largest: mib }

// Small blocks are about as likely as large ones.
fn Sizes.pick(self, edit rng: Rng) -> Int {
  rng.between(@smallest, @largest >> rng.below((@largest / @smallest).bit_width()))
}

fn empty_heap(mibs: Int) -> Allocator {
  Allocator.new(readme_device(mibs * mib), distance: 2, tenants)
}

// The tenants take turns until each has been refused. Returns their new blocks.
fn fill(edit heap: Allocator, edit rng: Rng, sizes: Sizes) -> List<(Int, Int)> {
  var waiting = List.filled_by(tenants, tenant => tenant), blocks = List<(Int, Int)>()
  while not waiting.is_empty() {
    turn = rng.below(waiting.size)
    offset = heap.allocate(waiting[turn], sizes.pick(edit rng)) catch :over_limit {
      _ = waiting.swap_remove(turn)
      continue
    }

    blocks.push((waiting[turn], offset))
  }

  blocks
}

fn check_refusals(edit heap: Allocator, edit rng: Rng, name: Str) {
  var refusals = Tally {}
  while refusals.calls < 1000 {
    (tenant, size) = (rng.below(tenants), all_sizes.pick(edit rng))
    offset = allocate_or_tally(edit heap, tenant, size, edit refusals) else continue
    heap.free(tenant, offset)
  }

  refusals.check_average("a refusal when {name}", 1ms)
  for tenant in 0..tenants { _ = heap.evict(tenant) }
}

fn eviction_time(edit heap: Allocator) -> Duration {
  best_of(20, () => {
    for _ in 0..20 { _ = heap.allocate(0, 1000) }
    time_of(() => { _ = heap.evict(0) })
  })
}

fn main() {
  var heap = empty_heap(1024), small = empty_heap(16), rng = random.new(1)
  if eviction_time(edit heap) > eviction_time(edit small) * 5 {
    panic("an eviction takes far longer on a larger device")
  }

  for tenant in 0..tenants { heap.set_limit(tenant, 8 * mib) }
  for (smallest, largest) in [(256, 256), (4096, 4096), (mib, mib), (64, mib)] {
    _ = fill(edit heap, edit rng, Sizes { smallest, largest })
    check_refusals(edit heap, edit rng, "filled with blocks of {smallest} to {largest} bytes")
  }

  sizes = Sizes { smallest: 4096, largest: 4096 }
  for _ in 0..5 {
    for (tenant, offset) in fill(edit heap, edit rng, sizes) {
      if rng.below(160) != 0 { heap.free(tenant, offset) }
    }
  }

  _ = fill(edit heap, edit rng, sizes)
  check_refusals(edit heap, edit rng, "spread thinly")
}
