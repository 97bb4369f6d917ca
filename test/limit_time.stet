// A tenant at its limit who keeps asking mustn't hold up the others. This times just the refused
// calls: with many tenants, with scattered rows, with large limits and with large blocks.

import guardrows { Allocator, Device }
import random { Rng }
import ./timing { Tally, allocate_or_tally, best_of, limited_heap, mib, readme_device }

const tenants = 64

data Sizes { smallest: Int, largest: Int }

const all_sizes = Sizes { smallest: 64, largest: mib }

// Small blocks are about as likely as large ones.
fn Sizes.pick(self, edit rng: Rng) -> Int {
  rng.between(@smallest, @largest >> rng.below((@largest / @smallest).bit_width()))
}

// The tenants take turns until each has been refused. Returns their new blocks.
fn fill(edit heap: Allocator, edit rng: Rng, sizes: Sizes) -> List<(Int, Int)> {
  var waiting = List.filled_by(tenants, tenant => tenant), blocks = List<(Int, Int)>()
  while not waiting.is_empty() {
    turn = rng.below(waiting.size)
    offset = heap.allocate(waiting[turn], sizes.pick(edit rng)) catch :over_limit {
      _ = waiting.swap_remove(turn)
      continue
    }

    blocks.push((waiting[turn], offset))
  }

  blocks
}

fn check_refusals(edit heap: Allocator, edit rng: Rng, name: Str) {
  var refusals = Tally {}
  while refusals.calls < 1000 {
    (tenant, size) = (rng.below(tenants), all_sizes.pick(edit rng))
    offset = allocate_or_tally(edit heap, tenant, size, edit refusals) else continue
    heap.free(tenant, offset)
  }

  refusals.check_average("a refusal when {name}", 1ms)
  for tenant in 0..tenants { _ = heap.evict(tenant) }
}

// Each of 64 tenants is at a limit of 8 MiB, on README.md's 1 GiB device.
fn check_many_tenants() {
  var heap = Allocator.new(readme_device(), distance: 2, tenants), rng = random.new(1)
  for tenant in 0..tenants { heap.set_limit(tenant, 8 * mib) }
  for (smallest, largest) in [(256, 256), (4096, 4096), (mib, mib), (64, mib)] {
    _ = fill(edit heap, edit rng, Sizes { smallest, largest })
    check_refusals(edit heap, edit rng, "filled with blocks of {smallest} to {largest} bytes")
  }

  sizes = Sizes { smallest: 4096, largest: 4096 }
  for _ in 0..5 {
    for (tenant, offset) in fill(edit heap, edit rng, sizes) {
      if rng.below(160) != 0 { heap.free(tenant, offset) }
    }
  }

  _ = fill(edit heap, edit rng, sizes)
  check_refusals(edit heap, edit rng, "spread thinly")
}

fn check_lone_rows() {
  var heap = Allocator.new(readme_device(), distance: 2, tenants: 64)
  spacers = List.filled_by(190, _ => {
    _ = heap.allocate(0, 256)
    heap.allocate(0, 5 * mib - 256)
  })

  for offset in spacers { heap.free(0, offset) }
  heap.set_limit(0, 8 * mib)
  var refusals = Tally {}
  for _ in 0..100 {
    for doublings in 0..=14 {
      offset = allocate_or_tally(edit heap, 0, 64 << doublings, edit refusals) else continue
      heap.free(0, offset)
    }
  }

  refusals.check_average("a refusal with 190 lone rows", 1ms)
}

// Some tenants take turns to ask for blocks, and each frees one of its own when it's refused.
data Caches { heap: Allocator, blocks: List<Deque<Int>>, smallest: Int, largest: Int, rng: Rng }

fn Caches.new(seed: Int, limit: Int) -> Caches {
  var rng = random.new(seed)
  banks = 4 << rng.below(4)
  device = Device.striped(banks, 8192, 131_072 / banks, 64 << rng.below(6))
  var heap = Allocator.new(device, distance: rng.below(5), tenants: rng.between(1, 3))
  for tenant in 0..heap.tenants { heap.set_limit(tenant, limit) }
  blocks = List.filled(heap.tenants, Deque<Int>())
  largest = 1024 << rng.below(10)
  smallest = largest >> rng.below(5)
  Caches { heap, blocks, smallest, largest, rng }
}

// Returns the average time of the next few refusals. A block is freed from among the `oldest`.
fn Caches.time_refusals(edit self, count: Int, oldest: Int) -> Duration {
  var refusals = Tally {}
  while refusals.calls < count {
    (tenant, size) = (@rng.below(@heap.tenants), @rng.between(@smallest, @largest))
    match allocate_or_tally(edit @heap, tenant, size, edit refusals) {
      some(offset) => @blocks[tenant].push_back(offset)
      none => @free_one(tenant, oldest)
    }
  }

  refusals.average()
}

fn Caches.free_one(edit self, tenant: Int, oldest: Int) {
  edit own = @blocks[tenant]
  index = @rng.below(min(oldest, own.size))
  @heap.free(tenant, own[index])
  own[index] = own[0]
  _ = own.pop_front()
}

fn refusal_time(seed: Int, limit: Int) -> Duration {
  var caches = Caches.new(seed, limit)
  oldest = if seed % 2 == 0 { 1 } else { Int.max_value() }
  best_of(5, () => caches.time_refusals(100, oldest))
}

// A refusal's time doesn't go by the size of the limit, so 32 times the limit is far from 32 times
// as slow.
fn check_any_caches(seed: Int) {
  (small, large) = (refusal_time(seed, 8 * mib), refusal_time(seed, 256 * mib))
  if large > small * 8 {
    Console.print("seed {seed}: a refusal takes {small} at 8 MiB, and {large} at 256 MiB")
    panic("a refusal takes far longer at a larger limit")
  }
}

fn large_refusal_time(size: Int) -> Duration {
  var heap = limited_heap(8192 * mib, 4098 * mib)
  _ = heap.allocate(0, 4096 * mib)
  best_of(5, () => {
    var refusal = Tally {}
    offset = allocate_or_tally(edit heap, 0, size, edit refusal)
    if offset is not none { panic("a footprint passed its limit") }
    refusal.total
  })
}

// A large block may start far from the room that it ends in, so many more starts are in doubt. Its
// refusal still only goes by its size.
fn check_large_refusals() {
  (small, large) = (large_refusal_time(8 * mib), large_refusal_time(2048 * mib))
  Console.print("refusing 8 MiB takes {small}, and 2 GiB takes {large}")
  if large > small * 256 * 8 { panic("a refusal's time grows faster than its size") }
}

fn main() {
  check_many_tenants()
  check_lone_rows()
  for seed in 0..30 { check_any_caches(seed) }
  check_large_refusals()
}
