// A tenant that works at its limit mustn't hold up the others, however large the limit is. This
// times such tenants on README.md's 1 GiB device, on one of 8 GiB, and on random ones.

import guardrows { Allocator, Device }
import random { Rng }
import ./timing { Tally, allocate_or_tally, best_of, mib, readme_device }

const rounds = 100_000

fn limited_heap(device_bytes: Int, limit: Int) -> Allocator {
  var heap = Allocator.new(readme_device(device_bytes), distance: 2, tenants: 2)
  heap.set_limit(0, limit)
  heap
}

// Gives up early, so that a slow allocator fails in seconds and not in minutes.
fn time_rounds<E>(name: Str, round: fn() fails E) fails E {
  start = Clock.monotonic()
  var done = 0
  while done < rounds and Clock.monotonic() - start < 100us * rounds {
    round()
    done += 1
  }

  Tally { total: Clock.monotonic() - start, calls: done }.check_average(name, 100us)
}

// Each time that it's refused, the tenant frees its oldest block and asks again.
fn replace_the_oldest(device_bytes: Int, limit: Int) {
  var heap = limited_heap(device_bytes, limit), blocks = Deque<Int>()
  loop {
    blocks.push_back(heap.allocate(0, 4096) catch :over_limit { break })
  }

  time_rounds("a round of a cache at {limit / mib} MiB", () => {
    offset = heap.allocate(0, 4096) catch :over_limit {
      heap.free(0, blocks.pop_front() else panic("the cache is empty"))
      heap.allocate(0, 4096)
    }

    blocks.push_back(offset)
    if heap.account(0).footprint > limit { panic("a footprint passed its limit") }
  })
}

fn replace_at_random() {
  var heap = limited_heap(1024 * mib, 512 * mib), rng = random.new(1), blocks = List<Int>()
  loop {
    blocks.push(heap.allocate(0, rng.between(64, 1024)) catch :over_limit { break })
  }

  time_rounds("a request for 64 to 1024 bytes at 512 MiB", () => {
    offset = heap.allocate(0, rng.between(64, 1024)) catch :over_limit {
      heap.free(0, blocks.swap_remove(rng.below(blocks.size)))
      return
    }

    blocks.push(offset)
  })
}

fn ask_with_lone_rows() {
  var heap = Allocator.new(readme_device(), distance: 2, tenants: 64)
  spacers = List.filled_by(190, _ => {
    _ = heap.allocate(0, 256)
    heap.allocate(0, 5 * mib - 256)
  })

  for offset in spacers { heap.free(0, offset) }
  heap.set_limit(0, 8 * mib)
  var refusals = Tally {}
  for _ in 0..100 {
    for doublings in 0..=14 {
      offset = allocate_or_tally(edit heap, 0, 64 << doublings, edit refusals) else continue
      heap.free(0, offset)
    }
  }

  refusals.check_average("a refusal with 190 lone rows", 1ms)
}

// Some tenants take turns to ask for blocks, and each frees one of its own when it's refused.
data Caches { heap: Allocator, blocks: List<Deque<Int>>, smallest: Int, largest: Int, rng: Rng }

fn Caches.new(seed: Int, limit: Int) -> Caches {
  var rng = random.new(seed)
  banks = 4 << rng.below(4)
  device = Device.striped(banks, 8192, 131_072 / banks, 64 << rng.below(6))
  var heap = Allocator.new(device, distance: rng.below(5), tenants: rng.between(1, 3))
  for tenant in 0..heap.tenants { heap.set_limit(tenant, limit) }
  blocks = List.filled(heap.tenants, Deque<Int>())
  largest = 1024 << rng.below(10)
  smallest = largest >> rng.below(5)
  Caches { heap, blocks, smallest, largest, rng }
}

// Returns the average time of the next few refusals. A block is freed from among the `oldest`.
fn Caches.time_refusals(edit self, count: Int, oldest: Int) -> Duration {
  var refusals = Tally {}
  while refusals.calls < count {
    (tenant, size) = (@rng.below(@heap.tenants), @rng.between(@smallest, @largest))
    match allocate_or_tally(edit @heap, tenant, size, edit refusals) {
      some(offset) => @blocks[tenant].push_back(offset)
      none => @free_one(tenant, oldest)
    }
  }

  refusals.average()
}

fn Caches.free_one(edit self, tenant: Int, oldest: Int) {
  edit own = @blocks[tenant]
  index = @rng.below(min(oldest, own.size))
  @heap.free(tenant, own[index])
  own[index] = own[0]
  _ = own.pop_front()
}

fn refusal_time(seed: Int, limit: Int) -> Duration {
  var caches = Caches.new(seed, limit)
  oldest = if seed % 2 == 0 { 1 } else { Int.max_value() }
  best_of(5, () => caches.time_refusals(100, oldest))
}

// A refusal's time doesn't go by the size of the limit, so 32 times the limit is far from 32 times
// as slow.
fn check_any_caches(seed: Int) {
  (small, large) = (refusal_time(seed, 8 * mib), refusal_time(seed, 256 * mib))
  if large > small * 8 {
    Console.print("seed {seed}: a refusal takes {small} at 8 MiB, and {large} at 256 MiB")
    panic("a refusal takes far longer at a larger limit")
  }
}

fn large_refusal_time(size: Int) -> Duration {
  var heap = limited_heap(8192 * mib, 4098 * mib)
  _ = heap.allocate(0, 4096 * mib)
  best_of(5, () => {
    var refusal = Tally {}
    offset = allocate_or_tally(edit heap, 0, size, edit refusal)
    if offset is not none { panic("a footprint passed its limit") }
    refusal.total
  })
}

// A large block may start far from the room that it ends in, so many more starts are in doubt. Its
// refusal still only goes by its size.
fn check_large_refusals() {
  (small, large) = (large_refusal_time(8 * mib), large_refusal_time(2048 * mib))
  Console.print("refusing 8 MiB takes {small}, and 2 GiB takes {large}")
  if large > small * 256 * 8 { panic("a refusal's time grows faster than its size") }
}

fn main() {
  check_large_refusals()
  for seed in 0..30 { check_any_caches(seed) }
  ask_with_lone_rows()
  replace_at_random()
  replace_the_oldest(1024 * mib, 8 * mib)
  replace_the_oldest(1024 * mib, 512 * mib)
  replace_the_oldest(8192 * mib, 4096 * mib)
}
