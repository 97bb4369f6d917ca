// Getting at a block's bytes mustn't take longer for a larger block, and nor must resizing it a
// little. This times both on README.md's 1 GiB device, and on random ones.

import guardrows { Allocator, Device }
import random
import ./timing { best_of, mib, readme_device, time_of }

const small = 4096
const most_times_small = 10
const batch = 10_000

fn empty_heap() -> Allocator { Allocator.new(readme_device(), distance: 2, tenants: 2) }

// Makes the calls in batches, and returns the best time for one of those.
fn batch_time<E>(calls: Int, call: fn(Int) fails E) -> Duration fails E {
  var first = 0
  best_of(calls / batch, hopeless: 100ms, measure: () => {
    time = time_of(() => {
      for turn in first..first + batch { call(turn) }
    })

    first += batch
    time
  })
}

fn write_time(size: Int) -> Duration {
  var heap = empty_heap()
  offsets = [0, 1].map(tenant => heap.allocate(tenant, size))
  batch_time(3_000_000, turn => {
    edit bytes = heap.block(turn % 2, offsets[turn % 2]) else panic("a block is missing")
    if bytes.size != size { panic("a block has the wrong size") }
    bytes[turn % small] = 1
  })
}

fn resize_time(size: Int) -> Duration {
  var heap = empty_heap()
  offset = heap.allocate(0, size)
  batch_time(200_000, turn => {
    if heap.resize(0, offset, size - 64 + turn % 2 * 64) != offset { panic("a block moved") }
  })
}

fn compare(name: Str, on_small: Duration, on_large: Duration) {
  Console.print(
    "{batch.with_commas()} {name} take {on_small} with 4 KiB, and {on_large} with 256 MiB"
  )
  if on_large > on_small * most_times_small { panic("{name} take far longer on a large block") }
}

// Gets at a block after each resize, so that its size is never the one that it last had.
fn stretch_time(edit heap: Allocator, size: Int) -> Duration {
  offset = heap.allocate(0, size + 64)
  batch_time(50_000, turn => {
    now = size + turn % 2 * 64
    if heap.resize(0, offset, now) != offset { panic("a block moved") }
    if heap.block(0, offset)?.size != now { panic("a block has the wrong size") }
  })
}

// The block has any size and start. Both are chosen so that its last cell needs no row of its own,
// since gaining one has a cost too.
fn check_any_block(seed: Int) {
  var rng = random.new(seed)
  banks = 1 << rng.below(7)
  device = Device.striped(banks, 8192, 131_072 / banks, 256 << rng.below(4))
  (distance, before) = (rng.below(4), rng.between(1, mib))
  size = rng.between(small, (512 * mib) >> rng.below(14)).round_up(small)
  times = [small, size].map(bytes => {
    var heap = Allocator.new(device, distance, tenants: 1)
    _ = heap.allocate(0, before.round_up(256) + mib + 64)
    stretch_time(edit heap, bytes)
  })

  if times[1] > times[0] * most_times_small {
    Console.print("seed {seed}: {times[0]} with 4 KiB, and {times[1]} with {size} bytes")
    panic("a large block takes far longer")
  }
}

fn main() {
  for seed in 0..40 { check_any_block(seed) }
  compare("writes", write_time(small), write_time(256 * mib))
  compare("resizes", resize_time(small), resize_time(256 * mib))
}
