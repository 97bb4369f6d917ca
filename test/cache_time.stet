// A tenant that works at its limit mustn't hold up the others, however large the limit is. This
// times such tenants on README.md's 1 GiB device, and on one of 8 GiB.

import guardrows { Allocator, Device }
import random

const mib = 1 << 20
const rounds = 100_000

fn limited_heap(rows: Int, limit: Int) -> Allocator {
  var heap = Allocator.new(Device.striped(16, rows, 8192, 256), distance: 2, tenants: 2)
  heap.set_limit(0, limit)
  heap
}

fn check_average(name: Str, total: Duration, count: Int, most: Duration) {
  Console.print("{name}: {(total / count).micros()} µs")
  if total / count >= most { panic("{name}: {total / count} on average") }
}

// Gives up early, so that a slow allocator fails in seconds and not in minutes.
fn time_rounds<E>(name: Str, round: fn() fails E) fails E {
  start = Clock.monotonic()
  var done = 0
  while done < rounds and Clock.monotonic() - start < 100us * rounds {
    round()
    done += 1
  }

  check_average(name, Clock.monotonic() - start, done, 100us)
}

// Each time that it's refused, the tenant frees its oldest block and asks again.
fn replace_the_oldest(rows: Int, limit: Int) {
  var heap = limited_heap(rows, limit), blocks = Deque<Int>()
  loop {
    blocks.push_back(heap.allocate(0, 4096) catch :over_limit { break })
  }

  time_rounds("a round of a cache at {limit / mib} MiB", () => {
    offset = heap.allocate(0, 4096) catch :over_limit {
      heap.free(0, blocks.pop_front() else panic("the cache is empty"))
      heap.allocate(0, 4096)
    }

    blocks.push_back(offset)
    if heap.account(0).footprint > limit { panic("a footprint passed its limit") }
  })
}

fn replace_at_random() {
  var heap = limited_heap(8192, 512 * mib), rng = random.new(1), blocks = List<Int>()
  loop {
    blocks.push(heap.allocate(0, rng.between(64, 1024)) catch :over_limit { break })
  }

  time_rounds("a request for 64 to 1024 bytes at 512 MiB", () => {
    offset = heap.allocate(0, rng.between(64, 1024)) catch :over_limit {
      heap.free(0, blocks.swap_remove(rng.below(blocks.size)))
      return
    }

    blocks.push(offset)
  })
}

fn ask_with_lone_rows() {
  var heap = Allocator.new(Device.striped(16, 8192, 8192, 256), distance: 2, tenants: 64)
  spacers = List.filled_by(190, _ => {
    _ = heap.allocate(0, 256)
    heap.allocate(0, 5 * mib - 256)
  })

  for offset in spacers { heap.free(0, offset) }
  heap.set_limit(0, 8 * mib)
  var total = 0s, refusals = 0
  for _ in 0..100 {
    for doublings in 0..=14 {
      start = Clock.monotonic()
      offset = heap.allocate(0, 64 << doublings) catch :over_limit {
        total += Clock.monotonic() - start
        refusals += 1
        continue
      }

      heap.free(0, offset)
    }
  }

  check_average("a refusal with 190 lone rows", total, refusals, 1ms)
}

fn main() {
  ask_with_lone_rows()
  replace_at_random()
  replace_the_oldest(8192, 8 * mib)
  replace_the_oldest(8192, 512 * mib)
  replace_the_oldest(65_536, 4096 * mib)
}
