// A tenant that uses its limit as a cache mustn't hold up the others, however large the limit is.
// This times whole rounds of asking, freeing and asking again, on devices of 1 GiB and 8 GiB.

import random
import ./timing { Tally, limited_heap, mib }

const rounds = 100_000

// Gives up early, so that a slow allocator fails in seconds and not in minutes.
fn time_rounds<E>(name: Str, round: fn() fails E) fails E {
  start = Clock.monotonic()
  var done = 0
  while done < rounds and Clock.monotonic() - start < 100us * rounds {
    round()
    done += 1
  }

  Tally { total: Clock.monotonic() - start, calls: done }.check_average(name, 100us)
}

// Each time that it's refused, the tenant frees its oldest block and asks again.
fn replace_the_oldest(device_bytes: Int, limit: Int) {
  var heap = limited_heap(device_bytes, limit), blocks = Deque<Int>()
  loop {
    blocks.push_back(heap.allocate(0, 4096) catch :over_limit { break })
  }

  time_rounds("a round of a cache at {limit / mib} MiB", () => {
    offset = heap.allocate(0, 4096) catch :over_limit {
      heap.free(0, blocks.pop_front() else panic("the cache is empty"))
      heap.allocate(0, 4096)
    }

    blocks.push_back(offset)
    if heap.account(0).footprint > limit { panic("a footprint passed its limit") }
  })
}

fn replace_at_random() {
  var heap = limited_heap(1024 * mib, 512 * mib), rng = random.new(1), blocks = List<Int>()
  loop {
    blocks.push(heap.allocate(0, rng.between(64, 1024)) catch :over_limit { break })
  }

  time_rounds("a request for 64 to 1024 bytes at 512 MiB", () => {
    offset = heap.allocate(0, rng.between(64, 1024)) catch :over_limit {
      heap.free(0, blocks.swap_remove(rng.below(blocks.size)))
      return
    }

    blocks.push(offset)
  })
}

fn main() {
  replace_at_random()
  replace_the_oldest(1024 * mib, 8 * mib)
  replace_the_oldest(1024 * mib, 512 * mib)
  replace_the_oldest(8192 * mib, 4096 * mib)
}
