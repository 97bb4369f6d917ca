// Getting at a block's bytes mustn't take longer for a larger block, and nor must resizing it a
// little. This times both on README.md's 1 GiB device.

import guardrows { Allocator, Device }

const mib = 1 << 20
const small = 4096
const most_times_small = 10

fn empty_heap() -> Allocator {
  Allocator.new(Device.striped(16, 8192, 8192, 256), distance: 2, tenants: 2)
}

// Makes the calls in batches. The best of those leaves out the machine's noise.
fn batch_time<E>(calls: Int, call: fn(Int) fails E) -> Duration fails E {
  var best = 1h
  for first in 0..calls by 10_000 {
    start = Clock.monotonic()
    for turn in first..first + 10_000 { call(turn) }
    best = min(best, Clock.monotonic() - start)

    // A slow allocator fails in seconds and not in minutes.
    if best > 100ms { break }
  }

  best
}

fn write_time(size: Int) -> Duration {
  var heap = empty_heap()
  offsets = [0, 1].map(tenant => heap.allocate(tenant, size))
  batch_time(3_000_000, turn => {
    edit bytes = heap.block(turn % 2, offsets[turn % 2]) else panic("a block is missing")
    if bytes.size != size { panic("a block has the wrong size") }
    bytes[turn % small] = 1
  })
}

fn resize_time(size: Int) -> Duration {
  var heap = empty_heap()
  offset = heap.allocate(0, size)
  batch_time(200_000, turn => {
    if heap.resize(0, offset, size - 64 + turn % 2 * 64) != offset { panic("a block moved") }
  })
}

fn compare(name: Str, on_small: Duration, on_large: Duration) {
  Console.print("10,000 {name} take {on_small} with 4 KiB, and {on_large} with 256 MiB")
  if on_large > on_small * most_times_small { panic("{name} take far longer on a large block") }
}

fn main() {
  compare("writes", write_time(small), write_time(256 * mib))
  compare("resizes", resize_time(small), resize_time(256 * mib))
}
