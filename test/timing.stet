// What the scripts that time the allocator share. No claim says how long a call takes.

import guardrows { Allocator, Device }

pub const mib = 1 << 20

// README.md's 1 GiB device, or one like it with more or fewer rows.
pub fn readme_device(bytes: Int = 1024 * mib) -> Device {
  Device.striped(banks: 16, rows: bytes / (16 * 8192), row_bytes: 8192, stripe_bytes: 256)
}

// There are two tenants, and tenant 0 has the limit.
pub fn limited_heap(device_bytes: Int, limit: Int) -> Allocator {
  var heap = Allocator.new(readme_device(device_bytes), distance: 2, tenants: 2)
  heap.set_limit(0, limit)
  heap
}

pub fn time_of<E>(work: fn() fails E) -> Duration fails E {
  start = Clock.monotonic()
  work()
  Clock.monotonic() - start
}

// The best of a few times leaves out the machine's noise, and work that only the first calls do.
// It gives up on one that's `hopeless`, so that a slow allocator fails in seconds, not minutes.
pub fn best_of<E>(
  tries: Int,
  measure: fn() -> Duration fails E,
  hopeless: Duration = 1h,
) -> Duration fails E {
  var best = 1h
  for _ in 0..tries {
    best = min(best, measure())
    if best > hopeless { break }
  }

  best
}

// The time that some calls took in all.
pub data Tally { total: Duration = 0s, calls: Int = 0 }

pub fn Tally.average(self) -> Duration { @total / @calls }

pub fn Tally.check_average(self, name: Str, most: Duration) {
  Console.print("{name}: {@average().micros()} µs")
  if @average() >= most { panic("{name}: {@average()} on average") }
}

// Asks for a block. If the tenant's limit refuses it, this counts the call and returns none.
pub fn allocate_or_tally(
  edit heap: Allocator,
  tenant: Int,
  size: Int,
  edit refusals: Tally,
) -> Int? {
  start = Clock.monotonic()
  heap.allocate(tenant, size) catch :over_limit {
    refusals.total += Clock.monotonic() - start
    refusals.calls += 1
    return none
  }
}
