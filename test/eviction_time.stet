// An eviction's time mustn't go by the size of the device.

import guardrows { Allocator }
import ./timing { best_of, mib, readme_device, time_of }

fn eviction_time(device_bytes: Int) -> Duration {
  var heap = Allocator.new(readme_device(device_bytes), distance: 2, tenants: 64)
  best_of(20, () => {
    for _ in 0..20 { _ = heap.allocate(0, 1000) }
    time_of(() => { _ = heap.evict(0) })
  })
}

fn main() {
  if eviction_time(1024 * mib) > eviction_time(16 * mib) * 5 {
    panic("an eviction takes far longer on a larger device")
  }
}
