// A refusal for lack of room has to search everywhere, so this times refusals against the plain way
// to do that, which is to make the local check on every row.

import guardrows { Allocator, Device }
import random { Rng }
import ./timing { best_of, readme_device, time_of }

// They take up to about 6 times as long. The rest is room for a busy machine.
const most_times_plain = 50

fn best_time<E>(work: fn() fails E) -> Duration fails E { best_of(5, () => time_of(work)) }

fn plain_time(device: Device, distance: Int) -> Duration {
  heap = Allocator.new(device, distance, tenants: 1)
  best_time(() => {
    var safe_bands = 0
    for offset in 0..device.size() by device.band_bytes() {
      if heap.is_safe(0, offset, device.band_bytes()) { safe_bands += 1 }
    }

    if safe_bands == 0 { panic("an empty device has no safe rows") }
  })
}

fn check_refusals(edit heap: Allocator, name: Str) {
  plain = plain_time(heap.device, heap.distance)
  for tenant in 0..heap.tenants {
    refusal = best_time(() => {
      _ = heap.allocate(tenant, heap.device.size()) catch :no_room { return }
      panic("the bookkeeping's bytes were given away")
    })

    if refusal > plain * most_times_plain {
      panic("{name}: a refusal took {refusal}, and checking every row took {plain}")
    }
  }
}

// Leaves territories and gaps of any thickness, from part of a row to much of the device.
fn scatter(edit heap: Allocator, edit rng: Rng) {
  largest = heap.device.size() >> rng.between(2, 12)
  var blocks = List<(Int, Int)>()
  for _ in 0..1 << rng.between(1, 10) {
    tenant = rng.below(heap.tenants)
    offset = heap.allocate(tenant, rng.between(1, largest)) catch :no_room { break }
    blocks.push((tenant, offset))
  }

  freed_share = rng.float()
  for (tenant, offset) in blocks {
    if rng.chance(freed_share) { heap.free(tenant, offset) }
  }
}

fn check_any_layout(seed: Int) {
  var rng = random.new(seed)
  banks = 1 << rng.below(7)
  device = Device.striped(banks, 2048, max(4096 / banks, 256), 64 << rng.below(3))
  distance = rng.below(1 << rng.between(2, 8))
  var heap = Allocator.new(device, distance, tenants: rng.between(1, 6))
  scatter(edit heap, edit rng)
  check_refusals(edit heap, "seed {seed}")
}

fn main() {
  for seed in 0..60 { check_any_layout(seed) }

  var heap = Allocator.new(readme_device(), distance: 50, tenants: 1)
  _ = heap.allocate(0, heap.device.size() / 4)
  check_refusals(edit heap, "a quarter of 1 GiB in use")
}
