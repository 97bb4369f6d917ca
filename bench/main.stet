// Times the allocator on a full-sized device, and shows how much of it goes on guards.
//
// Each workload fills three quarters of the device, then replaces random blocks, and then frees
// them all. The times include wiping. The only argument is the device's size in MiB.

import guardrows { Allocator, Device }
import random

const distance = 2
const mib = 1 << 20

data Workload { name: Text, tenants: Int, smallest: Int, largest: Int }

const workloads: List<Workload> = [
  Workload { name: "1 tenant, 64 to 256 B", tenants: 1, smallest: 64, largest: 256 },
  Workload { name: "64 tenants, 64 to 256 B", tenants: 64, smallest: 64, largest: 256 },
  Workload { name: "64 tenants, 64 B to 16 KiB", tenants: 64, smallest: 64, largest: 16_384 },
  Workload { name: "8 tenants, 64 KiB to 1 MiB", tenants: 8, smallest: 65_536, largest: mib },
  Workload { name: "2048 tenants, 64 to 256 B", tenants: 2048, smallest: 64, largest: 256 },
]

data Block { tenant: Int, offset: Int, size: Int }

// Returns none if there's no room.
fn add_block(edit heap: Allocator, edit rng: random.Rng, workload: Workload) -> Block? {
  tenant = rng.below(workload.tenants)
  size = rng.between(workload.smallest / 64, workload.largest / 64) * 64
  offset = heap.allocate(tenant, size) catch :no_room { return none }
  Block { tenant, offset, size }
}

fn run(device: Device, workload: Workload) {
  var heap = Allocator.new(device, distance, workload.tenants), rng = random.new(1)
  guards_at_first = heap.guard_bytes()

  // This has the host's pages mapped before the clock starts.
  all = heap.allocate(0, device.size() / 10 * 9)
  heap.free(0, all)

  var blocks = List<Block>(), used = 0, start = Clock.monotonic()
  while used < device.size() / 4 * 3 and add_block(edit heap, edit rng, workload) is some(block) {
    blocks.push(block)
    used += block.size
  }

  filling = time_each(start, blocks.size)
  guards = percent(heap.guard_bytes(), device)

  rounds = min(4 * blocks.size, 2_000_000)
  var refused = 0
  start = Clock.monotonic()
  for _ in 0..rounds {
    gone = blocks.swap_remove(rng.below(blocks.size))
    heap.free(gone.tenant, gone.offset)
    if add_block(edit heap, edit rng, workload) is some(block) {
      blocks.push(block)
    } else {
      refused += 1
    }
  }

  replacing = time_each(start, rounds)
  guards_later = percent(heap.guard_bytes(), device)

  start = Clock.monotonic()
  if not blocks.all(block => heap.is_safe(block.tenant, block.offset, block.size)) {
    panic("a block isn't safe")
  }

  checking = time_each(start, blocks.size)
  for block in blocks { heap.free(block.tenant, block.offset) }
  if heap.guard_bytes() != guards_at_first { panic("some guards weren't reclaimed") }

  Console.print("{workload.name}: {percent(used, device)} filled, {refused} refused later")
  Console.print("  allocate {filling}, free and allocate {replacing}, check {checking}")
  Console.print("  guards are {guards} of the device, and then {guards_later}")
}

fn time_each(start: MonotonicTime, calls: Int) -> Text {
  "{((Clock.monotonic() - start).micros() * 1000 / calls).with_commas()} ns"
}

fn percent(bytes: Int, device: Device) -> Text {
  "{(100.0 * F64(bytes) / F64(device.size())).to_fixed(1)}%"
}

fn main() -> u8 {
  args = Env.args()
  mibs = if args.is_empty() { 1024 } else { args[0].to_int() else 0 }
  if not (64 <= mibs <= 1 << 20) {
    Log.line("the device's size must be a number of MiB, from 64 to 1048576")
    return 2
  }

  device = Device.striped(banks: 16, rows: mibs * 8, row_bytes: 8192, stripe_bytes: 256)
  for workload in workloads { run(device, workload) }
  0
}
