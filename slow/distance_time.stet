// Holds README.md's time for gaining a row at a long distance to what it really takes. That goes by
// the machine, so the gate doesn't run it. Run it from the project's top, after building it with
// `stet build slow/distance_time.stet -o tmp/distance_time`.

import guardrows { Allocator }
import io
import random
import ../test/timing { best_of, readme_device }

// The milliseconds that README.md gives for a distance of 1000.
fn stated_time() -> F64 {
  readme = io.read_text("README.md")
  (_, section) = readme.cut_text("**A long distance.**")
  (before, _) = (section else "").cut_text(" ms at a distance of 1000")
  before.words().last()?.to_float() else panic("README.md gives no time")
}

// The average time for a block that needs one more row.
fn time_to_gain_a_row(edit heap: Allocator, calls: Int) -> Duration {
  var total = 0s
  before = heap.account(0).row_bytes
  for _ in 0..calls {
    start = Clock.monotonic()
    offset = heap.allocate(0, 64)
    total += Clock.monotonic() - start
    if heap.account(0).row_bytes != before + heap.device.row_bytes { panic("no row was gained") }
    heap.free(0, offset)
  }

  total / calls
}

fn check(edit heap: Allocator, stated: F64) {
  time = best_of(10, () => time_to_gain_a_row(edit heap, calls: 10)).float_seconds() * 1000.0
  Console.print("at {heap.distance}: {time.to_fixed(2)} ms, against {stated.to_fixed(2)} ms")
  if not (stated / 3.0 <= time <= stated * 3.0) { panic("README.md's time is wrong") }
}

fn empty_heap(distance: Int) -> Allocator { Allocator.new(readme_device(), distance, tenants: 1) }

fn main() {
  var heap = empty_heap(1000)
  for _ in 0..65_536 { _ = heap.allocate(0, 4096) }
  check(edit heap, stated_time())

  // README.md says that it goes by the square of the distance, in a territory of that many bands.
  var rng = random.new(1)
  for _ in 0..12 {
    distance = rng.between(64, 1500)
    var other = empty_heap(distance)
    _ = other.allocate(0, rng.between(distance, 3 * distance) * other.device.band_bytes())
    check(edit other, stated_time() * (F64(distance) / 1000.0).powi(2))
  }
}
