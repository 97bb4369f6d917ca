// Worked examples of the local check.

import ./helpers { one_bank }

test "at a distance of 0 there are no guards, but tenants still don't share a row" {
  var heap = one_bank(distance: 0)
  expect heap.allocate(0, 64) == 12_288 and heap.allocate(1, 64) == 16_384
  expect heap.guard_bytes() == 0
  expect heap.account(0).footprint == 4096 and heap.account(1).footprint == 4096
  expect heap.is_safe(0, 12_352, 64) and not heap.is_safe(1, 12_352, 64)
}

test "the local check is only about distance" {
  var heap = one_bank()
  expect heap.allocate(0, 64) == 20_480
  heap.set_limit(0, 0)
  expect heap.is_safe(0, 24_576, 8192) and not heap.is_safe(1, 24_576, 8192)
  expect heap.allocate(0, 8192) fails :over_limit
}
