part of runs

spec fn is_free_in(usage: Usage, banks: Banks, cell: Int) -> Bool {
  not usage.cells.is_used(cell) and has_bit(banks, usage.device.bank_of_cell(cell))
}

proof fn band_follows_rule(usage: Usage, rule: Rule, banks: Banks, band: Int) {
  require 0 <= band < usage.device.rows, usage.allows_just(rule, banks, band)
  claim every cell in usage.device.band_start(band)..usage.device.band_start(band + 1) {
    usage.is_usable(rule, cell) == is_free_in(usage, banks, cell)
  }
}

// The cells that a scan has carried up to `at` are a whole run. At the start of the band, they may
// be cut short, if the next cell settles it either way.
spec fn is_carried(usage: Usage, rule: Rule, from: Int, at: Int, carried: Int, size: Int) -> Bool {
  (every cell in at - carried..at { usage.is_usable(rule, cell) })
    and (not usage.is_usable(rule, at - carried - 1)
      or (at == from and carried == if usage.is_usable(rule, at) { size - 1 } else { 0 }))
}

// No place that ends in some range has more than `most` cells.
spec fn have_ended(usage: Usage, rule: Rule, from: Int, to: Int, most: Int) -> Bool {
  opaque

  every start in 0..usage.device.cell_count() {
    every end in from + 1..to + 1 { end - start <= most or not usage.is_place(rule, start, end) }
  }
}

proof fn lowest_run(free: u64, after: u64) {
  spec first = free.trailing_zeros()
  spec next = after.trailing_zeros()

  require free != 0, after == free +% (free & (0 -% free))

  claim first < next and (after == 0) == (next == 64) by bits
  claim every bit in 0..64 { bit > next or has_bit(free, bit) == (first <= bit < next) } by bits
  claim every bit in 0..64 {
    has_bit(free & after, bit) == (bit >= next and has_bit(free, bit))
  } by bits
}

proof fn gap_is_measured(usage: Usage, rule: Rule, from: Int, done: Int, to: Int, most: Int) {
  require have_ended(usage, rule, from, done, most),
    every cell in done..to { not usage.is_usable(rule, cell) }
  claim have_ended(usage, rule, from, to, most)

  prove every start in 0..usage.device.cell_count() {
    every end in done + 1..to + 1 { not usage.is_place(rule, start, end) }
  } by {
    prove not usage.is_usable(rule, end - 1)
  }
}

proof fn run_is_measured(
  usage: Usage,
  rule: Rule,
  from: Int,
  done: Int,
  first: Int,
  to: Int,
  most: Int,
) {
  require have_ended(usage, rule, from, done, most), not usage.is_usable(rule, first - 1)
  require every cell in done..first { not usage.is_usable(rule, cell) }
  claim have_ended(usage, rule, from, to, max(most, to - first))

  gap_is_measured(usage, rule, from, done, first, most)
}

proof fn last_run_is_measured(
  usage: Usage,
  rule: Rule,
  from: Int,
  done: Int,
  first: Int,
  to: Int,
  most: Int,
) {
  require have_ended(usage, rule, from, done, most), first <= done <= to
  require not usage.is_usable(rule, first - 1), first == to or not usage.is_usable(rule, to)
  claim usage.is_bounded(rule, from, to, max(most, to - first))
}

// A place in the run that leads into a range is part of a longer one that touches the range.
proof fn first_run_is_measured(
  usage: Usage,
  rule: Rule,
  first: Int,
  from: Int,
  to: Int,
  most: Int,
) {
  require usage.is_bounded(rule, from, to, most), first <= from < to
  require first == from or every cell in first..from + 1 { usage.is_usable(rule, cell) }
  claim usage.is_bounded(rule, first, to, most)

  prove every start in 0..to {
    every end in first + 1..from + 1 { end - start <= most or not usage.is_place(rule, start, end) }
  } by {
    prove not usage.is_place(rule, start, end) or usage.is_place(rule, start, from + 1)
  }
}

proof fn empty_band_is_bounded(usage: Usage, rule: Rule, from: Int, to: Int) {
  require from < to, every cell in from..to { not usage.is_usable(rule, cell) }
  claim usage.is_bounded(rule, from, to, 0)

  prove every start in 0..to {
    every end in from + 1..usage.device.cell_count() + 1 { not usage.is_place(rule, start, end) }
  } by {
    prove not usage.is_usable(rule, max(start, from))
  }
}
