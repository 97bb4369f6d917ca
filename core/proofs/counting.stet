// Lemmas about counts and sums over ranges of numbers.

pub proof fn count_splits(from: Int, middle: Int, to: Int, f: fn(Int) -> Bool) {
  require from <= middle <= to
  claim range_list(from, to).count(f)
    == range_list(from, middle).count(f) + range_list(middle, to).count(f)

  range_list_join(from, middle, to)
  count_join(range_list(from, middle), range_list(middle, to), f)
}

// A count can be taken over a wider range.
pub proof fn count_widens(low: Int, high: Int, from: Int, to: Int, f: fn(Int) -> Bool) {
  require low <= from, to <= high
  decreases max(high - low, 0)
  claim range_list(from, to).count(f) == range_list(low, high).count(i => from <= i < to and f(i))

  if low < high { count_widens(low, high - 1, from, min(to, high - 1), f) }
}

// In a range, what passes `whole` passes just one of `rest` and `part`, and `part` is only counted
// in a smaller range.
pub proof fn counts_add(
  low: Int,
  high: Int,
  whole: fn(Int) -> Bool,
  rest: fn(Int) -> Bool,
  from: Int,
  to: Int,
  piece: fn(Int) -> Bool,
) {
  require every i in low..high {
    Int(whole(i)) == Int(rest(i)) + Int(from <= i < to and piece(i))
  }

  decreases max(high - low, 0)
  claim range_list(low, high).count(whole)
    == range_list(low, high).count(rest) + range_list(max(from, low), min(to, high)).count(piece)

  if low < high { counts_add(low, high - 1, whole, rest, from, to, piece) }
}

pub proof fn sums_add(
  count: Int,
  whole: fn(Int) -> Int,
  rest: fn(Int) -> Int,
  piece: fn(Int) -> Int,
) {
  require every i in 0..count { whole(i) == rest(i) + piece(i) }
  decreases max(count, 0)
  claim range_list(0, count).sum(whole)
    == range_list(0, count).sum(rest) + range_list(0, count).sum(piece)

  if count > 0 { sums_add(count - 1, whole, rest, piece) }
}

pub proof fn all_are_counted(from: Int, to: Int, f: fn(Int) -> Bool) {
  require every i in from..to { f(i) }
  decreases max(to - from, 0)
  claim range_list(from, to).count(f) == max(to - from, 0)

  if from < to { all_are_counted(from, to - 1, f) }
}

pub proof fn count_is_at_most(from: Int, to: Int, fewer: fn(Int) -> Bool, more: fn(Int) -> Bool) {
  require every i in from..to { not fewer(i) or more(i) }
  decreases max(to - from, 0)
  claim range_list(from, to).count(fewer) <= range_list(from, to).count(more)

  if from < to { count_is_at_most(from, to - 1, fewer, more) }
}

// What passes one test has been moved up to pass another, and has stayed in the range.
pub proof fn count_shifts(
  low: Int,
  high: Int,
  shift: Int,
  before: fn(Int) -> Bool,
  after: fn(Int) -> Bool,
) {
  require 0 <= shift <= high - low
  require every i in low - shift..high {
    after(i + shift) == before(i) and (low <= i < high - shift or not before(i))
  }

  claim range_list(low, high).count(after) == range_list(low, high).count(before)

  prove every i in low..low + shift { not after(i) } by {
    prove after(i - shift + shift) == before(i - shift)
  }

  count_splits(low, low + shift, high, after)
  count_splits(low, high - shift, high, before)
  ranges_count_alike(low, high - shift, shift, before, after)
}

proof fn ranges_count_alike(
  from: Int,
  to: Int,
  shift: Int,
  before: fn(Int) -> Bool,
  after: fn(Int) -> Bool,
) {
  require every i in from..to { after(i + shift) == before(i) }
  decreases max(to - from, 0)
  claim range_list(from + shift, to + shift).count(after) == range_list(from, to).count(before)

  if from < to { ranges_count_alike(from, to - 1, shift, before, after) }
}

pub proof fn renaming_stays_below(count: Int, a: u8, b: u8) {
  require 1 <= count <= 64, count.is_power_of_two(), a < count, b < count
  claim a ^ b < count and (a ^ b) ^ b == a by bits
}

proof fn one_term_is_summed(count: Int, at: Int, f: fn(Int) -> Int) {
  require every i in 0..count { i == at or f(i) == 0 }
  decreases max(count, 0)
  claim range_list(0, count).sum(f) == if 0 <= at < count { f(at) } else { 0 }

  if count > 0 { one_term_is_summed(count - 1, at, f) }
}

// An XOR only puts the numbers below a power of two in another order.
pub proof fn renaming_keeps_sum(
  count: Int,
  key: u8,
  before: fn(Int) -> Int,
  after: fn(Int) -> Int,
) {
  require 1 <= count <= 64, count.is_power_of_two(), key < count
  require every i in 0..count { after(u8(i) ^ key) == before(i) }
  claim range_list(0, count).sum(after) == range_list(0, count).sum(before)

  all = range_list(0, count)
  prove every i in 0..count {
    before(i) == all.sum(j => if u8.wrap(j) == u8.wrap(i) ^ key { before(i) } else { 0 })
  } by {
    renaming_stays_below(count, u8(i), key)
    one_term_is_summed(count, u8(i) ^ key, j => if u8.wrap(j) == u8.wrap(i) ^ key {
      before(i)
    } else {
      0
    })
  }

  prove every j in 0..count {
    after(j) == all.sum(i => if u8.wrap(j) == u8.wrap(i) ^ key { before(i) } else { 0 })
  } by {
    renaming_stays_below(count, u8(j), key)
    prove every i in 0..count { (u8.wrap(j) == u8.wrap(i) ^ key) == (i == u8(j) ^ key) } by {
      renaming_stays_below(count, u8(i), key)
    }

    one_term_is_summed(count, u8(j) ^ key, i => if u8.wrap(j) == u8.wrap(i) ^ key {
      before(i)
    } else {
      0
    })
  }

  sum_by_rows_or_columns(
    all,
    all,
    (i, j) => if u8.wrap(j) == u8.wrap(i) ^ key { before(i) } else { 0 },
    before,
    after,
  )
}

// Each of some groups of 64 numbers is counted as a whole, or by its first, or not at all.
pub proof fn groups_are_counted(
  groups: Int,
  weight: Int,
  single: fn(Int) -> Bool,
  group: fn(Int) -> Bool,
) {
  require weight == 1 or weight == 64
  require every i in 0..groups * 64 { single(i) == (group(i / 64) and i % 64 < weight) }
  decreases max(groups, 0)
  claim range_list(0, groups * 64).count(single) == weight * range_list(0, groups).count(group)

  if groups > 0 {
    first = (groups - 1) * 64
    groups_are_counted(groups - 1, weight, single, group)
    count_splits(0, first, groups * 64, single)
    stop = if group(groups - 1) { first + weight } else { first }
    counts_add(first, groups * 64, single, _ => false, first, stop, _ => true)
    all_are_counted(first, stop, _ => true)

    // An importer's shorter search needs the last group's share of each count spelled out.
    prove range_list(first, groups * 64).count(single) == stop - first
    count_splits(0, groups - 1, groups, group)
    prove range_list(groups - 1, groups) == [groups - 1]
    prove range_list(0, groups).count(group)
      == range_list(0, groups - 1).count(group) + Int(group(groups - 1))
    cases weight == 1
  }
}
