// Scans for *runs*, which are consecutive free cells in usable rows. The caller says which rows are
// usable, by a function from a band to a set of banks. It also gives the Rule that the function
// follows, which is only for claims.

part proofs/runs

import ./bands { BandMap, BandRange }
import ./books { Books }
import ./device as mapping
import ./stripes { Banks, all_cells, highest_bit }
import ./trees { unknown }
import ./usage { Rule, Usage }

// A run that's longer than this many bands is noted as unknown, so each search that meets it
// measures it again. In return, releasing a row only has to forget the notes within this many.
pub const longest_remembered = 32

pub type Scan = fits_at(Int) | too_short(Shortfall)

// Every run that touches the cells from start to end has been measured. The longest one has
// `longest` cells, and touches `band`.
pub data Shortfall { start: Int, end: Int, longest: Int, band: Int }

// A place starts at `start`, and was found by a scan from `band`.
pub data Fit { band: Int, start: Int }

// Combines two that overlap or meet. Of two equal runs, it keeps the higher band.
pub fn Shortfall.joined(self, other: Shortfall) -> Shortfall {
  claim result.start == min(@start, other.start) and result.end == max(@end, other.end)
  claim result.longest == max(@longest, other.longest)

  longer = if (other.longest, other.band) > (@longest, @band) { other } else { self }
  Shortfall { ..longer, start: min(@start, other.start), end: max(@end, other.end) }
}

// Finds the lowest place for `size` cells that touches a band.
pub fn scan_band(
  books: Books,
  memory: [u8],
  band: Int,
  size: Int,
  usable: fn(Int) -> Banks,
  rule: ProofOnly<Rule>,
) -> Scan {
  spec usage = books.ledger(memory).usage

  proved require books.is_valid(memory)
  proved require every at in 0..books.device.rows {
    if usable(at) returns banks { usage.allows_just(rule, banks, at) }
  }

  proved require 0 <= band < books.device.rows and size > 0
  claim match result {
    :fits_at(start) => usage.is_place(rule, start, start + size)
    :too_short(found) => 0 <= found.longest < size
      and found.start <= books.device.band_start(band)
      and books.device.band_start(band + 1) <= found.end <= books.cells.count
      and usage.is_bounded(rule, found.start, found.end, found.longest)
  }

  whole = books.cells.of_band(band)
  banks = usable(band)
  proof mapping.bands_are_even(books.device, band)
  proof band_follows_rule(usage, rule, banks, band)
  proof if banks == 0 { empty_band_is_bounded(usage, rule, whole.start, whole.end) }
  if banks == 0 {
    return :too_short(Shortfall { start: whole.start, end: whole.end, longest: 0, band })
  }

  // `carried` is the size of the run that reaches the start of the next word.
  var carried = 0, longest = 0
  if (free_cells(books, memory, whole.start >> 6, banks) & 1) != 0 {
    carried = whole.start - run_start(books, memory, whole.start, size - 1, usable, rule)
  }

  from = whole.start - carried
  prove from == whole.start or every cell in from..whole.start + 1 { usage.is_usable(rule, cell) }
  for word in whole.start >> 6..whole.end >> 6 {
    invariant 0 <= longest < size
      and 0 <= carried < size
      and (word * 64 == whole.start or carried <= longest)
    invariant is_carried(usage, rule, whole.start, word * 64, carried, size)
    invariant have_ended(usage, rule, whole.start, word * 64, longest)

    var free = free_cells(books, memory, word, banks), start = word * 64 - carried
    if (free & 1) == 0 { carried = 0 }
    spec var done = 0
    spec all_free = free
    prove every cell in word * 64..word * 64 + 64 {
      has_bit(all_free, cell - word * 64) == usage.is_usable(rule, cell)
    }

    while free != 0 {
      decreases free
      invariant 0 <= done <= 64 and 0 <= longest < size and 0 <= carried < size
      invariant every bit in 0..64 {
        has_bit(free, bit) == (bit >= done and has_bit(all_free, bit))
      }

      invariant have_ended(usage, rule, whole.start, word * 64 + done, longest)
      invariant if done == 64 {
        carried <= longest and is_carried(usage, rule, whole.start, word * 64 + 64, carried, size)
      } else if done == 0 and has_bit(all_free, 0) {
        start == word * 64 - carried
          and is_carried(usage, rule, whole.start, word * 64, carried, size)
      } else {
        carried == 0 and not usage.is_usable(rule, word * 64 + done)
      }

      // Adding the lowest bit carries through the lowest run, to the first cell after it.
      after = free +% (free & (0 -% free))
      spec first = free.trailing_zeros()
      spec next = after.trailing_zeros()
      proof lowest_run(free, after)
      prove every cell in word * 64 + done..word * 64 + first {
        not usage.is_usable(rule, cell)
      } by {
        prove not has_bit(free, cell - word * 64)
      }

      prove every cell in word * 64 + first..word * 64 + next { usage.is_usable(rule, cell) } by {
        prove has_bit(free, cell - word * 64)
      }

      prove next == 64 or not (has_bit(free, next) or usage.is_usable(rule, word * 64 + next))
      if carried == 0 { start = word * 64 + free.trailing_zeros() }
      found = word * 64 + after.trailing_zeros() - start
      if found >= size { return :fits_at(start) }
      proof run_is_measured(
        usage,
        rule,
        whole.start,
        word * 64 + done,
        start,
        word * 64 + next,
        longest,
      )
      longest = max(longest, found)
      carried = if after == 0 { found } else { 0 }
      free &= after
      spec done = next
    }

    prove every cell in word * 64 + done..word * 64 + 64 { not usage.is_usable(rule, cell) } by {
      prove not has_bit(free, cell - word * 64)
    }

    proof gap_is_measured(usage, rule, whole.start, word * 64 + done, word * 64 + 64, longest)
  }

  proof if carried == 0 {
    last_run_is_measured(usage, rule, whole.start, whole.end, whole.end, whole.end, longest)
    first_run_is_measured(usage, rule, from, whole.start, whole.end, longest)
  }

  if carried == 0 {
    return :too_short(Shortfall { start: from, end: whole.end, longest, band })
  }

  start = whole.end - carried
  end = run_end(books, memory, whole.end, size - carried, usable, rule)
  if end - start >= size { return :fits_at(start) }
  proof last_run_is_measured(usage, rule, whole.start, whole.end, start, end, longest)
  proof first_run_is_measured(usage, rule, from, whole.start, end, max(longest, end - start))
  :too_short(Shortfall { start: from, end, longest: max(longest, end - start), band })
}

// Returns the end of the run that starts at a cell, but goes no further than `most` cells.
pub fn run_end(
  books: Books,
  memory: [u8],
  start: Int,
  most: Int,
  usable: fn(Int) -> Banks,
  rule: ProofOnly<Rule>,
) -> Int {
  spec usage = books.ledger(memory).usage

  proved require books.is_valid(memory)
  proved require every at in 0..books.device.rows {
    if usable(at) returns banks { usage.allows_just(rule, banks, at) }
  }

  proved require 0 <= start <= books.cells.count and most >= 0
  claim start <= result <= min(start + most, books.cells.count)
  claim every cell in start..result { usage.is_usable(rule, cell) }
  claim result == start + most or not usage.is_usable(rule, result)

  stop = min(start + most, books.cells.count)
  if stop == start { return start }
  for band in books.cells.band_of(start)..books.cells.band_of(stop - 1) + 1 {
    invariant every cell in start..min(stop, books.device.band_start(band)) {
      usage.is_usable(rule, cell)
    }

    banks = usable(band)
    proof band_follows_rule(usage, rule, banks, band)
    if is_all_free(books, memory, band, banks) { continue }
    whole = books.cells.of_band(band)
    for word in max(start, whole.start) >> 6..(min(stop, whole.end) + 63) >> 6 {
      invariant every cell in start..min(stop, word * 64) { usage.is_usable(rule, cell) }

      ahead = all_cells <<% max(start - word * 64, 0)
      blocked = ~free_cells(books, memory, word, banks) & ahead
      prove every cell in word * 64..word * 64 + 64 {
        has_bit(blocked, cell - word * 64) == (cell >= start and not usage.is_usable(rule, cell))
      }

      if blocked != 0 { return min(word * 64 + blocked.trailing_zeros(), stop) }
    }
  }

  stop
}

// Returns the start of the run that ends before a cell, but goes no further than `most` cells.
pub fn run_start(
  books: Books,
  memory: [u8],
  end: Int,
  most: Int,
  usable: fn(Int) -> Banks,
  rule: ProofOnly<Rule>,
) -> Int {
  spec usage = books.ledger(memory).usage

  proved require books.is_valid(memory)
  proved require every at in 0..books.device.rows {
    if usable(at) returns banks { usage.allows_just(rule, banks, at) }
  }

  proved require 0 <= end <= books.cells.count and most >= 0
  claim max(end - most, 0) <= result <= end
  claim every cell in result..end { usage.is_usable(rule, cell) }
  claim result == end - most or not usage.is_usable(rule, result - 1)

  stop = max(end - most, 0)
  if stop == end { return end }
  for band in reverse books.cells.band_of(stop)..books.cells.band_of(end - 1) + 1 {
    invariant every cell in max(stop, books.device.band_start(band))..end {
      usage.is_usable(rule, cell)
    }

    banks = usable(band)
    proof band_follows_rule(usage, rule, banks, band)
    if is_all_free(books, memory, band, banks) { continue }
    whole = books.cells.of_band(band)
    for word in reverse max(stop, whole.start) >> 6..(min(end, whole.end) + 63) >> 6 {
      invariant every cell in max(stop, word * 64)..end { usage.is_usable(rule, cell) }

      behind = all_cells >> max(word * 64 + 64 - end, 0)
      blocked = ~free_cells(books, memory, word, banks) & behind
      prove every cell in word * 64..word * 64 + 64 {
        has_bit(blocked, cell - word * 64) == (cell < end and not usage.is_usable(rule, cell))
      }

      proof if blocked != 0 {
        highest_bit(blocked)
        prove every cell in word * 64 + 64 - blocked.leading_zeros()..word * 64 + 64 {
          cell >= end or usage.is_usable(rule, cell)
        } by {
          prove not has_bit(blocked, cell - word * 64)
        }

        last = word * 64 + 63 - blocked.leading_zeros()
        prove has_bit(blocked, last - word * 64) and last < end and not usage.is_usable(rule, last)
      }

      if blocked != 0 { return max(word * 64 + 64 - blocked.leading_zeros(), stop) }
    }
  }

  stop
}

// Returns the note to record after a search has failed.
pub fn note_for(books: Books, longest_run: Int) -> Int {
  claim result == unknown
    or (result == longest_run and longest_run < longest_remembered * books.device.band_cells())

  if books.cells.band_of(longest_run) < longest_remembered { longest_run } else { unknown }
}

// A range goes past each end of another: to the end of the device, as far as a run is remembered,
// or to a band that has a block in it.
pub spec fn is_reach(bands: BandMap, first: Int, last: Int, reached: BandRange) -> Bool {
  0 <= reached.first <= max(first, 0)
    and min(last, bands.rows - 1) <= reached.last < bands.rows
    and (reached.first == max(first - longest_remembered, 0)
      or (reached.first < first and bands.held(reached.first) != 0))
    and (reached.last == min(last + longest_remembered, bands.rows - 1)
      or (reached.last > last and bands.held(reached.last) != 0))
}

// Returns the bands that a remembered run can touch, if it touches the given ones. No run goes all
// the way through a band that has a block in it.
pub fn reach_of_runs(books: Books, memory: [u8], range: BandRange) -> BandRange {
  spec bands = books.bands.map(memory)

  proved require books.end <= memory.size and 0 <= range.first <= range.last < books.bands.count
  claim is_reach(bands, range.first, range.last, result)

  most = books.bands.widen(range, longest_remembered)
  least = books.bands.widen(range, 1)
  var first = least.first, last = least.last
  while first > most.first and books.bands.held(memory, first) == 0 { first -= 1 }
  while last < most.last and books.bands.held(memory, last) == 0 { last += 1 }
  BandRange { first, last }
}

inline fn free_cells(books: Books, memory: [u8], word: Int, banks: Banks) -> u64 {
  proved require books.end <= memory.size and 0 <= word < books.cells.count / 64
  claim every cell in word * 64..word * 64 + 64 {
    has_bit(result, cell - word * 64) == is_free_in(books.ledger(memory).usage, banks, cell)
  }

  unused = ~books.cells.used(memory, word)
  if unused == 0 { 0 } else { unused & books.cells.stripes.cells_in(word, banks) }
}

fn is_all_free(books: Books, memory: [u8], band: Int, banks: Banks) -> Bool {
  proved require books.is_valid(memory) and 0 <= band < books.device.rows
  claim if result {
    every cell in books.device.band_start(band)..books.device.band_start(band + 1) {
      is_free_in(books.ledger(memory).usage, banks, cell)
    }
  }

  banks == books.cells.stripes.all_banks and books.bands.held(memory, band) == 0
}
