// Scans for *runs*, which are consecutive free cells in usable rows. The caller says which rows are
// usable, by a function from a band to a set of banks.

import ./bands { BandRange }
import ./books { Books }
import ./stripes { Banks, all_cells }
import ./trees { unknown }

// A run that's longer than this many bands gets no limit, and is measured again by each search that
// meets it. In return, releasing a row only has to reset the limits within this many bands.
const longest_remembered = 32

pub type Scan = fits_at(Int) | too_short(Shortfall)

// The size of the longest run that touches the band, and the cell where the scan ended.
pub data Shortfall { longest: Int, end: Int }

// Finds the lowest place for `size` cells that touches a band.
pub fn scan_band(
  books: Books,
  memory: [u8],
  band: Int,
  size: Int,
  usable: fn(Int) -> Banks,
) -> Scan {
  claim if band >= 0 and result is :too_short(found) { found.end >= 0 }

  whole = books.cells.of_band(band)
  banks = usable(band)
  if banks == 0 { return :too_short(Shortfall { longest: 0, end: whole.end }) }

  // `carried` is the size of the run that reaches the start of the next word.
  var carried = 0, longest = 0
  if (free_cells(books, memory, whole.start >> 6, banks) & 1) != 0 {
    carried = whole.start - run_start(books, memory, whole.start, size - 1, usable)
  }

  for word in whole.start >> 6..whole.end >> 6 {
    var free = free_cells(books, memory, word, banks), start = word * 64 - carried
    if (free & 1) == 0 { carried = 0 }
    while free != 0 {
      decreases free

      // Adding the lowest bit carries through the lowest run, to the first cell after it.
      after = free +% (free & (0 -% free))
      if carried == 0 { start = word * 64 + free.trailing_zeros() }
      found = word * 64 + after.trailing_zeros() - start
      if found >= size { return :fits_at(start) }
      longest = max(longest, found)
      carried = if after == 0 { found } else { 0 }
      free &= after
    }
  }

  if carried == 0 { return :too_short(Shortfall { longest, end: whole.end }) }
  start = whole.end - carried
  end = run_end(books, memory, whole.end, size - carried, usable)
  if end - start >= size { return :fits_at(start) }
  :too_short(Shortfall { longest: max(longest, end - start), end })
}

// Returns the end of the run that starts at a cell, but goes no further than `most` cells.
pub fn run_end(books: Books, memory: [u8], start: Int, most: Int, usable: fn(Int) -> Banks) -> Int {
  stop = min(start + most, books.cells.count)
  if stop == start { return start }
  for band in books.cells.band_of(start)..=books.cells.band_of(stop - 1) {
    banks = usable(band)
    if is_all_free(books, memory, band, banks) { continue }
    whole = books.cells.of_band(band)
    for word in max(start, whole.start) >> 6..(min(stop, whole.end) + 63) >> 6 {
      ahead = all_cells <<% max(start - word * 64, 0)
      blocked = ~free_cells(books, memory, word, banks) & ahead
      if blocked != 0 { return min(word * 64 + blocked.trailing_zeros(), stop) }
    }
  }

  stop
}

// Returns the start of the run that ends before a cell, but goes no further than `most` cells.
pub fn run_start(books: Books, memory: [u8], end: Int, most: Int, usable: fn(Int) -> Banks) -> Int {
  stop = max(end - most, 0)
  if stop == end { return end }
  for band in reverse books.cells.band_of(stop)..books.cells.band_of(end - 1) + 1 {
    banks = usable(band)
    if is_all_free(books, memory, band, banks) { continue }
    whole = books.cells.of_band(band)
    for word in reverse max(stop, whole.start) >> 6..(min(end, whole.end) + 63) >> 6 {
      behind = all_cells >> max(word * 64 + 64 - end, 0)
      blocked = ~free_cells(books, memory, word, banks) & behind
      if blocked != 0 { return max(word * 64 + 64 - blocked.leading_zeros(), stop) }
    }
  }

  stop
}

// Returns the limit to record after a search has failed.
pub fn limit_for(books: Books, longest_run: Int) -> Int {
  if books.cells.band_of(longest_run) < longest_remembered { longest_run } else { unknown }
}

// Returns the bands that a remembered run can touch, if it touches the given ones. No run goes all
// the way through a band that has a block in it.
pub fn reach_of_runs(books: Books, memory: [u8], range: BandRange) -> BandRange {
  claim 0 <= result.first and result.last < books.bands.count

  most = books.bands.widen(range, longest_remembered)
  least = books.bands.widen(range, 1)
  var first = least.first, last = least.last
  while first > most.first and books.bands.held(memory, first) == 0 { first -= 1 }
  while last < most.last and books.bands.held(memory, last) == 0 { last += 1 }
  BandRange { first, last }
}

inline fn free_cells(books: Books, memory: [u8], word: Int, banks: Banks) -> u64 {
  unused = ~books.cells.used(memory, word)
  if unused == 0 { 0 } else { unused & books.cells.stripes.cells_in(word, banks) }
}

fn is_all_free(books: Books, memory: [u8], band: Int, banks: Banks) -> Bool {
  banks == books.cells.stripes.all_banks and books.bands.held(memory, band) == 0
}
