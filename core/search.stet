// Chooses where a block goes: in its owner's rows if it fits there, and otherwise in a new
// territory. It also keeps the trees' limits high enough that no place is missed.

import ./bands { BandRange }
import ./books { Books }
import ./cells { Span }
import ./owners { Owner }
import ./runs { run_end, run_start, scan_band }
import ./stripes { Banks }
import ./trees { unknown }

// The kind of limit that's about a holding's own rows.
const own_rows = 0

// The tree of openings is the only one in its forest, and needs only one kind of limit.
const open_tree = 0
const open_rows = 0

// A run that's longer than this many bands gets no limit, and is measured again by each search that
// meets it. In return, releasing a row only has to reset the limits within this many bands.
const longest_remembered = 32

pub fn prepare(books: Books, edit memory: [u8]) {
  for band in 0..books.bands.count { books.openings.insert(edit memory, open_tree, band) }
}

// Returns the first cell of a safe place for a block of `size` cells.
pub fn find_place(books: Books, edit memory: [u8], owner: Owner, size: Int) -> Int? {
  find_in_own_rows(books, edit memory, owner, size) else { find_open(books, edit memory, size) }
}

fn find_in_own_rows(books: Books, edit memory: [u8], owner: Owner, size: Int) -> Int? {
  holdings = books.holdings
  var from = 0
  while holdings.trees.first_fit(memory, owner, own_rows, size, from) is some(holding) {
    band = holdings.band(holding)
    match scan_band(books, memory, band, size, at => holdings.banks_in(memory, owner, at)) {
      :fits_at(start) => return start
      :too_short(found) => holdings.trees.set_limit(edit memory, holding, own_rows, found.longest)
    }

    from = holding + 1
  }

  none
}

// Finds the lowest run of open rows. That's just past someone's guard, which the two then share.
fn find_open(books: Books, edit memory: [u8], size: Int) -> Int? {
  var from = 0
  while books.openings.first_fit(memory, open_tree, open_rows, size, from) is some(band) {
    match scan_band(books, memory, band, size, at => open_banks(books, memory, at)) {
      :fits_at(start) => return start
      :too_short(found) => {
        books.openings.set_limit(edit memory, band, open_rows, limit_for(books, found.longest))
        from = books.cells.band_of(found.end)
      }
    }
  }

  none
}

fn open_banks(books: Books, memory: [u8], band: Int) -> Banks {
  books.cells.stripes.all_banks & ~books.bands.covered(memory, band)
}

fn limit_for(books: Books, longest_run: Int) -> Int {
  if books.cells.band_of(longest_run) < longest_remembered { longest_run } else { unknown }
}

// Call this after removing a block whose rows are all still held. Any new place overlaps the block,
// so it's enough for searches to come back to the block's own holdings.
pub fn note_freed_cells(books: Books, edit memory: [u8], owner: Owner, block: Span) {
  holdings = books.holdings
  most = books.cells.count
  start = run_start(books, memory, block.start, most, at => holdings.banks_in(memory, owner, at))
  end = run_end(books, memory, block.end, most, at => holdings.banks_in(memory, owner, at))
  for band in books.cells.band_of(block.start)..=books.cells.band_of(block.end - 1) {
    holding = holdings.find(memory, owner, band) else panic("the block's rows are still held")
    holdings.trees.raise_limit(edit memory, holding, own_rows, end - start)
  }
}

// Call this after removing a block that was the last in some row. Its guards may be gone too, which
// makes new places for every tenant nearby.
pub fn note_released_rows(books: Books, edit memory: [u8], block: Span) {
  bands = books.bands
  under = BandRange {
    first: books.cells.band_of(block.start),
    last: books.cells.band_of(block.end - 1),
  }

  reached = reach_of_runs(books, memory, bands.widen(under, bands.distance))
  for band in reached.first..=reached.last {
    books.openings.raise_limit(edit memory, band, open_rows, unknown)
    books.holdings.forget_limits(edit memory, band)
  }
}

// Returns the bands that a remembered run can touch, if it touches the given ones. No run goes all
// the way through a band that has a block in it.
fn reach_of_runs(books: Books, memory: [u8], range: BandRange) -> BandRange {
  most = books.bands.widen(range, longest_remembered)
  least = books.bands.widen(range, 1)
  var first = least.first, last = least.last
  while first > most.first and books.bands.held(memory, first) == 0 { first -= 1 }
  while last < most.last and books.bands.held(memory, last) == 0 { last += 1 }
  BandRange { first, last }
}
