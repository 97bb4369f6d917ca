// Chooses where a block goes: in its owner's rows if it fits there, or else in new rows as close to
// those as it can, or else in a new territory. It also keeps the trees' limits high enough that no
// place is missed.
//
// A safe place either has only open rows, or has one that's within the distance of one of the
// owner's holdings. So if all of these searches fail, there's no safe place at all.

import ./bands { BandRange }
import ./books { Books }
import ./cells { Span }
import ./owners { Owner }
import ./runs { Scan, Shortfall, run_end, run_start, scan_band }
import ./stripes { Banks }
import ./trees { unknown }

// How far a search may go from a holding. A holding has a limit for each, and all but the first are
// only about places that need a new row.
type Reach = own_rows | same_band | nearby

// The tree of openings is the only one in its forest, and needs only one kind of limit.
const open_tree = 0
const open_rows = 0

// A run that's longer than this many bands gets no limit, and is measured again by each search that
// meets it. In return, releasing a row only has to reset the limits within this many bands.
const longest_remembered = 32

// How many bands a new territory leaves to grow into, for each band's worth of rows that its tenant
// has. More would save guards, but would cut the free memory into smaller pieces.
const growth_room = 3

pub fn prepare(books: Books, edit memory: [u8]) {
  for band in 0..books.bands.count { books.openings.insert(edit memory, open_tree, band) }
}

// Returns the first cell of a safe place for a block of `size` cells.
pub fn find_place(books: Books, edit memory: [u8], owner: Owner, size: Int) -> Int? {
  for reach in Reach.all {
    if find_near_holdings(books, edit memory, owner, size, reach) is some(start) { return start }
  }

  start_territory(books, edit memory, owner, size)
}

// Tries an owner's holdings from the lowest up, so that its higher ones tend to empty.
fn find_near_holdings(
  books: Books,
  edit memory: [u8],
  owner: Owner,
  size: Int,
  reach: Reach,
) -> Int? {
  holdings = books.holdings
  var from = 0
  while holdings.trees.first_fit(memory, owner, Int(reach), size, from) is some(holding) {
    band = holdings.band(holding)
    scan = match reach {
      :own_rows =>
        scan_around(books, memory, band, 0, size, at => holdings.banks_in(memory, owner, at))
      :same_band =>
        scan_around(books, memory, band, 0, size, at => safe_banks(books, memory, owner, at))
      :nearby => scan_around(
        books,
        memory,
        band,
        radius(books),
        size,
        at => safe_banks(books, memory, owner, at),
      )
    }

    match scan {
      :fits_at(start) => return start
      :too_short(found) =>
        holdings.trees.set_limit(edit memory, holding, Int(reach), limit_for(books, found.longest))
    }

    from = holding + 1
  }

  none
}

// Scans a holding's band, and then those up to `steps` away from it, nearest first.
fn scan_around(
  books: Books,
  memory: [u8],
  home: Int,
  steps: Int,
  size: Int,
  usable: fn(Int) -> Banks,
) -> Scan {
  var shortfall = Shortfall { longest: 0, end: 0 }
  for turn in 0..=2 * steps {
    band = if turn % 2 == 1 { home - (turn + 1) / 2 } else { home + turn / 2 }
    if not (0 <= band < books.bands.count) { continue }
    match scan_band(books, memory, band, size, usable) {
      :fits_at(start) => return :fits_at(settle(books, memory, home, start, size, usable))
      :too_short(found) => if found.longest > shortfall.longest { shortfall = found }
    }
  }

  :too_short(shortfall)
}

// A territory that grows downward has its blocks above the run, and nothing below it. The new block
// then goes at the run's top, so as to leave no gap inside the territory.
fn settle(
  books: Books,
  memory: [u8],
  home: Int,
  start: Int,
  size: Int,
  usable: fn(Int) -> Banks,
) -> Int {
  whole = books.cells.of_band(home)
  if start > whole.start or books.cells.is_blocked(memory, start - 1) { return start }
  run_end(books, memory, start + size, max(whole.end - start - size, 0), usable) - size
}

// How many bands from a holding the :nearby search goes.
fn radius(books: Books) -> Int { max(books.bands.distance, 1) }

// Returns the banks in which no other owner's row is within the distance of a band.
fn safe_banks(books: Books, memory: [u8], owner: Owner, band: Int) -> Banks {
  near = books.bands.near(band)
  var banks = books.cells.stripes.all_banks
  for other in near.first..=near.last {
    banks &= ~books.bands.held(memory, other) | books.holdings.banks_in(memory, owner, other)
  }

  banks
}

// Tenants who took turns to settle right behind each other's guards would hem each other in, and
// need a new guard for every row. So a tenant who has outgrown its territories leaves room below
// the new one, in proportion to what it has, and grows down to its neighbor's guard. It then needs
// only a logarithmic number of territories. The room isn't reserved, and anyone may settle in it.
fn start_territory(books: Books, edit memory: [u8], owner: Owner, size: Int) -> Int? {
  lowest = try find_open(books, edit memory, size)
  var spare_bands = growth_room * (books.holdings.row_count(memory, owner) / books.device.banks)
  while spare_bands > 0 {
    decreases spare_bands

    spare = spare_bands * books.cells.of_band(0).size()
    if find_open(books, edit memory, spare + size) is some(start) { return start + spare }
    spare_bands /= 2
  }

  lowest
}

// Finds the lowest run of open rows. That's just past someone's guard, which the two then share.
fn find_open(books: Books, edit memory: [u8], size: Int) -> Int? {
  var from = 0
  while books.openings.first_fit(memory, open_tree, open_rows, size, from) is some(band) {
    match scan_band(books, memory, band, size, at => open_banks(books, memory, at)) {
      :fits_at(start) => return start
      :too_short(found) => {
        books.openings.set_limit(edit memory, band, open_rows, limit_for(books, found.longest))
        from = books.cells.band_of(found.end)
      }
    }
  }

  none
}

fn open_banks(books: Books, memory: [u8], band: Int) -> Banks {
  books.cells.stripes.all_banks & ~books.bands.covered(memory, band)
}

fn limit_for(books: Books, longest_run: Int) -> Int {
  if books.cells.band_of(longest_run) < longest_remembered { longest_run } else { unknown }
}

// Call this after removing a block whose rows are all still held. Any new place overlaps the block,
// so it's enough for searches to come back to the block's own holdings.
pub fn note_freed_cells(books: Books, edit memory: [u8], owner: Owner, block: Span) {
  holdings = books.holdings
  most = books.cells.count
  start = run_start(books, memory, block.start, most, at => holdings.banks_in(memory, owner, at))
  end = run_end(books, memory, block.end, most, at => holdings.banks_in(memory, owner, at))
  is_enclosed = books.cells.is_blocked(memory, start - 1) and books.cells.is_blocked(memory, end)
  for band in books.cells.band_of(block.start)..=books.cells.band_of(block.end - 1) {
    holding = holdings.find(memory, owner, band) else panic("the block's rows are still held")
    holdings.trees.raise_limit(edit memory, holding, Int(Reach.own_rows), end - start)
    if is_enclosed { continue }

    // The run might go on into a row that the owner could take.
    for reach in Reach.all[1..] {
      holdings.trees.raise_limit(edit memory, holding, Int(reach), unknown)
    }
  }
}

// Call this after removing a block that was the last in some row. Its guards may be gone too, which
// makes new places for every tenant nearby.
pub fn note_released_rows(books: Books, edit memory: [u8], block: Span) {
  bands = books.bands
  under = BandRange {
    first: books.cells.band_of(block.start),
    last: books.cells.band_of(block.end - 1),
  }

  reached = reach_of_runs(books, memory, bands.widen(under, bands.distance))
  for band in reached.first..=reached.last {
    books.openings.raise_limit(edit memory, band, open_rows, unknown)
  }

  affected = bands.widen(reached, radius(books))
  for band in affected.first..=affected.last { books.holdings.forget_limits(edit memory, band) }
}

// Returns the bands that a remembered run can touch, if it touches the given ones. No run goes all
// the way through a band that has a block in it.
fn reach_of_runs(books: Books, memory: [u8], range: BandRange) -> BandRange {
  most = books.bands.widen(range, longest_remembered)
  least = books.bands.widen(range, 1)
  var first = least.first, last = least.last
  while first > most.first and books.bands.held(memory, first) == 0 { first -= 1 }
  while last < most.last and books.bands.held(memory, last) == 0 { last += 1 }
  BandRange { first, last }
}
