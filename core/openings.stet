// Chooses where a new territory starts, among the *open* rows, which are neither held nor guards.

import ./bands { BandRange }
import ./books { Books }
import ./device { cell_bytes }
import ./runs { limit_for, reach_of_runs, scan_band }
import ./stripes { Banks }
import ./trees { unknown }

// The tree of openings is the only one in its forest.
const open_tree = 0

// A band has two limits. One is on the cells in a run of open rows that touches it. The other is on
// the height of a *column* through it, which is consecutive open rows of one bank.
const open_rows = 0
const open_column = 1

// How many rows a new territory leaves to grow into, for each row that its tenant has. More would
// save guards, but would cut the free memory into smaller pieces.
const growth_room = 3

pub fn prepare(books: Books, edit memory: [u8]) {
  for band in 0..books.bands.count { books.openings.insert(edit memory, open_tree, band) }
}

// Tenants who took turns to settle right behind each other's guards would hem each other in, and
// need a new guard for every row. So a tenant who has outgrown its territories leaves room below
// the new one, in proportion to what it has, and grows down to its neighbor's guard. It then needs
// only a logarithmic number of territories. The room isn't reserved, and anyone may settle in it.
pub fn start_territory(books: Books, edit memory: [u8], rows_held: Int, size: Int) -> Int? {
  lowest = try find_open(books, edit memory, size)
  var spare_bands = growth_room * (rows_held / books.device.banks)
  while spare_bands > 0 {
    decreases spare_bands

    spare = spare_bands * books.cells.of_band(0).size()
    if find_open(books, edit memory, spare + size) is some(start) { return start + spare }
    spare_bands /= 2
  }

  lowest
}

// Does the same within one bank, for a small tenant whose block needs only one.
pub fn start_column(books: Books, edit memory: [u8], rows_held: Int, size: Int) -> Int? {
  if size * cell_bytes > books.device.stripe_bytes { return none }

  height = growth_room * rows_held + 1
  while books.openings.first_fit(memory, open_tree, open_column, height, 0) is some(band) {
    var tallest = 0
    for bank in 0..books.device.banks {
      column = column_through(books, memory, bank, band, height)
      if column.size() == height { return first_cell_in(books, memory, bank, column.last) }
      tallest = max(tallest, column.size())
    }

    books.openings.set_limit(edit memory, band, open_column, tallest)
  }

  none
}

// Returns the lowest column of at most some height that goes through a band. It may be empty.
fn column_through(books: Books, memory: [u8], bank: Int, band: Int, height: Int) -> BandRange {
  if not is_open(books, memory, bank, band) { return BandRange { first: band, last: band - 1 } }
  var column = BandRange { first: band, last: band }
  while column.size() < height and is_open(books, memory, bank, column.first - 1) {
    column.first -= 1
  }

  while column.size() < height and is_open(books, memory, bank, column.last + 1) {
    column.last += 1
  }

  column
}

fn is_open(books: Books, memory: [u8], bank: Int, band: Int) -> Bool {
  0 <= band < books.bands.count and ((open_banks(books, memory, band) >> bank) & 1) == 1
}

fn first_cell_in(books: Books, memory: [u8], bank: Int, band: Int) -> Int {
  :fits_at(start) =
    scan_band(books, memory, band, 1, _ => u64(1) << bank) else panic("an open row is empty")
  start
}

// Finds the lowest run of open rows. That's just past someone's guard, which the two then share.
fn find_open(books: Books, edit memory: [u8], size: Int) -> Int? {
  var from = 0
  while books.openings.first_fit(memory, open_tree, open_rows, size, from) is some(band) {
    match scan_band(books, memory, band, size, at => open_banks(books, memory, at)) {
      :fits_at(start) => return start
      :too_short(found) => {
        books.openings.set_limit(edit memory, band, open_rows, limit_for(books, found.longest))
        from = books.cells.band_of(found.end)
      }
    }
  }

  none
}

fn open_banks(books: Books, memory: [u8], band: Int) -> Banks {
  books.cells.stripes.all_banks & ~books.bands.covered(memory, band)
}

// Call this when rows in some bands may have become open.
pub fn note_opened(books: Books, edit memory: [u8], range: BandRange) {
  // Any new column goes through one of those rows, so it's enough to find it there.
  for band in range.first..=range.last {
    books.openings.raise_limit(edit memory, band, open_column, unknown)
  }

  reached = reach_of_runs(books, memory, range)
  for band in reached.first..=reached.last {
    books.openings.raise_limit(edit memory, band, open_rows, unknown)
  }
}
