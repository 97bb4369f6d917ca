// What places cost. The *price* of some cells is the number of rows that a block there would add to
// a footprint. It doesn't depend on whether the cells are free or safe.

import ./books { Books }
import ./cells { Span }
import ./device { cell_bytes }
import ./owners { Owner }
import ./stripes { Banks, each_bit }

// How many rows a place may add to an owner's footprint. With no owner, a place has its *full
// price*, which is that of all its rows and guards, even past the ends of the device.
pub data Budget { owner: Owner?, rows: Int }

// How many more rows an owner's footprint may gain, or none if it has no limit.
pub fn spare_rows(books: Books, memory: [u8], owner: Owner) -> Int? {
  most = (try books.accounts.limit(memory, owner)) / books.device.row_bytes
  max(most - books.accounts.total(memory, owner, :footprint), 0)
}

pub fn is_affordable(books: Books, memory: [u8], budget: Budget, span: Span) -> Bool {
  affordable_start(books, memory, budget, span) == span.start
}

// Returns those of some banks whose row in a band is affordable by itself.
pub fn affordable_banks(
  books: Books,
  memory: [u8],
  budget: Budget,
  band: Int,
  banks: Banks,
) -> Banks {
  distance = books.bands.distance
  if budget.rows > 2 * distance { return banks }
  var affordable = banks
  each_bit(banks, bank => {
    price = price_of_rows(books, memory, budget.owner, bank, band - distance, band + distance + 1)
    if price > budget.rows { affordable &= ~(u64(1) << bank) }
  })

  affordable
}

// Whether `size` cells anywhere have a full price of at most some rows.
//
// The mapping is made of parities, so a range of cells that starts at a multiple of its size, which
// is a power of two, is like the first such range with its banks renamed. So each place has the
// shape of one that starts in the first band, or crosses into a band whose number is a power of
// two. If it has a whole band, it has every bank, and it then only matters where in a band it
// starts.
pub fn is_any_shape_affordable(books: Books, memory: [u8], rows: Int, size: Int) -> Bool {
  if rows <= 2 * books.bands.distance { return false }
  budget = Budget { owner: none, rows }
  band_cells = books.cells.of_band(0).end
  var boundary = band_cells, start = 0
  loop {
    starts = Span { start, end: min(boundary, books.cells.count - size + 1) }
    if first_affordable(books, memory, budget, starts, size) < starts.end { return true }
    if size >= 2 * band_cells or 2 * boundary >= books.cells.count { return false }
    start = max(2 * boundary - size + 1, boundary)
    boundary *= 2
  }
}

// Returns the lowest of some starts at which `size` cells are affordable. If there's none, it
// returns a higher start, with none below that either.
pub fn first_affordable(
  books: Books,
  memory: [u8],
  budget: Budget,
  starts: Span,
  size: Int,
) -> Int {
  period = books.device.period_bytes() / cell_bytes
  var start = starts.start
  while start < starts.end {
    // Each place that starts in between has all of the cells that were too dear.
    next = affordable_start(books, memory, budget, Span { start, end: start + size })
    if next == start { break }
    start = next

    // After a period, the places that are all in this band have the same rows as earlier ones.
    whole = books.cells.of_band(books.cells.band_of(start))
    if start >= max(starts.start, whole.start) + period { start = max(start, whole.end - size + 1) }
  }

  start
}

// Returns where the longest affordable part at the end of a span starts.
fn affordable_start(books: Books, memory: [u8], budget: Budget, span: Span) -> Int {
  distance = books.bands.distance
  var left = budget.rows

  // For each bank, the lowest row that has been paid for.
  var paid = [books.device.rows + distance; 64]
  for band in reverse books.cells.band_of(span.start)..books.cells.band_of(span.end - 1) + 1 {
    whole = books.cells.of_band(band)
    var rest = Span { start: max(span.start, whole.start), end: min(span.end, whole.end) }
    var unseen = books.cells.stripes.all_banks
    while books.cells.last_in(rest, unseen) is some(cell) {
      bank = books.device.locate(cell * cell_bytes).bank
      to = min(band + distance + 1, paid[bank])
      left -= price_of_rows(books, memory, budget.owner, bank, band - distance, to)
      if left < 0 { return cell + 1 }
      paid[bank] = band - distance
      unseen &= ~(u64(1) << bank)
      rest.end = cell
    }
  }

  span.start
}

fn price_of_rows(books: Books, memory: [u8], owner: Owner?, bank: Int, from: Int, to: Int) -> Int {
  if owner is some(known) { books.count_outside(memory, known, bank, from, to) } else { to - from }
}
