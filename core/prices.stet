// What places cost. The *price* of some cells is the number of rows that a block there would add to
// a footprint. It doesn't depend on whether the cells are free or safe.

import ./books { Books }
import ./cells { Span }
import ./device { cell_bytes }
import ./owners { Owner }

// How many more rows an owner's footprint may gain.
pub data Budget { owner: Owner, rows: Int }

// Returns none for an owner with no limit. One who is over its limit can afford what adds nothing.
pub fn budget_of(books: Books, memory: [u8], owner: Owner) -> Budget? {
  most = (try books.accounts.limit(memory, owner)) / books.device.row_bytes
  Budget { owner, rows: max(most - books.accounts.total(memory, owner, :footprint), 0) }
}

pub fn is_affordable(books: Books, memory: [u8], budget: Budget, span: Span) -> Bool {
  affordable_start(books, memory, budget, span) == span.start
}

// Returns the lowest of some starts at which `size` cells are affordable. If there's none, it
// returns a higher start, with none below that either.
pub fn first_affordable(
  books: Books,
  memory: [u8],
  budget: Budget,
  starts: Span,
  size: Int,
) -> Int {
  var start = starts.start
  while start < starts.end {
    // Each place that starts in between has all of the cells that were too dear.
    next = affordable_start(books, memory, budget, Span { start, end: start + size })
    if next == start { break }
    start = next
  }

  start
}

// Returns where the longest affordable part at the end of a span starts.
fn affordable_start(books: Books, memory: [u8], budget: Budget, span: Span) -> Int {
  distance = books.bands.distance
  var left = budget.rows

  // For each bank, the lowest row that has been paid for.
  var paid = [books.device.rows + distance; 64]
  for band in reverse books.cells.band_of(span.start)..books.cells.band_of(span.end - 1) + 1 {
    whole = books.cells.of_band(band)
    var rest = Span { start: max(span.start, whole.start), end: min(span.end, whole.end) }
    var unseen = books.cells.stripes.all_banks
    while books.cells.last_in(rest, unseen) is some(cell) {
      bank = books.device.locate(cell * cell_bytes).bank
      to = min(band + distance + 1, paid[bank])
      left -= books.count_outside(memory, budget.owner, bank, band - distance, to)
      if left < 0 { return cell + 1 }
      paid[bank] = band - distance
      unseen &= ~(u64(1) << bank)
      rest.end = cell
    }
  }

  span.start
}
