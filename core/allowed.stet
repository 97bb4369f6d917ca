// Finds a place for a tenant whose limit may rule out the one that search.stet chose. A place is
// *allowed* if it's safe and affordable. This search has the last word, so it misses none.
//
// A place is cheaper than its shape makes it only if it shares rows with its owner's footprint, or
// is so near an end of the device that it needs fewer guards. So the search tries those first, and
// goes through the rest of the device only if some shape is affordable at its full price.

import ./books { Books }
import ./cells { Span }
import ./owners { Owner }
import ./prices { Budget, affordable_banks, first_affordable, is_affordable }
import ./runs { run_start, scan_band }
import ./search { safe, safe_banks }

// A search for `size` cells, which may add some rows to their owner's footprint.
data Request { owner: Owner, size: Int, rows: Int }

fn Request.budget(self) -> Budget { Budget { owner: @owner, rows: @rows } }

// Returns the first cell of an allowed place for `size` cells, which is `preferred` if that's one.
pub fn choose_place(books: Books, memory: [u8], owner: Owner, preferred: Int, size: Int) -> Int? {
  rows = prices.spare_rows(books, memory, owner) else return preferred
  request = Request { owner, size, rows }
  place = Span { start: preferred, end: preferred + size }
  if is_affordable(books, memory, request.budget(), place) { return preferred }
  if find_by_holdings(books, memory, request) is some(start) { return start }

  (count, distance) = (books.bands.count, books.bands.distance)
  if find_in_bands(books, memory, request, 0, distance) is some(start) { return start }
  if find_in_bands(books, memory, request, count - distance, count) is some(start) { return start }
  if not prices.is_any_shape_affordable(books, memory, rows, size) { return none }
  find_in_bands(books, memory, request, 0, count)
}

// Tries each place whose guards could reach the owner's.
fn find_by_holdings(books: Books, memory: [u8], request: Request) -> Int? {
  reach = 2 * books.bands.distance
  var from = 0, tried = 0
  while books.holdings.next_band(memory, request.owner, from) is some(band) {
    starts = starts_touching(books, band - reach, band + reach + 1, request.size)
    untried = Span { start: max(starts.start, tried), end: starts.end }
    if find_among(books, memory, request, untried) is some(start) { return start }
    (from, tried) = (band + 1, starts.end)
  }

  none
}

fn find_in_bands(books: Books, memory: [u8], request: Request, first: Int, end: Int) -> Int? {
  find_among(books, memory, request, starts_touching(books, first, end, request.size))
}

// Where `size` cells can start, so as to be in the device and touch a band from first up to end.
fn starts_touching(books: Books, first: Int, end: Int, size: Int) -> Span {
  Span {
    start: max(books.cells.of_band(first).start - size + 1, 0),
    end: min(books.cells.of_band(end).start, books.cells.count - size + 1),
  }
}

// Finds an allowed place, if any of some starts has one. Most bands are passed over by a scan for
// room in the rows that are safe, and that the owner could afford one at a time.
fn find_among(books: Books, memory: [u8], request: Request, starts: Span) -> Int? {
  (budget, size) = (request.budget(), request.size)
  var start = starts.start
  while start < starts.end {
    band = books.cells.band_of(start)
    match scan_band(
      books,
      memory,
      band,
      size,
      at => affordable_banks(
        books,
        memory,
        budget,
        at,
        safe_banks(books, memory, request.owner, at),
      ),
      proof_only(safe(request.owner)),
    ) {
      :too_short(found) => start = found.end
      :fits_at(lowest) => {
        if is_affordable(books, memory, budget, Span { start: lowest, end: lowest + size }) {
          return lowest
        }

        end = min(books.cells.of_band(band).end, starts.end)
        start = first_allowed(books, memory, request, Span { start, end })
        if start < end { return start }
      }
    }
  }

  none
}

// Returns the lowest of some starts that has an allowed place. If there's none, it returns a higher
// start, with none below that either. The two tests take turns, and each skips what it rules out.
fn first_allowed(books: Books, memory: [u8], request: Request, starts: Span) -> Int {
  size = request.size
  var start = starts.start
  while start < starts.end {
    usable = run_start(
      books,
      memory,
      start + size,
      size,
      at => safe_banks(books, memory, request.owner, at),
      proof_only(safe(request.owner)),
    )
    next = first_affordable(books, memory, request.budget(), Span { ..starts, start: usable }, size)
    if next == start { break }
    start = next
  }

  start
}
