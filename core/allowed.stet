// Finds a place for a tenant whose limit may rule out the one that search.stet chose. A place is
// *allowed* if it's safe and affordable. This search has the last word, so it misses none.
//
// A place is cheaper than its shape makes it only if it shares rows with its owner's footprint, or
// is so near an end of the device that it needs fewer guards. So the search tries those first, and
// goes through the rest of the device only if some shape is affordable at its full price.
//
// The trees' notes let it skip whatever has no room, such as the inside of a large territory. They
// don't change its answer, since each part of it finds the lowest allowed place that there is.

part proofs/allowed

import ./bands { BandRange }
import ./books as bookkeeping { Books, Ledger }
import ./cells { Span }
import ./device as mapping
import ./notes { is_searchable }
import ./openings
import ./owners { Owner, nobody }
import ./places { is_growth, safe, safe_banks }
import ./prices { Quote, Request, affordable_banks, is_affordable, price, skip_to_affordable }
import ./runs { run_start, scan_band }
import ./search
import ./stripes { Banks }
import ./usage { Rule, Usage }

// Some cells would take an owner's footprint no further than its limit, or would add nothing to it.
pub spec fn is_within_limit(ledger: Ledger, owner: Owner, start: Int, end: Int) -> Bool {
  limit = ledger.accounts.limit(owner) else return true
  added = price(ledger.usage, owner, start, end)
  added <= 0
    or ledger.accounts.total(owner, :footprint) + added <= limit / ledger.usage.device.row_bytes
}

pub spec fn is_allowed(ledger: Ledger, owner: Owner, start: Int, end: Int) -> Bool {
  ledger.usage.is_place(safe(owner), start, end) and is_within_limit(ledger, owner, start, end)
}

pub spec fn has_no_own_place(usage: Usage, owner: Owner, size: Int) -> Bool {
  every start in 0..usage.device.cell_count() {
    not usage.is_place(:own(owner), start, start + size)
  }
}

// Returns the first cell of an allowed place for `size` cells, which is `preferred` if that's one.
// That has to be in the owner's rows if any place is.
pub fn choose_place(
  books: Books,
  edit memory: [u8],
  owner: Owner,
  preferred: Int,
  size: Int,
) -> Int? {
  spec ledger = books.ledger(old memory)

  require memory.size >= books.end
  proved require is_searchable(books, memory) and nobody < owner < books.accounts.count
  proved require ledger.usage.is_place(safe(owner), preferred, preferred + size)
  proved require ledger.usage.is_place(:own(owner), preferred, preferred + size)
    or has_no_own_place(ledger.usage, owner, size)
  claim books.differ_in_notes(old memory, memory) and is_searchable(books, memory)
  claim if result is some(start) { is_allowed(ledger, owner, start, start + size) }
  claim result == preferred or not is_allowed(ledger, owner, preferred, preferred + size)
  claim result is not none
    or every start in 0..books.cells.count { not is_allowed(ledger, owner, start, start + size) }

  place = Span { start: preferred, end: preferred + size }
  if limit_allows(books, memory, owner, place) { return preferred }
  proof if ledger.usage.is_place(:own(owner), place.start, place.end) {
    prices.own_rows_are_free(ledger.usage, owner, place.start, place.end)
  }

  rows = prices.spare_rows(books, memory, owner) else panic("only a limit rules out a place")
  find_allowed(books, edit memory, Request { owner, size, rows })
}

// Whether an owner's limit lets it have some cells as well.
pub fn limit_allows(books: Books, memory: [u8], owner: Owner, span: Span) -> Bool {
  proved require books.end <= memory.size and owner < books.accounts.count
  proved require span.is_in(books.device)
  claim result == is_within_limit(books.ledger(memory), owner, span.start, span.end)

  rows = prices.spare_rows(books, memory, owner) else return true
  is_affordable(books, memory, Request { owner, size: span.size(), rows }, span.start)
}

// Tries the places near the owner's rows, then those at the ends of the device, and then the rest.
fn find_allowed(books: Books, edit memory: [u8], request: Request) -> Int? {
  spec usage = books.ledger(old memory).usage

  proved require may_search(books, memory, request)
  claim books.differ_in_notes(old memory, memory) and is_searchable(books, memory)
  claim if result is some(start) { is_met(usage, request, start) }
  claim result is not none or is_unmet(usage, request, 0, books.cells.count)

  var quote = Quote { request }
  if find_in_scope(books, edit memory, edit quote, :near_holdings) is some(start) { return start }

  (count, distance) = (books.bands.count, books.bands.distance)
  if find_in_bands(books, memory, request, 0, distance) is some(start) { return start }
  if find_in_bands(books, memory, request, count - distance, count) is some(start) { return start }
  if not quote.is_too_dear(books, memory, saved: 0) {
    return find_in_scope(books, edit memory, edit quote, :anywhere)
  }

  proof far_places_are_too_dear(usage, request)
  none
}

// A place is near a holding if its guards could reach the holding's.
type Scope = near_holdings | anywhere

// Returns the lowest allowed place in a scope. It only reads the stretches that have room, and
// might be cheap enough.
fn find_in_scope(books: Books, edit memory: [u8], edit quote: Quote, scope: Scope) -> Int? {
  spec usage = books.ledger(old memory).usage

  proved require may_search(books, memory, quote.request) and quote.is_right(usage)
  claim quote.is_right(usage) and quote.request == old quote.request
  claim books.differ_in_notes(old memory, memory) and is_searchable(books, memory)
  claim if result is some(start) { is_met(usage, quote.request, start) }
  claim result is not none or is_tried(usage, quote.request, scope, books.cells.count)

  request = quote.request

  // A safe place grows a territory or is all open. These are where the next of each kind could be.
  var from = 0, growth = 0, open = 0
  while next_stretch(books, memory, request, scope, from) is some(starts) {
    invariant books.differ_in_notes(old memory, memory) and is_searchable(books, memory)
    invariant quote.is_right(usage) and quote.request == request
    invariant books.is_valid(memory) and from >= 0 and is_tried(usage, request, scope, from)
    invariant every start in from..growth {
      not is_growth(usage, request.owner, start, start + request.size)
    }

    invariant every start in from..open { not usage.is_place(:open, start, start + request.size) }

    if growth <= starts.start {
      growth = search.skip_to_growth(books, edit memory, request.owner, request.size, starts.start)
    }

    if open <= starts.start {
      open = openings.skip_to_open(books, edit memory, request.size, starts.start)
    }

    roomy = Span { ..starts, start: min(growth, open) }
    prove is_unmet(usage, request, starts.start, roomy.start)
    from = max(roomy.start, roomy.end)
    if roomy.size() <= 0 or is_stretch_too_dear(books, memory, edit quote, roomy) { continue }
    if find_among(books, memory, request, roomy) is some(start) { return start }
  }

  none
}

// Whether the cheapest shape would be too dear at some starts, even if it shared all the rows that
// it could. That settles a lone row's surroundings without pricing each place there.
fn is_stretch_too_dear(books: Books, memory: [u8], edit quote: Quote, starts: Span) -> Bool {
  spec usage = books.ledger(memory).usage

  proved require may_ask(books, memory, quote.request) and quote.is_right(usage)
  proved require may_start(books, quote.request, starts) and starts.start < starts.end
  claim quote.is_right(usage) and quote.request == old quote.request
  claim not result or is_unmet(usage, quote.request, starts.start, starts.end)

  cells = Span { ..starts, end: starts.end + quote.request.size - 1 }
  saved = prices.most_saved(books, memory, quote.request.owner, cells)
  quote.is_too_dear(books, memory, saved)
}

// Returns the next few starts in a scope, from a cell on. A stretch is several bands wide, since
// looking for room costs as much as reading the bands that a place and its guards would cover.
fn next_stretch(books: Books, memory: [u8], request: Request, scope: Scope, from: Int) -> Span? {
  spec usage = books.ledger(memory).usage

  proved require may_ask(books, memory, request) and from >= 0
  claim if result is some(starts) {
    from <= starts.start <= books.cells.count and may_start(books, request, starts)
  }

  claim every start in from..(result?.start else books.cells.count) {
    not is_in_scope(usage, request, scope, start)
  }

  if from > books.cells.count - request.size { return none }
  reach = 2 * books.bands.distance
  width = 2 * reach + books.cells.band_of(request.size - 1)
  band = books.cells.band_of(from)
  bands = match scope {
    :anywhere => BandRange { first: band, last: band + width }
    :near_holdings => try next_holdings(books, memory, request.owner, max(band - reach, 0), width)
  }

  // The prover is slow to see that the stretch starts in the device.
  proof mapping.bands_have_their_sizes(books.device, bands.first - reach, books.device.rows)
  prove books.device.band_start(bands.first - reach) <= books.cells.count
  starts = starts_touching(books, bands.first - reach, bands.last + reach + 1, request.size)
  Span { ..starts, start: max(starts.start, from) }
}

// Returns the bands from an owner's next holding to its last one within `width` bands of that.
fn next_holdings(books: Books, memory: [u8], owner: Owner, from: Int, width: Int) -> BandRange? {
  spec ledger = books.ledger(memory)

  proved require books.is_valid(memory) and nobody < owner < books.accounts.count
  proved require 0 <= from <= books.bands.count
  claim if result is some(bands) { from <= bands.first <= bands.last < books.bands.count }
  claim has_no_rows(ledger.usage, owner, from, result?.first else books.bands.count)

  prove ledger.holdings.is_valid()
  lowest = books.holdings.next_band(memory, owner, from)
  proof skipped_bands_are_empty(ledger, owner, from, lowest else books.bands.count)
  first = try lowest
  var last = first
  while books.holdings.next_band(memory, owner, last + 1) is some(band) and band <= first + width {
    invariant first <= last < books.bands.count

    last = band
  }

  BandRange { first, last }
}

fn find_in_bands(books: Books, memory: [u8], request: Request, first: Int, end: Int) -> Int? {
  spec usage = books.ledger(memory).usage

  proved require may_ask(books, memory, request)
  claim if result is some(start) { is_met(usage, request, start) }
  claim result is not none or is_unmet_in(usage, request, first, end)

  find_among(books, memory, request, starts_touching(books, first, end, request.size))
}

// Where `size` cells can start, so as to be in the device and touch a band from first up to end.
fn starts_touching(books: Books, first: Int, end: Int, size: Int) -> Span {
  Span {
    start: max(books.cells.of_band(first).start - size + 1, 0),
    end: min(books.cells.of_band(end).start, books.cells.count - size + 1),
  }
}

// Returns the lowest of some starts that has an allowed place. Most bands are passed over by a scan
// for room in the rows that are allowed by themselves.
fn find_among(books: Books, memory: [u8], request: Request, starts: Span) -> Int? {
  spec usage = books.ledger(memory).usage

  proved require may_ask(books, memory, request) and may_start(books, request, starts)
  claim if result is some(start) { is_met(usage, request, start) }
  claim result is not none or is_unmet(usage, request, starts.start, starts.end)

  var start = starts.start
  while start < starts.end {
    invariant start >= starts.start and is_unmet(usage, request, starts.start, start)

    band = books.cells.band_of(start)
    match scan_band(
      books,
      memory,
      band,
      request.size,
      at => allowed_banks(books, memory, request, at),
      proof_only(rule_of(request)),
    ) {
      :too_short(found) => {
        proof short_runs_meet_nothing(usage, request, found.start, found.end, found.longest)
        start = found.end
      }
      :fits_at(lowest) => {
        proof usable_place_is_safe(usage, request, lowest)
        if starts.start <= lowest < starts.end and is_affordable(books, memory, request, lowest) {
          return lowest
        }

        end = min(books.cells.of_band(band).end, starts.end)
        while start < end {
          invariant start >= starts.start and is_unmet(usage, request, starts.start, start)

          next = skip_ruled_out(books, memory, request, Span { start, end })
          if next == start { return start }
          start = next
        }
      }
    }
  }

  none
}

// Returns the banks whose row in a band is safe, and affordable by itself.
fn allowed_banks(books: Books, memory: [u8], request: Request, band: Int) -> Banks {
  claim if may_ask(books, memory, request) and 0 <= band < books.device.rows {
    books.ledger(memory).usage.allows_just(rule_of(request), result, band)
  }

  clear = safe_banks(books, memory, request.owner, band)
  affordable_banks(books, memory, request, band, clear)
}

// Returns the next start that might have an allowed place, even past the end of `starts`. It skips
// some that are unsafe, and then those that are too dear. If it skips none, the first is allowed.
fn skip_ruled_out(books: Books, memory: [u8], request: Request, starts: Span) -> Int {
  spec usage = books.ledger(memory).usage

  proved require may_ask(books, memory, request) and may_start(books, request, starts)
  proved require starts.start < starts.end
  claim result >= starts.start and is_unmet(usage, request, starts.start, result)
  claim result > starts.start or is_met(usage, request, result)

  safe_from = run_start(
    books,
    memory,
    starts.start + request.size,
    request.size,
    at => safe_banks(books, memory, request.owner, at),
    proof_only(safe(request.owner)),
  )
  prove is_unmet(usage, request, starts.start, safe_from)
  skip_to_affordable(books, memory, request, Span { ..starts, start: safe_from })
}
