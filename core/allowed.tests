// Blocks are put anywhere here, which makes layouts that the allocator's own choices seldom do.

import random { Rng }
import ./device { Device }
import ./helpers { empty_books, typical_masks }

const owner: Owner = 1

fn any_books(edit rng: Rng) -> (Books, List<u8>) {
  bank_bits = rng.below(4)
  row_bytes = 4096 >> bank_bits
  masks = typical_masks(edit rng, bank_bits, row_bytes)
  device = Device.new(rng.between(4, 36), row_bytes, masks)
  (books, empty) = empty_books(device, distance: rng.below(4), owners: 3)
  var memory = copy empty
  for _ in 0..rng.below(12) {
    size = 1 + rng.below(128 >> rng.below(6))
    last = books.cells.count - size
    start = [0, last, rng.between(0, last), rng.between(0, last)][rng.below(4)]
    (taker, block) = (u32(rng.between(1, 2)), Span { start, end: start + size })
    if is_safe_place(books, memory, taker, block) { books.add_block(edit memory, taker, block) }
  }

  (books, memory)
}

fn is_safe_place(books: Books, memory: [u8], taker: Owner, place: Span) -> Bool {
  for cell in place.start..place.end {
    if books.cells.is_blocked(memory, cell) { return false }
  }

  books.is_clear(memory, taker, place)
}

fn safe_places(books: Books, memory: [u8], size: Int) -> List<Span> {
  List
    .filled_by(books.cells.count - size + 1, start => Span { start, end: start + size })
    .filter(place => is_safe_place(books, memory, owner, place))
}

test "a place is found as soon as the limit allows any" {
  var rng = random.new(each(0..1500))
  (books, filled) = any_books(edit rng)
  var memory = copy filled
  size = 1 + rng.below(200 >> rng.below(7))
  candidates = safe_places(books, memory, size)
  if candidates.is_empty() { return }

  in_own_rows =
    candidates.first_where(place => places.is_place(books, memory, owner, place, :own_rows))
  preferred = in_own_rows?.start else candidates[rng.below(candidates.size)].start
  footprint = books.accounts.total(memory, owner, :footprint)
  var rows = 0
  loop {
    books.accounts.set_limit(edit memory, owner, (footprint + rows) * books.device.row_bytes)
    request = Request { owner, size, rows }
    start = choose_place(books, edit memory, owner, preferred, size) else {
      expect not candidates.any(place => is_affordable(books, memory, request, place.start))
      rows += 1
      continue
    }

    place = Span { start, end: start + size }
    expect candidates.has(place) and is_affordable(books, memory, request, start)
    return
  }
}

test "each scope gives its lowest allowed place, whatever earlier searches have noted" {
  var rng = random.new(each(0..300))
  (books, filled) = any_books(edit rng)
  var memory = copy filled
  for _ in 0..6 {
    request = Request { owner, size: 1 + rng.below(200 >> rng.below(5)), rows: rng.below(40) }
    if search.has_own_place(books, edit memory, owner, request.size) { continue }
    candidates = safe_places(books, memory, request.size)
      .filter(place => is_affordable(books, memory, request, place.start))
    var quote = Quote { request }
    expect find_in_scope(books, edit memory, edit quote, :near_holdings)
      == candidates.first_where(place => is_near_a_holding(books, memory, place))?.start
    expect find_in_scope(books, edit memory, edit quote, :anywhere) == candidates.first()?.start
  }
}

fn is_near_a_holding(books: Books, memory: [u8], place: Span) -> Bool {
  reach = 2 * books.bands.distance
  (first, last) = (books.cells.band_of(place.start), books.cells.band_of(place.end - 1))
  for band in max(first - reach, 0)..min(last + reach + 1, books.bands.count) {
    if books.holdings.banks_in(memory, owner, band) != 0 { return true }
  }

  false
}
