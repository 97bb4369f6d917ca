import random { Rng }
import ./device { Device }
import ./helpers { empty_books, typical_masks }

// Owner 1 has a few cells, anywhere.
fn scattered_books(edit rng: Rng) -> (Books, List<u8>) {
  device = Device.striped(1 << rng.below(4), 16, 4096, 64 << rng.below(7))
  (books, empty) = empty_books(device, distance: rng.below(4), owners: 2)
  var memory = copy empty
  for _ in 0..rng.below(8) {
    start = rng.below(books.cells.count)
    if books.cells.is_blocked(memory, start) { continue }
    books.add_block(edit memory, 1, Span { start, end: start + 1 })
  }

  (books, memory)
}

test "a place is affordable just when a block there would add no more than the rows requested" {
  var rng = random.new(each(0..60))
  (books, before) = scattered_books(edit rng)
  for _ in 0..20 {
    size = 1 + rng.below(books.cells.count >> rng.between(2, 8))
    start = rng.between(0, books.cells.count - size)
    place = Span { start, end: start + size }
    if List.filled_by(size, i => start + i).any(cell => books.cells.is_blocked(before, cell)) {
      continue
    }

    var after = copy before
    books.add_block(edit after, 1, place)
    rows = books.accounts.total(after, 1, :footprint) - books.accounts.total(before, 1, :footprint)
    request = Request { owner: 1, size, rows }
    expect is_affordable(books, before, request, start)
    expect rows == 0
      or not is_affordable(books, before, Request { ..request, rows: rows - 1 }, start)
  }
}

test "skip_to_affordable agrees with trying every start" {
  var rng = random.new(each(0..120))
  (books, memory) = scattered_books(edit rng)
  size = 1 + rng.below(books.cells.count >> rng.between(2, 8))
  request = Request { owner: 1, size, rows: rng.below(1 << rng.below(7)) }
  starts = Span { start: rng.below(books.cells.count - size), end: books.cells.count - size + 1 }
  expected = List
    .filled_by(starts.size(), i => starts.start + i)
    .first_where(start => is_affordable(books, memory, request, start))
  found = skip_to_affordable(books, memory, request, starts)
  expect if expected is some(start) { found == start } else { found >= starts.end }
}

test "the shapes that are tried have the lowest full price of any place" {
  var rng = random.new(each(0..150))
  bank_bits = rng.between(1, 4)
  row_bytes = 4096 >> bank_bits
  masks = typical_masks(edit rng, bank_bits, row_bytes)
  device = Device.new(rng.between(1, 20), row_bytes, masks)
  (books, memory) = empty_books(device, distance: rng.below(4), owners: 1)
  size = min(1 + rng.below(256 >> rng.below(6)), books.cells.count)

  var lowest = Int.max_value()
  for start in 0..=books.cells.count - size {
    rows = Set.of(List.filled_by(size, i => device.locate((start + i) * cell_bytes)))
    banks = Set.of(rows.map(row => row.bank))
    lowest = min(lowest, rows.size + 2 * books.bands.distance * banks.size)
  }

  expect is_any_shape_affordable(books, memory, lowest, size)
  expect not is_any_shape_affordable(books, memory, lowest - 1, size)
}
