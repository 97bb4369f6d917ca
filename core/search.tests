// A limit that's wrongly left low makes searches miss a place, but a later search often finds
// another, so the rules can't be relied on to show it. Here each search is compared with the same
// one on a copy in which every limit has been forgotten.

import random
import ./layout { Layout }

fn without_limits(books: Books, memory: [u8]) -> List<u8> {
  var fresh = copy memory
  for band in 0..books.bands.count {
    books.openings.forget_limits(edit fresh, band)
    books.holdings.forget_limits(edit fresh, band)
  }

  fresh
}

fn nearest_reach(books: Books, edit memory: [u8], owner: Owner, size: Int) -> Reach? {
  for reach in [Reach.own_rows, Reach.same_band, Reach.nearby] {
    if find_near(books, edit memory, owner, size, reach) is not none { return reach }
  }

  none
}

fn expect_same_searches(books: Books, edit memory: [u8], owner: Owner, size: Int, rows: Int) {
  var fresh = without_limits(books, memory)
  expect nearest_reach(books, edit memory, owner, size)
    == nearest_reach(books, edit fresh, owner, size)
  expect openings.start_territory(books, edit memory, rows, size)
    == openings.start_territory(books, edit fresh, rows, size)

  // A new column is found at the rows that opened, and so needn't be the lowest.
  expect (openings.start_column(books, edit memory, rows, 1) is none)
    == (openings.start_column(books, edit fresh, rows, 1) is none)
}

test "remembered limits never hide a place" {
  var rng = random.new(each(0..48)), layout = Layout.new()
  bands = each(24, 160)
  device = Device.striped(4, bands, 1024, 64 << rng.below(5))
  books = Books.new(edit layout, device, rng.below(4), 4)
  var memory = List.filled(layout.size, u8(0)), blocks = List<(Owner, Span)>()
  openings.prepare(books, edit memory)
  for _ in 0..200 {
    if not blocks.is_empty() and rng.chance(0.45) {
      (owner, block) = blocks.swap_remove(rng.below(blocks.size))
      if books.remove_block(edit memory, owner, block) {
        note_released_rows(books, edit memory, block)
      } else {
        note_freed_cells(books, edit memory, owner, block)
      }
    } else {
      owner = u32(rng.between(1, 3))
      size = 1 + rng.below(max((bands * 20) >> rng.below(9), 1))
      start = find_place(books, edit memory, owner, size) else continue
      block = Span { start, end: start + size }
      books.add_block(edit memory, owner, block)
      blocks.push((owner, block))
    }

    // The last size fits nowhere, which brings every limit down as far as it goes.
    for size in [rng.between(1, 64), rng.between(1, 400), rng.between(1, bands * 64), 1 << 20] {
      for owner in 1..4 {
        expect_same_searches(books, edit memory, u32(owner), size, rng.below(12))
      }
    }
  }
}
