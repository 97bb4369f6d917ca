// Notes may save a search time, but never change its answer. A search that misses one place often
// finds another, so the rules can't be relied on to show that. Here each search is compared with
// the same one on a copy in which every note has been forgotten.

import random
import ./blocks
import ./cells { Span }
import ./helpers { cell_in, empty_books, four_banks, whole_row }

fn without_notes(books: Books, take memory: List<u8>) -> List<u8> {
  var fresh = memory
  for band in 0..books.bands.count {
    books.openings.forget_notes(edit fresh, band)
    books.holdings.forget_notes(edit fresh, band)
  }

  fresh
}

// Each reach is only tried when those before it have found nothing.
fn nearest_place(books: Books, edit memory: [u8], owner: Owner, size: Int) -> (Reach, Int)? {
  for reach in Reach.all {
    if find_near(books, edit memory, owner, size, reach) is some(start) { return (reach, start) }
  }

  none
}

fn expect_same_searches(books: Books, edit memory: List<u8>, owner: Owner, size: Int, rows: Int) {
  var fresh = without_notes(books, memory)
  expect nearest_place(books, edit memory, owner, size)
    == nearest_place(books, edit fresh, owner, size)
  expect openings.start_territory(books, edit memory, rows, size)
    == openings.start_territory(books, edit fresh, rows, size)
  expect openings.start_column(books, edit memory, rows, 1)
    == openings.start_column(books, edit fresh, rows, 1)
  expect find_place(books, edit memory, owner, size) == find_place(books, edit fresh, owner, size)
}

// A note that's only a little too low hides just the largest place, so this looks for that one.
fn expect_largest_is_found(books: Books, edit memory: List<u8>, owner: Owner, reach: Reach) {
  var fresh = without_notes(books, memory), largest = 0
  for bit in reverse 0..books.cells.count.bit_width() {
    size = largest + (1 << bit)
    if find_near(books, edit fresh, owner, size, reach) is not none { largest = size }
  }

  if largest == 0 { return }
  expect nearest_place(books, edit memory, owner, largest)
    == nearest_place(books, edit fresh, owner, largest)
}

// A tenant at one end of the device has a run that ends at a leaver's guard, and may start behind a
// bystander's. The gaps are the shortest ones, and those around the longest that's remembered.
test "a release is noticed by a holding at any distance from it" {
  distance = each(0..4)
  is_upward = each(true, false)
  leaver_bank = each(0..4)
  (books, empty) = empty_books(four_banks(48), distance, owners: 4)
  rows = List.filled_by(48, row => if is_upward { row } else { 47 - row })
  for gap in 1..44 {
    if 2 * distance + 3 < gap < 31 { continue }
    for aside in 0..=distance {
      for bystander_bank in 1..4 {
        var memory = copy empty
        books.add_block(edit memory, 1, whole_row(0, rows[0]))
        books.add_block(edit memory, 2, whole_row(bystander_bank, rows[aside]))
        leaver = whole_row(leaver_bank, rows[gap])
        if not books.is_clear(memory, 3, leaver) { continue }
        books.add_block(edit memory, 3, leaver)
        expect find_place(books, edit memory, 1, 1 << 20) is none

        blocks.remove(books, edit memory, 3, leaver)
        expect_largest_is_found(books, edit memory, 1, :nearby)
      }
    }
  }
}

// The tenant's first row is at the end of the device, and its bank is blocked just past the guard.
test "a holding that gains a row is searched again, in that row and along its bank" {
  (books, empty) = empty_books(four_banks(48), distance: 1, owners: 4)
  var memory = copy empty
  books.add_block(edit memory, 1, whole_row(0, 0))
  books.add_block(edit memory, 2, whole_row(0, 2))
  for reach in [Reach.own_rows, Reach.same_banks] {
    expect find_near(books, edit memory, 1, 1, reach) is none
  }

  gained = cell_in(2, 0)
  books.add_block(edit memory, 1, gained)
  expect find_place(books, edit memory, 1, 15) == gained.start + 1
  expect find_near(books, edit memory, 1, 16, :same_banks) == whole_row(2, 1).start
}

// A row that its owner could take was safe already, so the two widest searches can't really find
// more. Their notes are set too low here, to show that they're forgotten all the same.
test "every kind of search tries a holding again when its rows change" {
  (books, empty) = empty_books(four_banks(48), distance: 1, owners: 4)
  var memory = copy empty
  books.add_block(edit memory, 1, whole_row(0, 0))
  reach = each(Reach.all)
  books.holdings.trees.set_note(edit memory, 0, Int(reach), 0)
  expect find_near(books, edit memory, 1, 1, reach) is none

  books.add_block(edit memory, 1, Span { start: 16, end: 17 })
  expect find_near(books, edit memory, 1, 1, reach) is not none
}

test "remembered notes never change which place is found" {
  var rng = random.new(each(0..48))
  bands = each(24, 160)
  device = Device.striped(4, bands, 1024, 64 << rng.below(5))
  (books, empty) = empty_books(device, distance: rng.below(4), owners: 4)
  var memory = copy empty, held = List<(Owner, Span)>()
  for _ in 0..200 {
    if not held.is_empty() and rng.chance(0.45) {
      (owner, block) = held.swap_remove(rng.below(held.size))
      blocks.remove(books, edit memory, owner, block)
    } else {
      owner = u32(rng.between(1, 3))
      size = 1 + rng.below(max((bands * 20) >> rng.below(9), 1))
      start = find_place(books, edit memory, owner, size) else continue
      block = Span { start, end: start + size }
      books.add_block(edit memory, owner, block)
      held.push((owner, block))
    }

    expect_largest_is_found(books, edit memory, u32(rng.between(1, 3)), Reach.all[rng.below(4)])

    // The last size fits nowhere, which brings every note down as far as it goes.
    for size in [rng.between(1, 64), rng.between(1, 400), rng.between(1, bands * 64), 1 << 20] {
      for owner in 1..4 {
        expect_same_searches(books, edit memory, u32(owner), size, rng.below(12))
      }
    }
  }
}

// A note that's too high hides nothing, so no claim is about it. But it makes searches slow.
test "what's carried from one holding to the next changes no place and no note" {
  var rng = random.new(each(0..40))
  device = Device.striped(4, 160, 1024, 64 << rng.below(5))
  (books, empty) = empty_books(device, distance: rng.below(12), owners: 4)
  var memory = copy empty
  for _ in 0..1 << rng.between(2, 7) {
    (owner, start) = (u32(rng.between(1, 2)), rng.below(books.cells.count))
    block = Span { start, end: start + 1 }
    if books.is_clear(memory, owner, block) and not books.cells.is_blocked(memory, start) {
      books.add_block(edit memory, owner, block)
    }
  }

  size = each(100, 600, 1 << 20)
  var earlier: Shortfall? = none
  for band in 0..160 {
    holding = books.holdings.find(memory, 1, band) else continue
    probe = Probe { owner: 1, holding, reach: :nearby, size }
    alone = scan_around(books, memory, probe, none)
    match scan_around(books, memory, probe, earlier) {
      :fits_at(start) => expect alone == :fits_at(start)
      :too_short(found) => {
        expect alone is :too_short(expected) and found.longest == expected.longest
        earlier = found
      }
    }
  }
}
