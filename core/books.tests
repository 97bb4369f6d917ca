import ./helpers { cell_in, empty_books, four_banks }

test "a block keeps others away only in its own bank" {
  (books, empty) = empty_books(four_banks(16), distance: 2, owners: 4)
  var memory = copy empty
  books.add_block(edit memory, 1, cell_in(3, 8))
  expect books.owner_of(memory, 3, 8) == 1 and books.bands.guard_rows(memory) == 4
  expect [5, 6, 8, 10, 11].map(row => books.is_clear(memory, 2, cell_in(3, row)))
    == [true, false, false, false, true]

  books.add_block(edit memory, 2, cell_in(2, 8))
  expect [1, 2, 3].map(owner => books.holdings.banks_in(memory, u32(owner), 8)) == [8, 4, 0]
}

test "a row is released with its last block" {
  (books, empty) = empty_books(four_banks(16), distance: 2, owners: 4)
  var memory = copy empty
  wide = Span { start: 250, end: 328 }
  narrow = Span { start: 328, end: 329 }
  books.add_block(edit memory, 1, wide)
  books.add_block(edit memory, 1, narrow)
  expect books.accounts.total(memory, 1, :rows) == 6
  expect not books.remove_block(edit memory, 1, narrow)

  books.add_block(edit memory, 1, narrow)
  expect books.remove_block(edit memory, 1, wide)
  expect books.accounts.total(memory, 1, :rows) == 1 and books.bands.guard_rows(memory) == 4
  expect books.remove_block(edit memory, 1, narrow)
  expect books.bands.guard_rows(memory) == 0 and books.is_clear(memory, 2, wide)
}
