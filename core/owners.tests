fn empty_bank(rows: Int) -> List<u8> { List.filled(rows * entry_bytes, u8(0)) }

fn clear_rows(bank: [u8], owner: Owner, distance: Size) -> List<Int> {
  List
    .filled_by(bank.size / entry_bytes, row => row)
    .filter(row => is_clear(bank, row, owner, distance))
}

test "a row keeps other owners away on both sides, until it's released" {
  var bank = empty_bank(8)
  hold(edit bank, 3, 7, 2)
  expect clear_rows(bank, 9, 2) == [0, 6, 7]
  expect clear_rows(bank, 7, 2).size == 8
  release(edit bank, 3)
  expect clear_rows(bank, 9, 2).size == 8
}

test "owners don't share a row, even at a distance of 0" {
  var bank = empty_bank(3)
  hold(edit bank, 1, 7, 0)
  expect clear_rows(bank, 9, 0) == [0, 2]
}
