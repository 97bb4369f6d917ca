fn empty_bank(rows: Int) -> List<u8> { List.filled(rows * entry_bytes, u8(0)) }

fn clear_rows(bank: [u8], owner: Owner, distance: Size) -> List<Int> {
  List
    .filled_by(bank.size / entry_bytes, row => row)
    .filter(row => is_clear(bank, row, owner, distance))
}

test "a row keeps other owners away on both sides, until it's released" {
  var bank = empty_bank(8)
  hold(edit bank, 3, 7, 2)
  expect clear_rows(bank, 9, 2) == [0, 6, 7]
  expect clear_rows(bank, 7, 2).size == 8
  release(edit bank, 3)
  expect clear_rows(bank, 9, 2).size == 8
}

test "owners don't share a row, even at a distance of 0" {
  var bank = empty_bank(3)
  hold(edit bank, 1, 7, 0)
  expect clear_rows(bank, 9, 0) == [0, 2]
}

test "rows outside a footprint are counted in any range" {
  var bank = empty_bank(12)
  held: List<Int> = each([], [0], [3, 4], [1, 6, 11], [2, 8])
  distance = each(0..4)
  for row in held { hold(edit bank, row, 7, distance) }
  outside =
    List.filled_by(12, row => row).filter(row => held.all(own => (own - row).abs() > distance))
  for from in -3..12 {
    for to in from..16 {
      expect count_outside(bank, 7, from, to, distance) == outside.count(row => from <= row < to)
      expect count_outside(bank, 9, from, to, distance) == max(min(to, 12) - max(from, 0), 0)
    }
  }
}
