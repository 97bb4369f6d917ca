test "sets of cells and banks agree with the mapping" (word: u8, cells: u64, banks: u64) {
  device = Device.striped(each(1, 4, 64), 256, 4096, each(64, 512, 4096))
  stripes = Stripes.new(device)
  var cells_in: u64 = 0, banks_of: u64 = 0
  for cell in 0..64 {
    bank = device.locate((Int(word) * 64 + cell) * cell_bytes).bank
    cells_in |= ((banks >> bank) & 1) << cell
    banks_of |= ((cells >> cell) & 1) << bank
  }

  expect stripes.cells_in(word, banks & stripes.all_banks) == cells_in
  expect stripes.banks_of(word, cells) == banks_of
}
