import random

test "sets of cells and banks agree with the mapping" (word: u8, cells: u64, banks: u64) {
  device = Device.striped(each(1, 4, 64), 256, 4096, each(64, 512, 4096))
  expect_agreement(device, word, cells, banks)
}

test "they agree in the largest device, with masks that use its highest bits" {
  var rng = random.new(each(0..20))
  masks = List.filled_by(6, bit => (rng.next() | 1) <<% (8 + bit))
  device = Device.new(1 << 24, 1 << 24, masks)
  expect_agreement(device, rng.below(1 << 42), rng.next(), rng.next())
}

fn expect_agreement(device: Device, word: Int, cells: u64, banks: u64) {
  stripes = Stripes.new(device)
  var cells_in: u64 = 0, banks_of: u64 = 0
  for cell in 0..64 {
    bank = device.locate((word * 64 + cell) * cell_bytes).bank
    cells_in |= ((banks >> bank) & 1) << cell
    banks_of |= ((cells >> cell) & 1) << bank
  }

  expect stripes.cells_in(word, banks & stripes.all_banks) == cells_in
  expect stripes.banks_of(word, cells) == banks_of
}
