import random

test "consecutive stripes go to different banks, in an order that changes with the row" {
  device = Device.striped(banks: 4, rows: 8, row_bytes: 1024, stripe_bytes: 256)
  expect device.size() == 32_768
  expect [0, 255, 256, 512, 768, 1024].map(at => device.locate(at).bank) == [0, 0, 1, 2, 3, 0]
  expect [4096, 4352, 4608, 4864].map(at => device.locate(at).bank) == [1, 0, 3, 2]
  expect [0, 4095, 4096, 32_767].map(at => device.locate(at).row) == [0, 0, 1, 7]
}

test "each bit of the bank is the parity of the bits under its mask" {
  device = Device.new(16, 2048, [0x1140, 0x2800])
  expect [0x40, 0x140, 0x1140, 0x800, 0x2800, 0x2040].map(at => device.locate(at).bank)
    == [1, 0, 1, 2, 0, 3]
}

test "masks are accepted exactly when they fill every row evenly" (first: u8, second: u8) {
  masks = [u64(first) << 6, u64(second) << 6]
  var cells = [0; 4]
  for at in 0..4096 by 64 {
    cells[odd_bits(at, masks[0]) + 2 * odd_bits(at, masks[1])] += 1
  }

  if cells != [16; 4] {
    expect Device.new(4, 1024, masks) fails :uneven_banks
    return
  }

  device = Device.new(4, 1024, masks)
  var bytes = Map<Row, Int>()
  for at in 0..device.size() by 64 { bytes.get_or_insert(device.locate(at), 0) += 64 }
  expect bytes.size == 16 and bytes.all((_, n) => n == 1024)
}

// No claim covers this, and both the count of guard bytes and a new column rely on it.
test "any number of masks are accepted exactly when they're even, and keep a stripe in one row" {
  var rng = random.new(each(0..60))
  count = each(0..=6)
  masks = List.filled_by(count, _ => u64(rng.below(512)) << 6)
  band = List.filled_by(128, cell => {
    var bank = 0
    for bit, mask in masks { bank += odd_bits(cell * 64, mask) << bit }
    bank
  })

  row_bytes = 8192 >> count
  if band.any(bank => band.count(other => other == bank) * 64 != row_bytes) {
    expect Device.new(4, row_bytes, masks) fails :uneven_banks
    return
  }

  device = Device.new(4, row_bytes, masks)
  for at in 0..device.size() by 64 {
    expect device.locate(at) == device.locate(at - at % device.stripe_bytes)
  }
}

fn odd_bits(offset: Int, mask: u64) -> Int { (u64(offset) & mask).count_ones() % 2 }

test "a device that can't exist is refused, with the reason" {
  expect Device.striped(each(-1, 0, 3, 128), 8, 4096, 64) fails :banks
  expect Device.new(8, 4096, [64, 128, 256, 512, 1024, 2048, 4096]) fails :banks
  expect Device.striped(4, each(-1, 0, (1 << 28) + 1), 4096, 64) fails :rows
  expect Device.striped(4, 8, each(0, 32, 3000, 1 << 25), 64) fails :row_bytes
  expect Device.striped(2, 8, 1024, 64) fails :small_band
  expect Device.striped(4, 8, 1024, each(32, 96, 2048)) fails :stripe
  expect Device.new(8, 4096, [96]) fails :splits_cell
}

test "the largest device can be described" {
  device = Device.striped(64, 1 << 24, 1 << 24, 64)
  expect device.locate(device.size() - 1) == Row { bank: 0, row: (1 << 24) - 1 }
}

test "no description panics" (
  rows: Int,
  row_bytes: Int,
  masks: List<u64>,
  banks: Int,
  stripe: Int,
) {
  _ = Device.new(rows, row_bytes, masks) catch _ {}
  _ = Device.striped(banks, rows, row_bytes, stripe) catch _ {}
}
