part of device

proof fn only_real_banks(device: Device, offset: u64, bits: Int) {
  require 0 <= bits <= max_bank_bits
  claim device.low_bank_bits(offset, bits) < device.banks

  if bits > 0 { only_real_banks(device, offset, bits - 1) }
}

proof fn banks_follow_masks(device: Device) {
  claim every offset: u64 {
    every bit in 0..max_bank_bits {
      has_bit(device.bank_of(offset), bit)
        == ((offset & device.bank_masks[bit]).count_ones() % 2 == 1)
    }
  } by {
    low_bits_follow_masks(device, offset, max_bank_bits, bit)
  }
}

proof fn low_bits_follow_masks(device: Device, offset: u64, bits: Int, bit: Int) {
  require 0 <= bit < bits <= max_bank_bits
  claim has_bit(device.low_bank_bits(offset, bits), bit)
    == (parity(offset & device.bank_masks[bit]) == 1)

  next_bit_is_set(
    device.low_bank_bits(offset, bits - 1),
    parity(offset & device.bank_masks[bits - 1]),
    bits - 1,
    bit,
  )
  if bit < bits - 1 { low_bits_follow_masks(device, offset, bits - 1, bit) }
}

proof fn next_bit_is_set(low: u8, next: u8, top: Int, bit: Int) {
  require 0 <= bit <= top < max_bank_bits, low < 1 << top, next <= 1
  claim has_bit(low | (next <<% top), bit)
    == if bit == top { next == 1 } else { has_bit(low, bit) } by bits
}

proof fn parities_combine(a: u64, b: u64, mask: u64) {
  claim parity((a ^ b) & mask) == parity(a & mask) ^ parity(b & mask) by bits
}

proof fn next_bits_combine(a: u8, b: u8, next_a: u8, next_b: u8, bit: Int) {
  require 0 <= bit < max_bank_bits, a < 1 << bit, b < 1 << bit
  claim (a ^ b) | ((next_a ^ next_b) <<% bit)
    == (a | (next_a <<% bit)) ^ (b | (next_b <<% bit)) by bits
}

proof fn bits_combine(device: Device, a: u64, b: u64, bits: Int) {
  require 0 <= bits <= max_bank_bits
  claim device.low_bank_bits(a ^ b, bits)
    == device.low_bank_bits(a, bits) ^ device.low_bank_bits(b, bits)

  if bits > 0 {
    bits_combine(device, a, b, bits - 1)
    mask = device.bank_masks[bits - 1]
    parities_combine(a, b, mask)
    next_bits_combine(
      device.low_bank_bits(a, bits - 1),
      device.low_bank_bits(b, bits - 1),
      parity(a & mask),
      parity(b & mask),
      bits - 1,
    )
  }
}

// The mapping is linear.
pub proof fn banks_combine(device: Device, a: u64, b: u64) {
  claim device.bank_of(a ^ b) == device.bank_of(a) ^ device.bank_of(b)

  bits_combine(device, a, b, max_bank_bits)
}

// A cell is all in one row.
pub proof fn cell_is_in_one_row(device: Device, offset: Int) {
  spec cell = offset / cell_bytes

  require 0 <= offset < device.cell_count() * cell_bytes

  claim device.bank_of(offset) == device.bank_of_cell(cell)
  claim device.row_of(offset) == device.band_of(cell)

  prove every mask in device.bank_masks { u64(offset) & mask == u64(cell * cell_bytes) & mask }
  prove every bits in 0..=max_bank_bits {
    device.low_bank_bits(u64(offset), bits) == device.low_bank_bits(u64(cell * cell_bytes), bits)
  }

  band_is_a_power(device)
  unfold device.band_of(cell)
  unfold device.band_cells()

  // The prover is slow to find this for itself.
  prove device.banks * device.row_bytes == device.band_cells() * cell_bytes
  cell_is_in_one_band(offset, device.band_cells())
}

proof fn cell_is_in_one_band(offset: Int, band_cells: Int) {
  spec band = offset / cell_bytes / band_cells

  require offset >= 0, band_cells > 0

  claim offset / (band_cells * cell_bytes) == band

  // A quotient is the only number that's between these bounds.
  prove band * band_cells <= offset / cell_bytes < band * band_cells + band_cells
  prove band * (band_cells * cell_bytes) <= offset < (band + 1) * (band_cells * cell_bytes)
}

pub proof fn band_is_a_power(device: Device) {
  spec bytes = device.banks * device.row_bytes

  claim min_band_bytes <= bytes <= 1 << 30 and bytes.is_power_of_two()
  claim bytes % min_band_bytes == 0
  claim device.rows * bytes <= 1 << 54

  cases device.banks.trailing_zeros()
}

// A cell is in the band between whose ends it lies.
pub proof fn band_has_its_cells(device: Device, cell: Int, band: Int) {
  about device.band_of(cell), device.band_start(band)
  claim (device.band_of(cell) < band) == (cell < device.band_start(band))
}

pub proof fn bands_are_in_order(device: Device, low: Int, high: Int) {
  about device.band_of(low), device.band_of(high)
  claim if low <= high { device.band_of(low) <= device.band_of(high) }
}

pub proof fn band_is_in_device(device: Device, cell: Int) {
  about device.band_of(cell)
  claim (cell >= 0) == (device.band_of(cell) >= 0)
  claim (cell < device.cell_count()) == (device.band_of(cell) < device.rows)
}

pub proof fn bands_are_even(device: Device, band: Int) {
  claim device.band_start(band + 1) == device.band_start(band) + device.band_cells()
  claim if 0 <= band < device.rows {
    0 <= device.band_start(band) and device.band_start(band + 1) <= device.cell_count()
  }
}

pub proof fn bands_have_their_sizes(device: Device, first: Int, end: Int) {
  claim device.band_start(end) - device.band_start(first) == (end - first) * device.band_cells()
  claim if first <= end { device.band_start(first) <= device.band_start(end) }
}

pub proof fn power_starts_a_band(device: Device, cell: Int) {
  require device.band_cells() <= cell <= 1 << 48,
    cell == device.band_cells() or cell.is_power_of_two()
  claim device.band_start(device.band_of(cell)) == cell and cell.is_power_of_two()

  band_is_a_power(device)
  unfold device.band_cells()
  prove device.band_cells().is_power_of_two()
  cases device.band_cells().trailing_zeros()
}

pub proof fn moving_keeps_offsets(device: Device, cell: Int, bands: Int) {
  spec shift = device.band_start(bands)

  claim device.band_of(cell + shift) == device.band_of(cell) + bands
  claim device.band_start(device.band_of(cell) + bands)
    == device.band_start(device.band_of(cell)) + shift
  claim device.band_start(0) == 0
}

proof fn low_bits_add(low: u64, high: u64, power: u64) {
  require power.is_power_of_two(), low < power, high & (power - 1) == 0, high < 1 << 60
  claim low ^ high == low + high by bits
}

proof fn multiple_has_no_low_bits(cells: u64, power: u64) {
  require power.is_power_of_two(), power <= 1 << 48, cells <= 1 << 48, cells % power == 0
  claim (cells * cell_bytes) & (power * cell_bytes - 1) == 0 by bits
}

// A cell below a power of two moves up by a multiple of that power, which is some whole bands.
pub proof fn moving_renames_banks(device: Device, cell: Int, bands: Int, power: Int) {
  spec shift = device.band_start(bands)

  require 0 <= cell < power <= 1 << 48, power.is_power_of_two(), 0 <= shift <= 1 << 48
  require power == shift or power == device.band_cells()

  claim device.band_of(cell + shift) == device.band_of(cell) + bands
  claim device.bank_of_cell(cell + shift) == device.bank_of_cell(cell) ^ device.bank_of_cell(shift)

  moving_keeps_offsets(device, cell, bands)
  prove shift % power == 0
  multiple_has_no_low_bits(u64(shift), u64(power))
  low_bits_add(u64(cell * cell_bytes), u64(shift * cell_bytes), u64(power * cell_bytes))
  banks_combine(device, u64(cell * cell_bytes), u64(shift * cell_bytes))
}

proof fn period_keeps_masked_bits(offset: u64, period: u64, band: u64, mask: u64) {
  require period.is_power_of_two(), band.is_power_of_two(), offset < 1 << 60, period < 1 << 60
  require mask & (band - 1) < period, offset & ~(band - 1) == (offset + period) & ~(band - 1)
  claim offset & mask == (offset + period) & mask by bits
}

proof fn masks_have_a_period(device: Device, bytes: u64) {
  spec band = u64(device.banks * device.row_bytes)

  require bytes.is_power_of_two(), cell_bytes <= bytes < 1 << 60
  require every mask in device.bank_masks { mask & (band - 1) < bytes }

  claim device.has_period(bytes / cell_bytes)

  band_is_a_power(device)
  period = Int(bytes / cell_bytes)
  prove every cell in 0..device.cell_count() - period {
    if device.band_of(cell + period) == device.band_of(cell) {
      device.bank_of_cell(cell + period) == device.bank_of_cell(cell)
    }
  } by {
    offset = u64(cell * cell_bytes)
    prove offset + bytes == (cell + period) * cell_bytes
    cell_is_in_one_row(device, offset)
    cell_is_in_one_row(device, offset + bytes)
    same_band_same_high_bits(offset, offset + bytes, band)
    prove every mask in device.bank_masks { offset & mask == (offset + bytes) & mask } by {
      period_keeps_masked_bits(offset, bytes, band, mask)
    }

    prove every bits in 0..=max_bank_bits {
      device.low_bank_bits(offset, bits) == device.low_bank_bits(offset + bytes, bits)
    }
  }
}

proof fn same_band_same_high_bits(a: u64, b: u64, band: u64) {
  require band.is_power_of_two(), a / band == b / band
  claim a & ~(band - 1) == b & ~(band - 1)

  cases band.trailing_zeros()
}
