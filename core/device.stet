// The memory device, and how its addresses map to banks and rows.
//
// A *band* is the row with one number in every bank. Each band covers a range of consecutive
// addresses, which it scatters among the banks. Each bit of an address's bank is the parity of the
// address's bits under one mask.

part proofs/device

// The smallest piece of memory that a device sends to one bank, and that the allocator hands out.
pub const cell_bytes = 64

// The bookkeeping describes a band's banks with one 64-bit word, and its cells with whole words.
const max_bank_bits = 6
const min_band_bytes = 64 * cell_bytes

// The bookkeeping numbers rows, and the cells of a band, in 32 bits.
const max_total_rows = 1 << 30
const max_row_bytes = 1 << 24

pub type Device {
  pub readonly banks: Int,
  // How many rows each bank has.
  pub readonly rows: Int,
  pub readonly row_bytes: Int,
  // How many consecutive bytes, from a multiple of this, are always in one row.
  pub readonly stripe_bytes: Int,
  bank_masks: [u64; max_bank_bits],
}
  claim 1 <= @banks <= 1 << max_bank_bits and @banks.is_power_of_two()
  claim 1 <= @rows <= max_total_rows and @rows * @banks <= max_total_rows
  claim cell_bytes <= @row_bytes <= max_row_bytes and @row_bytes.is_power_of_two()
  claim @banks * @row_bytes >= min_band_bytes
  claim every bit, mask in @bank_masks {
    mask % cell_bytes == 0 and (mask == 0 or 1 << bit < @banks)
  }

pub data Row { bank: Int, row: Int }

pub table BadDevice | problem: Str {
  banks             | "the number of banks must be a power of two, up to 64"
  rows              | "each bank needs a row, and all the banks can have at most 2^30"
  row_bytes         | "a row's size must be a power of two, from 64 bytes to 16 MiB"
  small_band        | "one row from each bank must add up to at least 4096 bytes"
  stripe            | "a stripe's size must be a power of two, from 64 bytes to a row"
  splits_cell       | "a bank mask can't use the lowest 6 bits of an address"
  uneven_banks      | "the bank masks must give every bank an equal share of each band"
}

BadDevice is Shown {
  fn text(self) -> Text { @problem }
}

// Describes a device with one mask for each bit of a bank's number, starting with the lowest.
pub fn Device.new(rows: Int, row_bytes: Int, bank_masks: [u64]) -> Device fails BadDevice {
  claim if succeeds {
    result.rows == rows and result.row_bytes == row_bytes and result.banks == 1 << bank_masks.size
  }

  // Each bit of an offset's bank is the parity of the offset's bits under one mask.
  claim if succeeds {
    every offset: u64 {
      every bit, mask in bank_masks {
        has_bit(result.bank_of(offset), bit) == ((offset & mask).count_ones() % 2 == 1)
      }
    }
  }

  if bank_masks.size > max_bank_bits { fail :banks }
  banks = 1 << bank_masks.size
  if not (1 <= rows <= max_total_rows / banks) { fail :rows }
  if not is_power_in(row_bytes, cell_bytes, max_row_bytes) { fail :row_bytes }
  if banks * row_bytes < min_band_bytes { fail :small_band }
  if bank_masks.any(mask => mask % cell_bytes != 0) { fail :splits_cell }
  if not are_independent(bank_masks, u64(banks * row_bytes - 1)) { fail :uneven_banks }

  var masks = [u64(0); max_bank_bits]
  masks[..bank_masks.size].copy_from(bank_masks)
  stripe_bytes = bank_masks.map(mask => 1 << mask.trailing_zeros()).min() else row_bytes
  device = Device { banks, rows, row_bytes, stripe_bytes, bank_masks: masks }
  proof banks_follow_masks(device)
  device
}

// Describes a device that moves to another bank every stripe_bytes, and takes the banks in an order
// that changes from one row to the next.
pub fn Device.striped(banks: Int, rows: Int, row_bytes: Int, stripe_bytes: Int) -> Device
    fails BadDevice {
  if not is_power_in(banks, 1, 1 << max_bank_bits) { fail :banks }
  if not is_power_in(row_bytes, cell_bytes, max_row_bytes) { fail :row_bytes }
  if not is_power_in(stripe_bytes, cell_bytes, row_bytes) { fail :stripe }

  lowest_mask = u64(stripe_bytes | (banks * row_bytes))
  Device.new(rows, row_bytes, List.filled_by(banks.trailing_zeros(), bit => lowest_mask << bit))
}

pub fn Device.band_bytes(self) -> Int { @banks * @row_bytes }

// Within a band, the banks come in the same order again after this many cells.
pub fn Device.period_cells(self) -> Int {
  claim @has_period(result)

  in_band = u64(@band_bytes() - 1)
  var highest = u64(cell_bytes - 1)
  for done, mask in @bank_masks {
    invariant cell_bytes - 1 <= highest <= in_band
      and every bit in 0..done { @bank_masks[bit] & in_band <= highest }

    highest = max(highest, mask & in_band)
  }

  bytes = u64(1) << highest.bit_width()
  proof masks_have_a_period(self, bytes)
  Int(bytes / cell_bytes)
}

// The device's size in bytes.
pub fn Device.size(self) -> Int {
  claim result == @cell_count() * cell_bytes

  @rows * @band_bytes()
}

// Returns the row that holds the byte at an offset.
pub fn Device.locate(self, offset: Int) -> Row {
  require 0 <= offset < @size()
  claim result.bank == @bank_of(offset) and result.row == @row_of(offset)

  var bank = 0
  for bit, mask in @bank_masks {
    invariant bank == @low_bank_bits(u64(offset), bit)

    prove ((u64(offset) & mask).count_ones() & 1) == parity(u64(offset) & mask)
    bank |= ((u64(offset) & mask).count_ones() & 1) << bit
  }

  proof band_is_a_power(self)
  Row { bank, row: offset >> @band_bytes().trailing_zeros() }
}

// The mapping, as claims see it.
pub spec fn Device.bank_of(self, offset: Int) -> u8 {
  opaque

  claim result < @banks

  proof only_real_banks(self, u64.wrap(offset), max_bank_bits)

  @low_bank_bits(u64.wrap(offset), max_bank_bits)
}

pub spec fn Device.row_of(self, offset: Int) -> Int { offset / (@banks * @row_bytes) }

pub spec fn Device.bank_of_cell(self, cell: Int) -> u8 { @bank_of(cell * cell_bytes) }

pub spec fn Device.band_cells(self) -> Int {
  opaque

  claim 64 <= result <= 1 << 24 and result % 64 == 0

  proof band_is_a_power(self)

  @banks * @row_bytes / cell_bytes
}

// The band that a cell is in, which is the number of its row.
pub spec fn Device.band_of(self, cell: Int) -> Int {
  opaque

  cell.floor_div(@band_cells())
}

// The first cell of a band.
pub spec fn Device.band_start(self, band: Int) -> Int {
  opaque

  claim result % 64 == 0

  prove band * @band_cells() == band * (@band_cells() / 64) * 64

  band * @band_cells()
}

pub spec fn Device.cell_count(self) -> Int {
  claim 64 <= result <= 1 << 48 and result * cell_bytes == @rows * (@banks * @row_bytes)

  proof band_is_a_power(self)
  proof unfold @band_start(@rows)
  proof unfold @band_cells()

  @band_start(@rows)
}

pub spec fn Device.has_period(self, cells: Int) -> Bool {
  opaque

  claim not result or cells > 0

  cells > 0 and every cell in 0..@cell_count() - cells {
    @band_of(cell + cells) != @band_of(cell) or @bank_of_cell(cell + cells) == @bank_of_cell(cell)
  }
}

// The lowest few bits of an offset's bank.
spec fn Device.low_bank_bits(self, offset: u64, bits: Int) -> u8 {
  require 0 <= bits <= max_bank_bits
  claim result < 1 << bits

  if bits == 0 { return 0 }
  @low_bank_bits(offset, bits - 1) | (parity(offset & @bank_masks[bits - 1]) <<% (bits - 1))
}

spec fn parity(bits: u64) -> u8 {
  opaque

  claim result <= 1 and (bits != 0 or result == 0)

  u8(bits.count_ones() % 2)
}

fn is_power_in(n: Int, low: Int, high: Int) -> Bool { low <= n <= high and n.is_power_of_two() }

// If some of the masks cancel out over a band's own address bits, half of the banks get none of
// that band, and the others get more than a row can hold.
fn are_independent(masks: [u64], band_bits: u64) -> Bool {
  for chosen in 1..1 << masks.size {
    var combined: u64 = 0
    for bit, mask in masks {
      if ((chosen >> bit) & 1) == 1 { combined ^= mask }
    }

    if (combined & band_bits) == 0 { return false }
  }

  true
}
