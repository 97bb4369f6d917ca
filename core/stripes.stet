// Converts between sets of banks and sets of cells, 64 cells at a time.
//
// A *word* is 64 consecutive cells, and a set of its cells is a u64. Since the mapping is made of
// parities, a cell's bank is the XOR of the bank of its word's first cell and of the cell's *lane*,
// which depends only on its position in the word.

import ./device { Device, cell_bytes }

// A set of banks, with one bit for each.
pub type Banks = u64

pub const all_cells: u64 = 0xffff_ffff_ffff_ffff

pub type Stripes {
  device: Device,
  pub readonly all_banks: Banks,
  lane_of_cell: [u8; 64],
  cells_of_lane: [u64; 64],
}

pub fn Stripes.new(device: Device) -> Stripes {
  var lane_of_cell = [u8(0); 64], cells_of_lane = [u64(0); 64]
  for cell in 0..64 {
    lane = device.locate(cell * cell_bytes).bank
    lane_of_cell[cell] = u8(lane)
    cells_of_lane[lane] |= u64(1) << cell
  }

  Stripes { device, all_banks: all_cells >> (64 - device.banks), lane_of_cell, cells_of_lane }
}

// Returns the cells of a word that are in any of the banks.
pub fn Stripes.cells_in(self, word: Int, banks: Banks) -> u64 {
  if banks == @all_banks { return all_cells }

  first = @first_bank(word)
  var cells: u64 = 0
  each_bit(banks, bank => { cells |= @cells_of_lane[bank ^ first] })
  cells
}

// Returns the banks that hold any of a word's cells.
pub fn Stripes.banks_of(self, word: Int, cells: u64) -> Banks {
  first = @first_bank(word)
  var banks: Banks = 0, left = cells
  while left != 0 {
    decreases left

    lane = Int(@lane_of_cell[left.trailing_zeros()])
    banks |= u64(1) << (lane ^ first)
    left &= (left - 1) & ~@cells_of_lane[lane]
  }

  banks
}

fn Stripes.first_bank(self, word: Int) -> Int { @device.locate(word * 64 * cell_bytes).bank }

// Visits the position of each bit that's set.
pub inline fn each_bit(bits: u64, visit: fn(Int)) {
  var left = bits
  while left != 0 {
    decreases left

    visit(left.trailing_zeros())
    left &= left - 1
  }
}
