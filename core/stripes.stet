// Converts between sets of banks and sets of cells, 64 cells at a time.
//
// A *word* is 64 consecutive cells, and a set of its cells is a u64. Since the mapping is made of
// parities, a cell's bank is the XOR of the bank of its word's first cell and of the cell's *lane*,
// which depends only on its position in the word.

import ./device { Device, cell_bytes }

// A set of banks, with one bit for each.
pub type Banks = u64

pub const all_cells: u64 = 0xffff_ffff_ffff_ffff

// The largest device has 2^42 words.
const word_number_bytes = 6

pub type Stripes {
  groups: Int,
  pub readonly all_banks: Banks,
  lane_of_cell: [u8; 64],
  cells_of_lane: [u64; 64],
  // Lanes come in groups of 4. For the low 2 bits of a word's first bank, a group, and a set of 4
  // banks, this has the cells that are in those banks.
  cells_of_group: [[[u64; 16]; 16]; 4],
  // The bank of a word's first cell is the XOR of one entry for each byte of the word's number.
  bank_of_byte: [[u8; 256]; word_number_bytes],
}

pub fn Stripes.new(device: Device) -> Stripes {
  var lane_of_cell = [u8(0); 64], cells_of_lane = [u64(0); 64]
  for cell in 0..64 {
    lane = device.locate(cell * cell_bytes).bank
    lane_of_cell[cell] = u8(lane)
    cells_of_lane[lane] |= u64(1) << cell
  }

  Stripes {
    groups: device.banks.ceil_div(4),
    all_banks: all_cells >> (64 - device.banks),
    lane_of_cell,
    cells_of_lane,
    cells_of_group: group_table(cells_of_lane),
    bank_of_byte: byte_table(device),
  }
}

fn group_table(cells_of_lane: [u64; 64]) -> [[[u64; 16]; 16]; 4] {
  var entries = [[[u64(0); 16]; 16]; 4]
  for first in 0..4 {
    for lane in 0..64 {
      for banks in 0..16 {
        if ((banks >> ((lane ^ first) & 3)) & 1) == 1 {
          entries[first][lane >> 2][banks] |= cells_of_lane[lane]
        }
      }
    }
  }

  entries
}

fn byte_table(device: Device) -> [[u8; 256]; word_number_bytes] {
  var entries = [[u8(0); 256]; word_number_bytes]
  for position in 0..word_number_bytes {
    for byte in 0..256 {
      offset = (byte << (8 * position)) * 64 * cell_bytes
      if offset < device.size() { entries[position][byte] = u8(device.locate(offset).bank) }
    }
  }

  entries
}

// Returns the cells of a word that are in any of the banks.
pub inline fn Stripes.cells_in(self, word: Int, banks: Banks) -> u64 {
  if banks == @all_banks { return all_cells }

  first = @first_bank(word)
  var cells: u64 = 0
  for group in 0..@groups {
    cells |= @cells_of_group[first & 3][group ^ (first >> 2)][Int((banks >> (4 * group)) & 15)]
  }

  cells
}

// Returns the banks that hold any of a word's cells.
pub fn Stripes.banks_of(self, word: Int, cells: u64) -> Banks {
  first = @first_bank(word)
  var banks: Banks = 0, left = cells
  while left != 0 {
    decreases left

    lane = Int(@lane_of_cell[left.trailing_zeros()])
    banks |= u64(1) << (lane ^ first)
    left &= (left - 1) & ~@cells_of_lane[lane]
  }

  banks
}

inline fn Stripes.first_bank(self, word: Int) -> Int {
  var bank: u8 = 0
  for position in 0..word_number_bytes {
    bank ^= @bank_of_byte[position][(word >> (8 * position)) & 255]
  }

  bank
}

// Visits the position of each bit that's set.
pub inline fn each_bit(bits: u64, visit: fn(Int)) {
  var left = bits
  while left != 0 {
    decreases left

    visit(left.trailing_zeros())
    left &= left - 1
  }
}
