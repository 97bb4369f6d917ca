// Converts between sets of banks and sets of cells, 64 cells at a time.
//
// A *word* is 64 consecutive cells, and a set of its cells is a u64. Since the mapping is made of
// parities, a cell's bank is the XOR of the bank of its word's first cell and of the cell's *lane*,
// which depends only on its position in the word.

part proofs/stripes

import masks
import ./device as mapping { Device, cell_bytes }

// A set of banks, with one bit for each.
pub type Banks = u64

pub const all_cells: u64 = 0xffff_ffff_ffff_ffff

// The largest device has 2^42 words.
const word_number_bytes = 6

pub type Stripes {
  groups: Int,
  pub readonly all_banks: Banks,
  lane_of_cell: [u8; 64],
  cells_of_lane: [u64; 64],
  // Lanes come in groups of 4. For the low 2 bits of a word's first bank, a group, and a set of 4
  // banks, this has the cells that are in those banks.
  cells_of_group: [[[u64; 16]; 16]; 4],
  // The bank of a word's first cell is the XOR of one entry for each byte of the word's number.
  bank_of_byte: [[u8; 256]; word_number_bytes],
  pub readonly device: ProofOnly<Device>,
}
  claim every bank in 0..64 { has_bit(@all_banks, bank) == (bank < @device.banks) }
  claim @groups == @device.banks.ceil_div(4)
  claim every cell in 0..64 { @lane_of_cell[cell] == @device.bank_of_cell(cell) }
  claim are_lanes(@device, @cells_of_lane, 64)
  claim are_groups(@device, @cells_of_group)
  claim are_byte_banks(@device, @bank_of_byte)
  claim 1 <= @groups <= 16

pub fn Stripes.new(device: Device) -> Stripes {
  claim result.device == device

  var lane_of_cell = [u8(0); 64], cells_of_lane = [u64(0); 64]
  for cell in 0..64 {
    invariant every done in 0..cell { lane_of_cell[done] == device.bank_of_cell(done) }
    invariant are_lanes(device, cells_of_lane, cell)

    lane = device.locate(cell * cell_bytes).bank
    lane_of_cell[cell] = u8(lane)
    cells_of_lane[lane] |= u64(1) << cell
  }

  Stripes {
    groups: device.banks.ceil_div(4),
    all_banks: all_cells >> (64 - device.banks),
    lane_of_cell,
    cells_of_lane,
    cells_of_group: group_table(lane_of_cell),
    bank_of_byte: byte_table(device),
    device: proof_only(device),
  }
}

fn group_table(lane_of_cell: [u8; 64]) -> [[[u64; 16]; 16]; 4] {
  claim every first in 0..4 {
    every group in 0..16 {
      every banks in 0..16 {
        result[first][group][banks] == cells_in_group(lane_of_cell, first, group, banks)
      }
    }
  }

  var entries = [[[u64(0); 16]; 16]; 4]
  for first in 0..4 {
    for group in 0..16 {
      for banks in 0..16 {
        entries[first][group][banks] = cells_in_group(lane_of_cell, first, group, banks)
      }
    }
  }

  entries
}

fn cells_in_group(lane_of_cell: [u8; 64], first: Int, group: Int, banks: Int) -> u64 {
  require 0 <= first < 4
  claim every cell in 0..64 {
    has_bit(result, cell) == is_in_group(lane_of_cell[cell], first, group, banks)
  }

  masks.bitmask_x64(cell => {
    lane = Int(lane_of_cell[cell])
    lane >> 2 == group and ((banks >> ((lane ^ first) & 3)) & 1) == 1
  })
}

fn byte_table(device: Device) -> [[u8; 256]; word_number_bytes] {
  claim are_byte_banks(device, result)

  var entries = [[u8(0); 256]; word_number_bytes]
  for position in 0..word_number_bytes {
    var banks = [u8(0); 256]
    for byte in 0..256 {
      invariant every done in 0..byte { banks[done] == bank_of_byte(device, position, done) }

      offset = (byte << (8 * position)) * 64 * cell_bytes
      banks[byte] = if offset < device.size() { u8(device.locate(offset).bank) } else { 0 }
    }

    entries[position] = banks
  }

  entries
}

// Returns the cells of a word that are in any of the banks.
pub inline fn Stripes.cells_in(self, word: Int, banks: Banks) -> u64 {
  spec is_valid = 0 <= word < @device.cell_count() / 64

  claim if is_valid {
    every cell in 0..64 {
      has_bit(result, cell) == has_bit(banks, @device.bank_of_cell(word * 64 + cell))
    }
  }

  if banks == @all_banks { return all_cells }

  first = @first_bank(word)
  var cells: u64 = 0
  for group in 0..@groups {
    invariant every cell in 0..64 {
      has_bit(cells, cell)
        == ((Int(@lane_of_cell[cell]) ^ first) < 4 * group
          and has_bit(banks, Int(@lane_of_cell[cell]) ^ first))
    }

    prove 0 <= group ^ (first >> 2) < 16 and 0 <= first & 3 < 4 by bits
    prove every cell in 0..64 {
      has_bit(
        @cells_of_group[first & 3][group ^ (first >> 2)][Int((banks >> (4 * group)) & 15)],
        cell,
      )
        == (4 * group <= (Int(@lane_of_cell[cell]) ^ first) < 4 * group + 4
          and has_bit(banks, Int(@lane_of_cell[cell]) ^ first))
    } by {
      group_has_its_banks(@lane_of_cell[cell], first, group, banks)
    }

    cells |= @cells_of_group[first & 3][group ^ (first >> 2)][Int((banks >> (4 * group)) & 15)]
  }

  cells
}

// Returns the banks that hold any of a word's cells.
pub fn Stripes.banks_of(self, word: Int, cells: u64) -> Banks {
  spec is_valid = 0 <= word < @device.cell_count() / 64

  claim if is_valid {
    every bank in 0..64 {
      has_bit(result, bank) == has_cell_in(@device, word, cells, bank)
    }
  }

  first = @first_bank(word)
  var banks: Banks = 0, left = cells
  while left != 0 {
    decreases left
    invariant every cell in 0..64 {
      if has_bit(left, cell) { has_bit(cells, cell) }
    }

    invariant every cell in 0..64 {
      if is_valid and has_bit(cells, cell) {
        has_bit(left, cell) or has_bit(banks, @device.bank_of_cell(word * 64 + cell))
      }
    }

    invariant every bank in 0..64 {
      if is_valid and has_bit(banks, bank) { has_cell_in(@device, word, cells, bank) }
    }

    lane = Int(@lane_of_cell[left.trailing_zeros()])
    prove has_bit(left, left.trailing_zeros())
    prove not is_valid or lane ^ first == @device.bank_of_cell(word * 64 + left.trailing_zeros())
    prove every cell in 0..64 {
      has_bit(left & (left - 1) & ~@cells_of_lane[lane], cell)
        == (has_bit(left, cell)
          and cell != left.trailing_zeros()
          and not has_bit(@cells_of_lane[lane], cell))
    }

    // This keeps the shift in range.
    prove 0 <= lane < 64
    prove 0 <= lane ^ first < 64 by bits
    prove every bank in 0..64 {
      has_bit(banks | (u64(1) <<% (lane ^ first)), bank)
        == (has_bit(banks, bank) or bank == lane ^ first)
    }

    banks |= u64(1) << (lane ^ first)
    left &= (left - 1) & ~@cells_of_lane[lane]
  }

  banks
}

inline fn Stripes.first_bank(self, word: Int) -> Int {
  spec is_valid = 0 <= word < @device.cell_count() / 64

  claim 0 <= result < 64
  claim if is_valid {
    every cell in 0..64 {
      @device.bank_of_cell(word * 64 + cell) == Int(@lane_of_cell[cell]) ^ result
    }
  }

  proof mapping.band_is_a_power(@device)
  proof mapping.banks_combine(@device, 0, 0)
  var bank: u8 = 0
  for position in 0..word_number_bytes {
    invariant bank < 64
    invariant not is_valid or bank == @device.bank_of(low_bytes(word, position) * 4096)

    proof if is_valid { add_byte(@device, word, position) }
    bank ^= @bank_of_byte[position][(word >> (8 * position)) & 255]
  }

  proof if is_valid {
    prove bank == @device.bank_of(word * 4096)
    prove every cell in 0..64 {
      @device.bank_of_cell(word * 64 + cell) == @lane_of_cell[cell] ^ bank
    } by {
      mapping.banks_combine(@device, u64(cell * 64), u64(word * 4096))
      prove u64(cell * 64) ^ u64(word * 4096) == (word * 64 + cell) * 64
    }
  }

  bank
}

pub spec fn has_cell_in(device: Device, word: Int, cells: u64, bank: Int) -> Bool {
  any cell in 0..64 {
    has_bit(cells, cell) and device.bank_of_cell(word * 64 + cell) == bank
  }
}

// Visits the position of each bit that's set.
pub inline fn each_bit(bits: u64, visit: fn(Int)) {
  var bit = next_bit(bits, 0)
  while bit < 64 {
    visit(bit)
    bit = next_bit(bits, bit + 1)
  }
}

// Returns the lowest bit that's set, from some position on, or 64 if there's none.
inline fn next_bit(bits: u64, from: Int) -> Int {
  require 0 <= from <= 64
  claim from <= result <= 64 and (result == 64 or has_bit(bits, result)) by bits
  claim every bit in 0..64 { not (from <= bit < result) or not has_bit(bits, bit) } by bits

  if from == 64 { 64 } else { (bits & (all_cells <<% from)).trailing_zeros() }
}
