part of bands

proof fn tally_differs_at(before: BandMap, after: BandMap, band: Int) {
  require before.rows == after.rows, 0 <= band < before.rows
  require every other in 0..before.rows {
    other == band or before.guards_in(other) == after.guards_in(other)
  }

  claim after.tally() - after.guards_in(band) == before.tally() - before.guards_in(band)

  sum_differs_at(
    range_list(0, before.rows),
    band,
    other => before.guards_in(other),
    other => after.guards_in(other),
  )
}

pub proof fn same_bytes_same_map(bands: Bands, before: [u8], after: [u8]) {
  require before.size == after.size, bands.end <= before.size
  require every i in bands.at..bands.end { before[i] == after[i] }
  claim bands.map(after) == bands.map(before)
}

pub proof fn blank_is_valid(bands: Bands, memory: [u8]) {
  spec map = bands.map(memory)

  require bands.end <= memory.size <= 1 << 48, every i in bands.at..bands.end { memory[i] == 0 }

  claim map.is_valid() and every band in 0..bands.count { map.held(band) == 0 }

  prove every band in 0..bands.count { map.held(band) == 0 and map.covered(band) == 0 }
  prove every band in 0..bands.count { map.guards_in(band) == 0 }
}

// The lowest bits of a word, counted one at a time.
pub proof fn ones_are_counted(word: u64, bits: Int) {
  require 0 <= bits <= 64
  claim range_list(0, bits).count(bit => has_bit(word, bit)) == low_ones(word, bits)

  if bits > 0 {
    ones_are_counted(word, bits - 1)
    one_more_bit(word, bits)
  }
}

pub spec fn low_ones(word: u64, bits: Int) -> Int {
  require 0 <= bits <= 64

  if bits == 64 { word.count_ones() } else { (word & ~(u64.max_value() <<% bits)).count_ones() }
}

proof fn one_more_bit(word: u64, bits: Int) {
  require 1 <= bits <= 64
  claim low_ones(word, bits) == low_ones(word, bits - 1) + Int(has_bit(word, bits - 1)) by bits
}

// In a device with some number of banks, this counts a band's guards row by row.
pub proof fn guards_are_counted(map: BandMap, band: Int, banks: Int) {
  spec held = map.held(band)
  spec covered = map.covered(band)

  require 0 <= banks <= 64
  require every bank in 0..64 {
    if has_bit(held, bank) { has_bit(covered, bank) }
  }

  require every bank in banks..64 { not has_bit(covered, bank) }

  claim map.guards_in(band)
    == range_list(0, banks).count(bank => has_bit(covered, bank) and not has_bit(held, bank))

  ones_are_counted(held, 64)
  ones_are_counted(covered, 64)
  prove every n in 0..=64 {
    range_list(0, n).count(bank => has_bit(covered, bank))
        - range_list(0, n).count(bank => has_bit(held, bank))
      == range_list(0, min(n, banks))
        .count(bank => has_bit(covered, bank) and not has_bit(held, bank))
  }
}
