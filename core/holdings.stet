// A *holding* is the rows that one owner has in one band. Each band has a slot for as many holdings
// as it has banks, and a holding's number is its slot's, so holdings are numbered in address order.
// Each owner has a tree of its holdings, in which a holding's node has that number too.

import ./device { Device }
import ./layout { Layout }
import ./owners { Owner }
import ./stripes { Banks, each_bit }
import ./trees { Trees }

// A slot has the holding's banks, and then its owner.
const slot_bytes = 16

pub type Holdings {
  slots_at: Int,
  // For each band, a bit for each slot that's in use.
  filled_at: Int,
  row_counts_at: Int,
  bank_bits: Int,
  pub readonly trees: Trees,
  end: Int,
}

pub fn Holdings.new(edit layout: Layout, device: Device, owners: Int) -> Holdings {
  slots = device.rows * device.banks
  Holdings {
    slots_at: layout.reserve(slots * slot_bytes),
    filled_at: layout.reserve(device.rows * 8),
    row_counts_at: layout.reserve(owners * 4),
    bank_bits: device.banks.trailing_zeros(),
    trees: Trees.new(edit layout, owners, slots),
    end: layout.size,
  }
}

pub fn Holdings.band(self, holding: Int) -> Int { holding >> @bank_bits }

pub fn Holdings.banks(self, memory: [u8], holding: Int) -> Banks {
  memory.load_le64(@slots_at + holding * slot_bytes)
}

pub fn Holdings.row_count(self, memory: [u8], owner: Owner) -> Int {
  require memory.size >= @end

  memory.load_le32(@row_counts_at + Int(owner) * 4)
}

pub fn Holdings.find(self, memory: [u8], owner: Owner, band: Int) -> Int? {
  var left = @filled(memory, band)
  while left != 0 {
    decreases left

    holding = (band << @bank_bits) + left.trailing_zeros()
    if memory.load_le32(@slots_at + holding * slot_bytes + 8) == owner { return holding }
    left &= left - 1
  }

  none
}

// Returns the banks in which an owner holds a band's row.
pub fn Holdings.banks_in(self, memory: [u8], owner: Owner, band: Int) -> Banks {
  require memory.size >= @end

  if @find(memory, owner, band) is some(holding) { @banks(memory, holding) } else { 0 }
}

// Changes an owner's rows in a band. Searches will try the holding again, if any of it is left.
pub fn Holdings.set_banks(self, edit memory: [u8], owner: Owner, band: Int, banks: Banks) {
  holding = @find(memory, owner, band) else { @add(edit memory, owner, band) }
  rows = @row_count(memory, owner) + banks.count_ones() - @banks(memory, holding).count_ones()
  memory.store_le32(@row_counts_at + Int(owner) * 4, u32(rows))
  memory.store_le64(@slots_at + holding * slot_bytes, banks)
  if banks == 0 {
    @toggle_slot(edit memory, holding)
    @trees.remove(edit memory, owner, holding)
  } else {
    @trees.forget_limits(edit memory, holding)
  }
}

// Makes searches try all of a band's holdings again.
pub fn Holdings.forget_limits(self, edit memory: [u8], band: Int) {
  filled = @filled(memory, band)
  each_bit(filled, slot => @trees.forget_limits(edit memory, (band << @bank_bits) + slot))
}

fn Holdings.add(self, edit memory: [u8], owner: Owner, band: Int) -> Int {
  holding = (band << @bank_bits) + (~@filled(memory, band)).trailing_zeros()
  memory.store_le32(@slots_at + holding * slot_bytes + 8, owner)
  @toggle_slot(edit memory, holding)
  @trees.insert(edit memory, owner, holding)
  holding
}

fn Holdings.filled(self, memory: [u8], band: Int) -> u64 { memory.load_le64(@filled_at + band * 8) }

fn Holdings.toggle_slot(self, edit memory: [u8], holding: Int) {
  band = @band(holding)
  slot = holding - (band << @bank_bits)
  memory.store_le64(@filled_at + band * 8, @filled(memory, band) ^ (u64(1) << slot))
}
