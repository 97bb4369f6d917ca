// A *holding* is the rows that one owner has in one band. Each band has a slot for as many holdings
// as it has banks, and a holding's number is its slot's, so holdings are numbered in address order.
// Each owner has a tree of its holdings, in which a holding's node has that number too.

part proofs/holdings

import ./device { Device }
import ./layout { Layout, only_changed, table_in, u32_at, u64_at }
import ./owners { Owner }
import ./stripes { Banks, each_bit }
import ./trees as forests { Forest, Trees, kinds, unknown }

// A slot has the holding's banks, and then its owner.
const slot_bytes = 16

pub type Holdings {
  pub readonly at: Size,
  // For each band, a bit for each slot that's in use.
  filled_at: Size,
  pub readonly bands: Size,
  pub readonly bank_bits: Int,
  pub readonly trees: Trees,
}
  claim 0 <= @bank_bits <= 6 and @trees.nodes == @bands << @bank_bits
  claim @at + @trees.nodes * slot_bytes <= @filled_at and @filled_at + @bands * 8 <= @trees.at

// The slots, as claims see them. Searches never change these, but only the trees' notes.
pub spec data Slots { bands: Int, count: Int, bank_bits: Int, slot_bytes: [u8], filled_bytes: [u8] }

pub spec fn Holdings.slots(self, memory: [u8]) -> Slots {
  opaque

  claim result.bands == @bands and result.count == @trees.nodes and result.bank_bits == @bank_bits

  Slots {
    bands: @bands,
    count: @trees.nodes,
    bank_bits: @bank_bits,
    slot_bytes: table_in(memory, @at, @at + @trees.nodes * slot_bytes),
    filled_bytes: table_in(memory, @filled_at, @filled_at + @bands * 8),
  }
}

pub spec fn band_of(bank_bits: Int, holding: Int) -> Int {
  opaque

  if 0 <= bank_bits <= 6 { holding >> bank_bits } else { 0 }
}

pub spec fn Slots.is_holding(self, holding: Int, owner: Int, band: Int) -> Bool {
  @is_filled(holding) and @owner(holding) == owner and band_of(@bank_bits, holding) == band
}

// An owner's holding in a band, or -1 if it has none.
pub spec fn Slots.holding(self, owner: Int, band: Int) -> Int {
  opaque

  claim result == -1 or @is_holding(result, owner, band)
  claim result != -1 or every holding in 0..@count { not @is_holding(holding, owner, band) }

  range_list(0, @count).find_where(holding => @is_holding(holding, owner, band)) else -1
}

pub spec fn Slots.banks_in(self, owner: Int, band: Int) -> Banks {
  opaque

  if @holding(owner, band) == -1 { 0 } else { @banks(@holding(owner, band)) }
}

// The slots and their trees.
pub spec data HoldingMap { slots: Slots, forest: Forest }

pub spec fn Holdings.map(self, memory: [u8]) -> HoldingMap {
  HoldingMap { slots: @slots(memory), forest: @trees.forest(memory) }
}

// The note of an owner's holding in a band, or 0 if it has none.
pub spec fn HoldingMap.note(self, owner: Int, band: Int, kind: Int) -> Int {
  opaque

  claim 0 <= result <= unknown

  if @slots.holding(owner, band) == -1 {
    0
  } else {
    @forest.note(@slots.holding(owner, band), kind)
  }
}

// An owner has at most one holding in a band, which isn't empty, and is in that owner's tree.
pub spec fn HoldingMap.is_valid(self) -> Bool {
  opaque

  @slots.is_tidy() and @forest.is_valid() and every tree: Int {
    every holding: Int {
      @forest.has(tree, holding) == (@slots.is_filled(holding) and @slots.owner(holding) == tree)
    }
  }
}

pub fn Holdings.new(edit layout: Layout, device: Device, owners: Size) -> Holdings {
  claim result.at == old layout.size and result.trees.end == layout.size
  claim result.bands == device.rows and result.trees.count == owners

  slots = device.rows * device.banks
  Holdings {
    at: layout.reserve(slots * slot_bytes),
    filled_at: layout.reserve(device.rows * 8),
    bands: device.rows,
    bank_bits: device.banks.trailing_zeros(),
    trees: Trees.new(edit layout, owners, slots),
  }
}

pub fn Holdings.band(self, holding: Int) -> Int {
  claim result == band_of(@bank_bits, holding)

  holding >> @bank_bits
}

// The lowest number that a holding in a band can have.
pub fn Holdings.first_in(self, band: Int) -> Int {
  proved require 0 <= band <= @bands
  claim result >= 0 and every holding in 0..@trees.nodes {
    (holding >= result) == (band_of(@bank_bits, holding) >= band)
  }

  band << @bank_bits
}

pub fn Holdings.banks(self, memory: [u8], holding: Int) -> Banks {
  claim if 0 <= holding < @trees.nodes and @trees.end <= memory.size {
    result == @slots(memory).banks(holding)
  }

  memory.load_le64(@at + holding * slot_bytes)
}

pub fn Holdings.find(self, memory: [u8], owner: Owner, band: Int) -> Int? {
  spec slots = @slots(memory)
  spec is_valid = 0 <= band < @bands and slots.is_tidy()

  require memory.size >= @trees.end

  claim if is_valid {
    (result else -1) == slots.holding(owner, band) and result != some(-1)
  }

  var left = @filled(memory, band)
  while left != 0 {
    decreases left
    invariant not is_valid or every slot in 0..64 {
      if has_bit(left, slot) { has_bit(slots.filled(band), slot) }
    }

    invariant not is_valid
      or slots.holding(owner, band) == -1
      or has_bit(left, slot_of(@bank_bits, slots.holding(owner, band)))

    prove has_bit(left, left.trailing_zeros())
    prove every slot in 0..64 {
      has_bit(left & (left - 1), slot) == (has_bit(left, slot) and slot != left.trailing_zeros())
    }

    holding = @numbered(band, left.trailing_zeros())
    if @owner(memory, holding) == owner { return holding }
    left &= left - 1
  }

  none
}

// Returns the banks in which an owner holds a band's row.
pub fn Holdings.banks_in(self, memory: [u8], owner: Owner, band: Int) -> Banks {
  require memory.size >= @trees.end
  claim if 0 <= band < @bands and @slots(memory).is_tidy() {
    result == @slots(memory).banks_in(owner, band)
  }

  if @find(memory, owner, band) is some(holding) { @banks(memory, holding) } else { 0 }
}

// Returns the lowest band, from `from` on, in which an owner has rows.
pub fn Holdings.next_band(self, memory: [u8], owner: Owner, from: Int) -> Int? {
  spec map = @map(memory)

  proved require @trees.end <= memory.size
    and map.is_valid()
    and owner < @trees.count
    and 0 <= from <= @bands
  claim if result is some(band) { from <= band < @bands }
  claim every band in from..(result else @bands) { map.slots.banks_in(owner, band) == 0 }

  prove every band in from..@bands {
    map.slots.banks_in(owner, band) == 0
      or (map.forest.has(owner, map.slots.holding(owner, band))
        and from << @bank_bits <= map.slots.holding(owner, band) < @trees.nodes)
  } by {
    holding_is_found(map, owner, band)
  }

  holding = try @trees.first_from(memory, owner, @first_in(from))
  proof node_is_a_holding(map, owner, holding)
  @band(holding)
}

pub spec fn is_note_set(
  before: HoldingMap,
  after: HoldingMap,
  owner: Int,
  band: Int,
  kind: Int,
  room: Int,
) -> Bool {
  every other: Int {
    every other_band: Int {
      every other_kind in 0..kinds {
        after.note(other, other_band, other_kind)
          == if other == owner and other_band == band and other_kind == kind {
            room
          } else {
            before.note(other, other_band, other_kind)
          }
      }
    }
  }
}

// Each holding's notes have been forgotten, unless its rows are as they were.
pub spec fn notes_follow_rows(before: HoldingMap, after: HoldingMap) -> Bool {
  every owner: Int {
    every band: Int {
      every kind in 0..kinds {
        (banks, note) = (after.slots.banks_in(owner, band), after.note(owner, band, kind))
        note == (if banks == 0 { 0 } else { unknown })
          or (banks == before.slots.banks_in(owner, band)
            and note == before.note(owner, band, kind))
      }
    }
  }
}

// One holding has new rows and unknown notes, or is gone, and the others are as they were.
pub spec fn are_banks_set(
  before: HoldingMap,
  after: HoldingMap,
  owner: Int,
  band: Int,
  banks: Banks,
) -> Bool {
  after.is_valid()
    and (every other: Int {
      every other_band: Int {
        after.slots.banks_in(other, other_band)
          == if other == owner and other_band == band {
            banks
          } else {
            before.slots.banks_in(other, other_band)
          }
      }
    })
    and every other: Int {
      every other_band: Int {
        every kind in 0..kinds {
          after.note(other, other_band, kind)
            == if other != owner or other_band != band {
              before.note(other, other_band, kind)
            } else if banks == 0 {
              0
            } else {
              unknown
            }
        }
      }
    }
}

// Changes an owner's rows in a band. Searches will try the holding again, if any of it is left.
pub fn Holdings.set_banks(self, edit memory: [u8], owner: Owner, band: Int, banks: Banks) {
  spec before = @map(old memory)

  proved require @trees.end <= memory.size
    and before.is_valid()
    and 0 <= band < @bands
    and owner < @trees.count
  claim only_changed(old memory, memory, @at, @trees.end)
  claim are_banks_set(before, @map(memory), owner, band, banks)

  holding = @find(memory, owner, band) else { @add(edit memory, owner, band) }
  spec found = memory
  prove is_opened(before, @map(memory), owner, band, holding)
  @store_banks(edit memory, holding, banks)
  if banks == 0 { @toggle_slot(edit memory, holding) }
  proof forests.same_bytes_same_forest(@trees, found, memory)

  spec stored = memory
  prove @trees.forest(memory).has(owner, holding)
  if banks == 0 {
    @trees.remove(edit memory, owner, holding)
  } else {
    @trees.forget_notes(edit memory, holding)
  }

  proof same_bytes_same_slots(self, stored, memory)
  proof banks_were_set(before, @map(found), @map(memory), owner, band, holding, banks)
}

// Makes searches try all of a band's holdings again.
pub fn Holdings.forget_notes(self, edit memory: [u8], band: Int) {
  spec before = @map(old memory)

  proved require @trees.end <= memory.size and before.is_valid() and 0 <= band < @bands
  claim only_changed(old memory, memory, @trees.at, @trees.end)
    and has_same_holdings(before, @map(memory))
  claim every owner: Int {
    every other: Int {
      every kind in 0..kinds {
        @map(memory).note(owner, other, kind)
          == if other == band and before.slots.banks_in(owner, band) != 0 {
            unknown
          } else {
            before.note(owner, other, kind)
          }
      }
    }
  }

  filled = @filled(memory, band)
  each_bit(filled, slot => {
    invariant slot == 64 or has_bit(filled, slot)
    invariant only_changed(old memory, memory, @trees.at, @trees.end)
      and @trees.forest(memory).is_valid()
    invariant forests.have_same_members(before.forest, @trees.forest(memory))
    invariant every holding: Int {
      every kind in 0..kinds {
        @trees.forest(memory).note(holding, kind)
          == if before.slots.is_filled(holding)
              and band_of(@bank_bits, holding) == band
              and slot_of(@bank_bits, holding) < slot {
                unknown
              } else {
                before.forest.note(holding, kind)
              }
      }
    }

    holding = @numbered(band, slot)
    prove before.slots.is_filled(holding)
      and before.forest.has(before.slots.owner(holding), holding)
    proof forests.members_are_nodes(before.forest)
    prove @trees.forest(memory).has(before.slots.owner(holding), holding)
    @trees.forget_notes(edit memory, holding)
  })

  proof same_bytes_same_slots(self, old memory, memory)
}

pub spec fn has_same_holdings(before: HoldingMap, after: HoldingMap) -> Bool {
  after.is_valid() and after.slots == before.slots
}

fn Holdings.add(self, edit memory: [u8], owner: Owner, band: Int) -> Int {
  spec before = @map(old memory)

  proved require @trees.end <= memory.size
    and before.is_valid()
    and 0 <= band < @bands
    and owner < @trees.count
  proved require before.slots.holding(owner, band) == -1
  claim only_changed(old memory, memory, @at, @trees.end)
  claim is_opened(before, @map(memory), owner, band, result)

  slot = (~@filled(memory, band)).trailing_zeros()
  if slot >= 1 << @bank_bits { panic("a band has a slot for each of its rows") }
  holding = @numbered(band, slot)
  @store_owner(edit memory, holding, owner)
  @toggle_slot(edit memory, holding)
  proof forests.same_bytes_same_forest(@trees, old memory, memory)

  spec stored = memory
  prove not before.slots.is_filled(holding)
  @trees.insert(edit memory, owner, holding)
  proof same_bytes_same_slots(self, stored, memory)
  holding
}

fn Holdings.numbered(self, band: Int, slot: Int) -> Int {
  claim if 0 <= band < @bands and 0 <= slot < 1 << @bank_bits {
    0 <= result < @trees.nodes
      and band_of(@bank_bits, result) == band
      and slot_of(@bank_bits, result) == slot
  }

  (band << @bank_bits) + slot
}

fn Holdings.owner(self, memory: [u8], holding: Int) -> Owner {
  claim if 0 <= holding < @trees.nodes and @trees.end <= memory.size {
    result == @slots(memory).owner(holding)
  }

  memory.load_le32(@at + holding * slot_bytes + 8)
}

fn Holdings.store_owner(self, edit memory: [u8], holding: Int, owner: Owner) {
  spec before = @slots(old memory)

  proved require @trees.end <= memory.size and 0 <= holding < @trees.nodes
  claim only_changed(old memory, memory, @at, @trees.at)
  claim every band: Int { @slots(memory).filled(band) == before.filled(band) }
  claim every other: Int { @slots(memory).banks(other) == before.banks(other) }
  claim every other: Int {
    @slots(memory).owner(other) == if other == holding { owner } else { before.owner(other) }
  }

  memory.store_le32(@at + holding * slot_bytes + 8, owner)
}

fn Holdings.store_banks(self, edit memory: [u8], holding: Int, banks: Banks) {
  spec before = @slots(old memory)

  proved require @trees.end <= memory.size and 0 <= holding < @trees.nodes
  claim only_changed(old memory, memory, @at, @trees.at)
  claim every band: Int { @slots(memory).filled(band) == before.filled(band) }
  claim every other: Int { @slots(memory).owner(other) == before.owner(other) }
  claim every other: Int {
    @slots(memory).banks(other) == if other == holding { banks } else { before.banks(other) }
  }

  memory.store_le64(@at + holding * slot_bytes, banks)
}

fn Holdings.filled(self, memory: [u8], band: Int) -> u64 {
  claim if 0 <= band < @bands and @trees.end <= memory.size {
    result == @slots(memory).filled(band)
  }

  memory.load_le64(@filled_at + band * 8)
}

fn Holdings.toggle_slot(self, edit memory: [u8], holding: Int) {
  spec before = @slots(old memory)

  proved require @trees.end <= memory.size and 0 <= holding < @trees.nodes
  claim only_changed(old memory, memory, @at, @trees.at)
  claim every other: Int { @slots(memory).owner(other) == before.owner(other) }
  claim every other: Int { @slots(memory).banks(other) == before.banks(other) }
  claim every other: Int {
    @slots(memory).is_filled(other) == (before.is_filled(other) != (other == holding))
  }

  claim if before.has_only_real_slots() { @slots(memory).has_only_real_slots() }

  band = @band(holding)
  slot = holding - (band << @bank_bits)
  prove 0 <= band < @bands and slot == slot_of(@bank_bits, holding)
  filled = @filled(memory, band) ^ (u64(1) << slot)
  prove every bit in 0..64 {
    has_bit(filled, bit) == (has_bit(before.filled(band), bit) != (bit == slot))
  }

  memory.store_le64(@filled_at + band * 8, filled)
  prove every other: Int {
    @slots(memory).filled(other) == if other == band { filled } else { before.filled(other) }
  }
}
