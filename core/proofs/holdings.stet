part of holdings

spec fn slot_of(bank_bits: Int, holding: Int) -> Int {
  opaque

  claim 0 <= result < 64 and (bank_bits < 0 or bank_bits > 6 or result < 1 << bank_bits)

  if 0 <= bank_bits <= 6 { holding.floor_mod(1 << bank_bits) } else { 0 }
}

spec fn Slots.filled(self, band: Int) -> u64 {
  opaque

  u64_at(@filled_bytes, band * 8)
}

pub spec fn Slots.banks(self, holding: Int) -> Banks {
  opaque

  u64_at(@slot_bytes, holding * slot_bytes)
}

pub spec fn Slots.owner(self, holding: Int) -> Owner {
  opaque

  u32_at(@slot_bytes, holding * slot_bytes + 8)
}

spec fn Slots.is_filled(self, holding: Int) -> Bool {
  0 <= holding < @count
    and has_bit(@filled(band_of(@bank_bits, holding)), slot_of(@bank_bits, holding))
}

spec fn Slots.has_only_real_slots(self) -> Bool {
  0 <= @bank_bits <= 6
    and 0 <= @bands <= 1 << 56
    and @count == @bands << @bank_bits
    and @count <= 1 << 56
    and every band in 0..@bands {
      every slot in (1 << @bank_bits)..64 { not has_bit(@filled(band), slot) }
    }
}

spec fn Slots.has_no_twins(self) -> Bool {
  every first in 0..@count {
    every second in 0..@count {
      first == second
        or not @is_filled(first)
        or not @is_holding(second, @owner(first), band_of(@bank_bits, first))
    }
  }
}

pub spec fn Slots.is_tidy(self) -> Bool {
  opaque

  @has_only_real_slots()
    and @has_no_twins()
    and every holding in 0..@count { not @is_filled(holding) or @banks(holding) != 0 }
}

proof fn slots_differ(bank_bits: Int, first: Int, second: Int) {
  require 0 <= bank_bits <= 6

  about slot_of(bank_bits, first), slot_of(bank_bits, second)
  claim first == second
    or band_of(bank_bits, first) != band_of(bank_bits, second)
    or slot_of(bank_bits, first) != slot_of(bank_bits, second)
}

pub proof fn same_bytes_same_slots(holdings: Holdings, before: [u8], after: [u8]) {
  require before.size == after.size, holdings.trees.at <= before.size
  require every i in holdings.at..holdings.trees.at { before[i] == after[i] }
  claim holdings.slots(after) == holdings.slots(before)
}

pub proof fn blank_holdings_are_valid(holdings: Holdings, memory: [u8]) {
  spec map = holdings.map(memory)

  require holdings.trees.end <= memory.size <= 1 << 48,
    every i in holdings.at..holdings.trees.end { memory[i] == 0 }

  claim map.is_valid() and every owner: Int {
    every band: Int { map.slots.banks_in(owner, band) == 0 }
  }

  claim every owner: Int {
    every band: Int {
      every kind: Int { map.note(owner, band, kind) == 0 }
    }
  }

  forests.blank_forest_is_valid(holdings.trees, memory)
  prove every band: Int { map.slots.filled(band) == 0 }
  prove every holding: Int { not map.slots.is_filled(holding) }
}

// An owner has a holding in a band, which may be new, and the other holdings are as they were.
spec fn is_opened(
  before: HoldingMap,
  after: HoldingMap,
  owner: Int,
  band: Int,
  holding: Int,
) -> Bool {
  (was, now) = (before.slots, after.slots)
  now.is_holding(holding, owner, band)
    and now.has_only_real_slots()
    and after.forest.is_valid()
    and was.holding(owner, band) == (if was.is_filled(holding) { holding } else { -1 })
    and (every tree: Int {
      every node: Int {
        after.forest.has(tree, node) == (now.is_filled(node) and now.owner(node) == tree)
      }
    })
    and are_others_kept(before, after, holding)
}

spec fn are_others_kept(before: HoldingMap, after: HoldingMap, holding: Int) -> Bool {
  (was, now) = (before.slots, after.slots)
  now.bands == was.bands
    and now.count == was.count
    and now.bank_bits == was.bank_bits
    and (every other: Int {
      other == holding or now.is_filled(other) == was.is_filled(other)
    })
    and (every other: Int { other == holding or now.owner(other) == was.owner(other) })
    and (every other: Int { other == holding or now.banks(other) == was.banks(other) })
    and every other: Int {
      every kind in 0..kinds {
        other == holding or after.forest.note(other, kind) == before.forest.note(other, kind)
      }
    }
}

proof fn banks_were_set(
  before: HoldingMap,
  opened: HoldingMap,
  after: HoldingMap,
  owner: Int,
  band: Int,
  holding: Int,
  banks: Banks,
) {
  spec now = after.slots

  require before.is_valid(),
    is_opened(before, opened, owner, band, holding),
    are_others_kept(opened, after, holding)
  require now.is_filled(holding) == (banks != 0),
    now.owner(holding) == owner,
    now.banks(holding) == banks
  require now.has_only_real_slots(), after.forest.is_valid()
  require every tree: Int {
    every node: Int {
      after.forest.has(tree, node) == (now.is_filled(node) and now.owner(node) == tree)
    }
  }

  require banks == 0 or every kind in 0..kinds { after.forest.note(holding, kind) == unknown }

  claim are_banks_set(before, after, owner, band, banks)

  prove before.slots.is_tidy() and are_others_kept(before, after, holding)
  prove now.has_no_twins()
  prove now.holding(owner, band) == if banks == 0 { -1 } else { holding }
  prove every other: Int {
    every other_band: Int {
      (other == owner and other_band == band)
        or (now.holding(other, other_band) == before.slots.holding(other, other_band)
          and now.holding(other, other_band) != holding)
    }
  }
}

// An owner has a holding in a band exactly when it has rows there, and that's a node of its tree.
pub proof fn holding_is_found(map: HoldingMap, owner: Int, band: Int) {
  spec holding = map.slots.holding(owner, band)

  require map.is_valid()

  claim map.slots.is_tidy() and map.forest.is_valid()
  claim (holding == -1) == (map.slots.banks_in(owner, band) == 0)
  claim holding == -1
    or (map.forest.has(owner, holding)
      and map.forest.is_member(holding)
      and 0 <= holding < map.slots.count)
  claim every kind: Int {
    map.note(owner, band, kind) == if holding == -1 { 0 } else { map.forest.note(holding, kind) }
  }
}

pub proof fn node_is_a_holding(map: HoldingMap, owner: Int, holding: Int) {
  spec band = band_of(map.slots.bank_bits, holding)

  require map.is_valid(),
    map.forest.has(owner, holding),
    0 <= owner < 1 << 32,
    0 <= holding <= 1 << 56

  claim 0 <= band < map.slots.bands and map.slots.holding(owner, band) == holding

  prove map.slots.is_tidy() and map.slots.is_holding(holding, owner, band)
}

pub proof fn holdings_are_in_order(map: HoldingMap, owner: Int, holding: Int) {
  require 0 <= holding <= 1 << 56, map.is_valid()
  claim every band in 0..band_of(map.slots.bank_bits, holding) {
    map.slots.holding(owner, band) < holding
  }
}

pub proof fn note_was_set(
  before: HoldingMap,
  after: HoldingMap,
  owner: Int,
  band: Int,
  kind: Int,
  room: Int,
) {
  spec holding = before.slots.holding(owner, band)

  require before.is_valid(), after.slots == before.slots, holding != -1
  require forests.is_note_set(before.forest, after.forest, holding, kind, room)

  claim after.is_valid() and is_note_set(before, after, owner, band, kind, room)
}
