// Who has what in the device, as claims see it: which cells are in blocks, and who owns each row.
// There's no code here. The other tables are only quicker ways to find these things out.

part proofs/usage

import ./cells { CellMap, Span, is_flipped, is_start_flipped }
import ./device { Device }
import ./layout { u32_at }
import ./owners { Owner, are_near, entry_bytes, may_be_near, nobody }
import ./proofs/counting
import ./stripes { Banks, all_cells }

pub spec data OwnerMap { banks: Int, rows: Int, bytes: [u8] }

pub spec fn OwnerMap.at(self, bank: Int, row: Int) -> Owner {
  opaque

  claim result == nobody or (0 <= bank < @banks and 0 <= row < @rows)

  if 0 <= bank < @banks and 0 <= row < @rows {
    u32_at(@bytes, (bank * @rows + row) * entry_bytes)
  } else {
    nobody
  }
}

// No other owner has a row within the distance of this one.
pub spec fn OwnerMap.is_clear(self, owner: Owner, bank: Int, row: Int, distance: Int) -> Bool {
  every other in 0..@rows {
    if are_near(row, other, distance) { may_be_near(owner, @at(bank, other)) }
  }
}

pub spec fn OwnerMap.is_separated(self, distance: Int) -> Bool {
  every bank in 0..@banks {
    every row in 0..@rows {
      @at(bank, row) == nobody or @is_clear(@at(bank, row), bank, row, distance)
    }
  }
}

// Whether a row is within some distance of one of an owner's, in the same bank.
pub spec fn OwnerMap.is_near(self, owner: Owner, bank: Int, row: Int, distance: Int) -> Bool {
  opaque

  any other in 0..@rows { are_near(row, other, distance) and @at(bank, other) == owner }
}

pub spec fn OwnerMap.footprint_in(self, owner: Owner, bank: Int, distance: Int) -> Int {
  range_list(0, @rows).count(row => @is_near(owner, bank, row, distance))
}

pub spec fn OwnerMap.footprint(self, owner: Owner, distance: Int) -> Int {
  opaque

  range_list(0, @banks).sum(bank => @footprint_in(owner, bank, distance))
}

// How many of a bank's rows in a range are outside an owner's footprint.
pub spec fn OwnerMap.outside(
  self,
  owner: Owner,
  bank: Int,
  from: Int,
  to: Int,
  distance: Int,
) -> Int {
  range_list(max(from, 0), min(to, @rows)).count(row => not @is_near(owner, bank, row, distance))
}

pub spec data Usage { device: Device, distance: Int, cells: CellMap, owners: OwnerMap }

pub spec fn Usage.row_owner(self, cell: Int) -> Owner {
  @owners.at(@device.bank_of_cell(cell), @device.band_of(cell))
}

// Whose block a cell is in.
pub spec fn Usage.holder(self, cell: Int) -> Owner {
  if @cells.is_used(cell) { @row_owner(cell) } else { nobody }
}

// How many rows an owner's footprint would gain with just this one.
pub spec fn Usage.row_price(self, owner: Owner, bank: Int, row: Int) -> Int {
  @owners.outside(owner, bank, row - @distance, row + @distance + 1, @distance)
}

pub spec fn Usage.starts_block(self, owner: Owner, cell: Int) -> Bool {
  @cells.is_start(cell) and @holder(cell) == owner
}

pub spec fn Usage.block_count(self, owner: Owner) -> Int {
  opaque

  range_list(0, @device.cell_count()).count(cell => @starts_block(owner, cell))
}

pub spec fn Usage.cell_count(self, owner: Owner) -> Int {
  opaque

  range_list(0, @device.cell_count()).count(cell => @holder(cell) == owner)
}

pub spec fn Usage.has_block(self, owner: Owner, start: Int, end: Int) -> Bool {
  0 <= start
    and end <= @device.cell_count()
    and @cells.is_block(start, end)
    and @row_owner(start) == owner
}

pub spec fn Usage.is_clear(self, owner: Owner, cell: Int) -> Bool {
  @owners.is_clear(owner, @device.bank_of_cell(cell), @device.band_of(cell), @distance)
}

// A row has an owner exactly when it has data, and all the rows under a block have the same one.
pub spec fn Usage.is_valid(self) -> Bool {
  opaque

  @owners.banks == @device.banks
    and @owners.rows == @device.rows
    and @distance >= 0
    and (every cell: Int {
      if @cells.is_used(cell) {
        0 <= cell < @device.cell_count() and @row_owner(cell) != nobody
      }
    })
    and (every cell: Int {
      if @cells.is_start(cell) { @cells.is_used(cell) }
    })
    and (every cell: Int {
      if @cells.continues(cell) {
        @cells.is_used(cell - 1) and @row_owner(cell - 1) == @row_owner(cell)
      }
    })
    and every bank in 0..@device.banks {
      every row in 0..@device.rows {
        @owners.at(bank, row) == nobody or @cells.has_data(@device, bank, row)
      }
    }
}

pub spec fn is_same_device(before: Usage, after: Usage) -> Bool {
  after.device == before.device
    and after.distance == before.distance
    and after.owners.banks == before.owners.banks
    and after.owners.rows == before.owners.rows
}

// A block has been added in free cells, and its owner has the rows under it.
pub spec fn is_added(before: Usage, after: Usage, owner: Owner, block: Span) -> Bool {
  is_same_device(before, after)
    and owner != nobody
    and block.is_in(before.device)
    and before.cells.is_free(block)
    and is_flipped(before.cells, after.cells, block)
    and every bank in 0..64 {
      every row in 0..before.device.rows {
        if block.touches(before.device, bank, row) {
          after.owners.at(bank, row) == owner and may_be_near(owner, before.owners.at(bank, row))
        } else {
          after.owners.at(bank, row) == before.owners.at(bank, row)
        }
      }
    }
}

// A block has been removed, and the rows that it left empty have been released.
pub spec fn is_removed(before: Usage, after: Usage, owner: Owner, block: Span) -> Bool {
  is_same_device(before, after)
    and before.has_block(owner, block.start, block.end)
    and is_flipped(before.cells, after.cells, block)
    and every bank in 0..64 {
      every row in 0..before.device.rows {
        is_emptied = block.touches(before.device, bank, row)
          and not after.cells.has_data(before.device, bank, row)
        after.owners.at(bank, row) == if is_emptied { nobody } else { before.owners.at(bank, row) }
      }
    }
}

// A block has been split at a cell, or two have been joined there. No cell has changed hands.
pub spec fn is_regrouped(before: Usage, after: Usage, cell: Int) -> Bool {
  is_same_device(before, after)
    and after.owners == before.owners
    and is_start_flipped(before.cells, after.cells, cell)
}

// A cell and the one before it are both an owner's.
pub spec fn Usage.is_inside(self, owner: Owner, cell: Int) -> Bool {
  owner != nobody and @holder(cell - 1) == owner and @holder(cell) == owner
}

pub spec fn are_other_blocks_kept(before: Usage, after: Usage, block: Span) -> Bool {
  every owner: Owner {
    every start in 0..before.device.cell_count() {
      every end in 0..before.device.cell_count() + 1 {
        block.has(start)
          or after.has_block(owner, start, end) == before.has_block(owner, start, end)
      }
    }
  }
}

// Which rows a search may use: an owner's own, those of some banks that are safe for it, those that
// are neither held nor guards, a set of banks for each band, or the safe ones up to some price.
pub spec type Rule =
  | own(Owner)
  | safe(Owner, Banks)
  | open
  | listed([Banks])
  | affordable(Owner, Int)

pub spec fn Usage.allows(self, rule: Rule, bank: Int, row: Int) -> Bool {
  match rule {
    :own(owner) => @owners.at(bank, row) == owner
    :safe(owner, banks) => has_bit(banks, bank) and @owners.is_clear(owner, bank, row, @distance)
    :open => @owners.is_clear(nobody, bank, row, @distance)
    :listed(banks) => has_bit(banks.get(row) else 0, bank)
    :affordable(owner, rows) =>
      @owners.is_clear(owner, bank, row, @distance) and @row_price(owner, bank, row) <= rows
  }
}

pub spec fn Usage.allows_just(self, rule: Rule, banks: Banks, row: Int) -> Bool {
  every bank in 0..@device.banks { has_bit(banks, bank) == @allows(rule, bank, row) }
}

pub spec fn Usage.is_usable(self, rule: Rule, cell: Int) -> Bool {
  opaque

  claim not result or (0 <= cell < @device.cell_count() and not @cells.is_used(cell))

  0 <= cell < @device.cell_count()
    and not @cells.is_used(cell)
    and @allows(rule, @device.bank_of_cell(cell), @device.band_of(cell))
}

// A *place* is some consecutive free cells, all in rows that a rule allows.
pub spec fn Usage.is_place(self, rule: Rule, start: Int, end: Int) -> Bool {
  0 <= start < end <= @device.cell_count() and every cell in start..end { @is_usable(rule, cell) }
}

// No place that overlaps some cells has more than `most`.
pub spec fn Usage.is_bounded(self, rule: Rule, from: Int, to: Int, most: Int) -> Bool {
  every start in 0..to {
    every end in from + 1..@device.cell_count() + 1 {
      end - start <= most or not @is_place(rule, start, end)
    }
  }
}

pub spec fn Usage.is_band_bounded(self, rule: Rule, band: Int, most: Int) -> Bool {
  opaque

  @is_bounded(rule, @device.band_start(band), @device.band_start(band + 1), most)
}
