part of usage

pub proof fn block_has_one_owner(usage: Usage, owner: Owner, start: Int, end: Int) {
  require usage.is_valid(), usage.has_block(owner, start, end)
  claim owner != nobody
    and every cell in start..end { usage.cells.is_used(cell) and usage.row_owner(cell) == owner }

  prove every cell in start..end { usage.cells.is_used(cell) and usage.row_owner(cell) == owner }
}

pub proof fn adding_keeps_usage(before: Usage, after: Usage, owner: Owner, block: Span) {
  require before.is_valid(), is_added(before, after, owner, block)
  claim after.is_valid() and after.has_block(owner, block.start, block.end)
  claim every cell: Int {
    after.holder(cell) == if block.has(cell) { owner } else { before.holder(cell) }
  }

  device = before.device
  prove every cell in block.start..block.end { after.row_owner(cell) == owner } by {
    prove block.touches(device, device.bank_of_cell(cell), device.band_of(cell))
  }

  prove every cell: Int {
    if before.cells.is_used(cell) { after.row_owner(cell) == before.row_owner(cell) }
  }

  prove every bank in 0..device.banks {
    every row in 0..device.rows {
      after.owners.at(bank, row) == nobody or after.cells.has_data(device, bank, row)
    }
  } by {
    cases block.touches(device, bank, row)
  }
}

pub proof fn removing_keeps_usage(before: Usage, after: Usage, owner: Owner, block: Span) {
  require before.is_valid(), is_removed(before, after, owner, block)
  claim after.is_valid()
  claim every cell: Int {
    after.holder(cell) == if block.has(cell) { nobody } else { before.holder(cell) }
  }

  device = before.device
  block_has_one_owner(before, owner, block.start, block.end)
  prove every cell: Int {
    if after.cells.is_used(cell) { after.row_owner(cell) == before.row_owner(cell) }
  } by {
    prove after.cells.has_data(device, device.bank_of_cell(cell), device.band_of(cell))
  }

  prove every bank in 0..device.banks {
    every row in 0..device.rows {
      after.owners.at(bank, row) == nobody or after.cells.has_data(device, bank, row)
    }
  } by {
    cases block.touches(device, bank, row)
  }
}

pub proof fn adding_keeps_blocks(before: Usage, after: Usage, owner: Owner, block: Span) {
  require before.is_valid(), is_added(before, after, owner, block)
  claim are_other_blocks_kept(before, after, block)

  adding_keeps_usage(before, after, owner, block)
  block_has_one_owner(after, owner, block.start, block.end)
  prove every other: Owner {
    every start in 0..before.device.cell_count() {
      every end in 0..before.device.cell_count() + 1 {
        block.has(start)
          or after.has_block(other, start, end) == before.has_block(other, start, end)
      }
    }
  } by {
    prove after.holder(start) == before.holder(start) or block.has(start)
    prove after.cells.is_start(block.start) != before.cells.is_start(block.start)
    prove not after.cells.continues(block.start) and not before.cells.continues(block.start)
    cases start < block.start
  }
}

pub proof fn removing_keeps_blocks(before: Usage, after: Usage, owner: Owner, block: Span) {
  require before.is_valid(), is_removed(before, after, owner, block)
  claim are_other_blocks_kept(before, after, block)

  removing_keeps_usage(before, after, owner, block)
  block_has_one_owner(before, owner, block.start, block.end)
  prove every other: Owner {
    every start in 0..before.device.cell_count() {
      every end in 0..before.device.cell_count() + 1 {
        block.has(start)
          or after.has_block(other, start, end) == before.has_block(other, start, end)
      }
    }
  } by {
    prove after.holder(start) == before.holder(start) or block.has(start)
    prove after.cells.is_start(block.start) != before.cells.is_start(block.start)
    prove not after.cells.continues(block.start) and not before.cells.continues(block.start)
    cases start < block.start
  }
}
