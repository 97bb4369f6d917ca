// All of the bookkeeping's tables, and the two changes that keep them in step. A row is held from
// when a block first touches it until its last block is removed.

import ./bands { Bands }
import ./cells { Cells, Span }
import ./device { Device, cell_bytes }
import ./holdings { Holdings }
import ./layout { Layout }
import ./owners { Owner }
import ./stripes { Banks, each_bit }
import ./trees { Trees }

pub type Books {
  pub readonly device: Device,
  pub readonly cells: Cells,
  pub readonly bands: Bands,
  pub readonly holdings: Holdings,
  // One tree with a node for each band, for finding rows that are neither held nor guards.
  pub readonly openings: Trees,
  owners_at: Int,
}

// Owners are numbered below owner_count.
pub fn Books.new(edit layout: Layout, device: Device, distance: Size, owner_count: Int) -> Books {
  Books {
    device,
    cells: Cells.new(edit layout, device),
    bands: Bands.new(edit layout, device, distance),
    holdings: Holdings.new(edit layout, device, owner_count),
    openings: Trees.new(edit layout, 1, device.rows),
    owners_at: layout.reserve(device.banks * device.rows * owners.entry_bytes),
  }
}

pub fn Books.owner_of(self, memory: [u8], bank: Int, row: Int) -> Owner {
  require memory.size >= @bank_at(@device.banks)

  owners.owner_of(memory[@bank_at(bank)..@bank_at(bank + 1)], row)
}

pub fn Books.owner_of_cell(self, memory: [u8], cell: Int) -> Owner {
  place = @device.locate(cell * cell_bytes)
  @owner_of(memory, place.bank, place.row)
}

// Whether every row under a span passes the local check.
pub fn Books.is_clear(self, memory: [u8], owner: Owner, span: Span) -> Bool {
  require memory.size >= @bank_at(@device.banks)

  var is_clear = true
  for band in @cells.band_of(span.start)..=@cells.band_of(span.end - 1) {
    each_bit(@cells.banks_under(span, band), bank => {
      entries = memory[@bank_at(bank)..@bank_at(bank + 1)]
      if not owners.is_clear(entries, band, owner, @bands.distance) { is_clear = false }
    })
  }

  is_clear
}

// The block's cells have to be free, and its rows clear.
pub fn Books.add_block(self, edit memory: [u8], owner: Owner, block: Span) {
  for band in @cells.band_of(block.start)..=@cells.band_of(block.end - 1) {
    gained = @cells.banks_under(block, band) & ~@holdings.banks_in(memory, owner, band)
    if gained == 0 { continue }
    each_bit(gained, bank => {
      owners.hold(edit memory[@bank_at(bank)..@bank_at(bank + 1)], band, owner, @bands.distance)
    })

    @toggle_rows(edit memory, owner, band, gained)
  }

  @cells.add_block(edit memory, block)
}

// Returns whether any row was released.
pub fn Books.remove_block(self, edit memory: [u8], owner: Owner, block: Span) -> Bool {
  @cells.remove_block(edit memory, block)
  var has_released = false
  for band in @cells.band_of(block.start)..=@cells.band_of(block.end - 1) {
    lost = @cells.banks_emptied(memory, block, band)
    if lost == 0 { continue }
    each_bit(lost, bank => owners.release(edit memory[@bank_at(bank)..@bank_at(bank + 1)], band))
    @toggle_rows(edit memory, owner, band, lost)
    has_released = true
  }

  has_released
}

fn Books.toggle_rows(self, edit memory: [u8], owner: Owner, band: Int, banks: Banks) {
  @bands.set_held(edit memory, band, @bands.held(memory, band) ^ banks)
  @holdings.set_banks(edit memory, owner, band, @holdings.banks_in(memory, owner, band) ^ banks)
}

// Where a bank's part of the table of owners starts.
fn Books.bank_at(self, bank: Int) -> Int { @owners_at + bank * @device.rows * owners.entry_bytes }
