// Which cells belong to blocks. Each cell has a bit that says it's used, and a bit that says a
// block starts there. Nothing is kept in or beside a block, where its tenant could disturb it.

import ./device { Device, cell_bytes }
import ./layout { Layout }
import ./stripes { Banks, Stripes, all_cells }

// A word's used bits are followed by its start bits, so that one cache line has both.
const entry_bytes = 16

// The cells from start up to, but not including, end.
pub data Span { start: Int, end: Int }

pub fn Span.size(self) -> Int { @end - @start }

pub type Cells {
  at: Int,
  end: Int,
  pub readonly count: Int,
  band_shift: Int,
  pub readonly stripes: Stripes,
}

pub fn Cells.new(edit layout: Layout, device: Device) -> Cells {
  count = device.size() / cell_bytes
  at = layout.reserve(count / 64 * entry_bytes)
  Cells {
    at,
    end: layout.size,
    count,
    band_shift: (device.band_bytes() / cell_bytes).trailing_zeros(),
    stripes: Stripes.new(device),
  }
}

pub fn Cells.band_of(self, cell: Int) -> Int { cell >> @band_shift }

pub fn Cells.of_band(self, band: Int) -> Span {
  Span { start: band << @band_shift, end: (band + 1) << @band_shift }
}

pub fn Cells.used(self, memory: [u8], word: Int) -> u64 {
  memory.load_le64(@at + word * entry_bytes)
}

fn Cells.starts(self, memory: [u8], word: Int) -> u64 {
  memory.load_le64(@at + word * entry_bytes + 8)
}

// Whether a cell is part of a block, or is past either end of the device.
pub fn Cells.is_blocked(self, memory: [u8], cell: Int) -> Bool {
  require memory.size >= @end

  not (0 <= cell < @count) or (@used(memory, cell >> 6) & bit_of(cell)) != 0
}

pub fn Cells.add_block(self, edit memory: [u8], block: Span) { @flip(edit memory, block) }

pub fn Cells.remove_block(self, edit memory: [u8], block: Span) { @flip(edit memory, block) }

fn Cells.flip(self, edit memory: [u8], block: Span) {
  first = block.start >> 6
  starts = @starts(memory, first) ^ bit_of(block.start)
  memory.store_le64(@at + first * entry_bytes + 8, starts)
  for word in first..(block.end + 63) >> 6 {
    memory.store_le64(@at + word * entry_bytes, @used(memory, word) ^ part_in(block, word))
  }
}

// Returns the block that starts at a cell, if one does.
pub fn Cells.block_at(self, memory: [u8], start: Int) -> Span? {
  require memory.size >= @end

  if (@starts(memory, start >> 6) & bit_of(start)) == 0 { return none }

  var after_start = (all_cells <<% (start & 63)) <<% 1
  for word in start >> 6..@count >> 6 {
    stops = (@starts(memory, word) | ~@used(memory, word)) & after_start
    if stops != 0 {
      return Span { start, end: word * 64 + stops.trailing_zeros() }
    }

    after_start = all_cells
  }

  Span { start, end: @count }
}

// Returns the banks in which a span touches a band.
pub fn Cells.banks_under(self, span: Span, band: Int) -> Banks {
  whole = @of_band(band)
  var banks: Banks = 0
  for word in max(span.start, whole.start) >> 6..(min(span.end, whole.end) + 63) >> 6 {
    banks |= @stripes.banks_of(word, part_in(span, word))
    if banks == @stripes.all_banks { break }
  }

  banks
}

// Returns the banks in which a span that has just been freed has left a band's row empty.
pub fn Cells.banks_emptied(self, memory: [u8], span: Span, band: Int) -> Banks {
  require memory.size >= @end

  whole = @of_band(band)
  words = whole.size() >> 6
  nearest = max(span.start, whole.start) >> 6
  var banks = @banks_under(span, band)

  // A row that's still in use usually has a block close by, so the scan starts there and wraps.
  for step in 0..words {
    word = (whole.start >> 6) + ((nearest + step) & (words - 1))
    used = @used(memory, word)
    if used != 0 {
      banks &= ~@stripes.banks_of(word, used & @stripes.cells_in(word, banks))
    }

    if banks == 0 { break }
  }

  banks
}

fn bit_of(cell: Int) -> u64 { u64(1) << (cell & 63) }

// Returns the cells of a word that are in a span, which has to touch it.
fn part_in(span: Span, word: Int) -> u64 {
  (all_cells <<% max(span.start - word * 64, 0)) & (all_cells >> max(word * 64 + 64 - span.end, 0))
}
