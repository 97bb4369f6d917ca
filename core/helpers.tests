// What the tests of the bookkeeping share.

import random { Rng }
import ./books { Books }
import ./cells { Span }
import ./device { Device, cell_bytes }
import ./layout { Layout }
import ./openings

// Returns books with no blocks, and the memory that has their tables.
pub fn empty_books(device: Device, distance: Size, owners: Size) -> (Books, List<u8>) {
  var layout = Layout.new()
  books = Books.new(edit layout, device, distance, owners)
  var memory = List.filled(layout.size, u8(0))
  openings.prepare(books, edit memory)
  (books, memory)
}

// Draws masks like a real device's. Each has a lowest bit of its own, so any higher bits leave the
// banks even.
pub fn typical_masks(edit rng: Rng, bank_bits: Int, row_bytes: Int) -> List<u64> {
  stripe = cell_bytes << rng.below((row_bytes / cell_bytes).bit_width())
  List.filled_by(bank_bits, bit => u64(stripe * (rng.below(1 << 12) | 1)) << bit)
}

// A device with 4 banks, whose rows are each one stripe of 16 cells.
pub fn four_banks(rows: Int) -> Device { Device.striped(4, rows, 1024, 1024) }

// The cells of a row of that device.
pub fn whole_row(bank: Int, row: Int) -> Span {
  start = row * 64 + (bank ^ (row % 4)) * 16
  Span { start, end: start + 16 }
}

// The first of those cells.
pub fn cell_in(bank: Int, row: Int) -> Span {
  start = whole_row(bank, row).start
  Span { start, end: start + 1 }
}
