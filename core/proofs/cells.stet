part of cells

// A band starts at a multiple of its size, so a mask wraps a word's number around within it.
proof fn wraps_in_band(cells: Cells, band: Int, word: Int) {
  spec words = cells.stripes.device.band_cells() / 64
  spec first = cells.stripes.device.band_start(band) / 64

  require 0 <= band, first <= word < first + 2 * words, word < 1 << 60

  claim first + (word & (words - 1)) == if word < first + words { word } else { word - words }
}
