part of cells

// A band starts at a multiple of its size, so a mask wraps a word's number around within it.
proof fn wraps_in_band(cells: Cells, band: Int, word: Int) {
  spec words = cells.stripes.device.band_cells() / 64
  spec first = cells.stripes.device.band_start(band) / 64

  require 0 <= band, first <= word < first + 2 * words, word < 1 << 60

  claim first + (word & (words - 1)) == if word < first + words { word } else { word - words }
}

// Why the marks are right.

// What's written at the mark that follows some cells, which are numbered as the marks are.
spec fn CellMap.marked_end(self, index: Int) -> Int {
  opaque

  u64_at(@mark_bytes, index * 8)
}

spec fn CellMap.has_whole_blocks(self) -> Bool {
  (every cell: Int {
    if @is_start(cell) { @is_used(cell) }
  })
    and every cell: Int {
      if @continues(cell) { @is_used(cell - 1) }
    }
}

spec fn CellMap.reaches_mark(self, start: Int) -> Bool {
  @is_start(start) and every cell in start + 1..start / mark_cells * mark_cells + mark_cells + 1 {
    @continues(cell)
  }
}

spec fn CellMap.knows_end(self, start: Int) -> Bool {
  opaque

  not @reaches_mark(start) or @is_block(start, @marked_end(start / mark_cells))
}

spec fn is_end_marked(before: CellMap, after: CellMap, block: Span) -> Bool {
  marked = block.start / mark_cells
  (every cell: Int { after.is_used(cell) == before.is_used(cell) })
    and (every cell: Int { after.is_start(cell) == before.is_start(cell) })
    and every index: Int {
      after.marked_end(index)
        == if index == marked and (marked + 1) * mark_cells < block.end {
          block.end
        } else {
          before.marked_end(index)
        }
    }
}

pub proof fn blank_cells_are_marked(map: CellMap) {
  require every cell: Int { not map.is_used(cell) and not map.is_start(cell) }
  claim map.is_marked()
}

proof fn marking_keeps_ends(before: CellMap, after: CellMap, block: Span) {
  require is_end_marked(before, after, block), before.is_block(block.start, block.end)
  claim after.knows_end(block.start)
  claim every start: Int {
    if before.knows_end(start) { after.knows_end(start) }
  }

  prove every start: Int {
    if before.knows_end(start) and start != block.start and after.reaches_mark(start) {
      after.knows_end(start)
    }
  } by {
    prove before.reaches_mark(start) and start >= 0 and block.start >= 0
    prove after.marked_end(start / mark_cells) == before.marked_end(start / mark_cells)
    prove before.is_block(start, before.marked_end(start / mark_cells))
  }
}

// Only the bits of some cells have changed, and no block crosses either end of those.
proof fn other_ends_are_kept(before: CellMap, after: CellMap, span: Span) {
  require before.is_marked(), after.mark_bytes == before.mark_bytes, span.start < span.end
  require every cell: Int {
    span.has(cell) or after.is_used(cell) == before.is_used(cell)
  }

  require every cell: Int {
    span.has(cell) or after.is_start(cell) == before.is_start(cell)
  }

  require not before.continues(span.start), not after.continues(span.start)

  claim every start: Int { span.has(start) or after.knows_end(start) }

  prove every start: Int {
    if not span.has(start) and after.reaches_mark(start) { after.knows_end(start) }
  } by {
    end = before.marked_end(start / mark_cells)
    prove after.marked_end(start / mark_cells) == end and before.knows_end(start)
    prove before.reaches_mark(start)
  }
}

proof fn added_block_is_marked(before: CellMap, flipped: CellMap, after: CellMap, block: Span) {
  require before.is_marked(), before.is_free(block), block.start < block.end
  require is_flipped(before, flipped, block), flipped.mark_bytes == before.mark_bytes
  require is_end_marked(flipped, after, block)

  claim after.is_marked()

  prove before.has_whole_blocks() and not before.is_used(block.end - 1)

  other_ends_are_kept(before, flipped, block)
  marking_keeps_ends(flipped, after, block)
}

proof fn removal_keeps_marks(before: CellMap, after: CellMap, block: Span) {
  require before.is_marked(), before.is_block(block.start, block.end)
  require is_flipped(before, after, block), after.mark_bytes == before.mark_bytes

  claim after.is_marked()

  other_ends_are_kept(before, after, block)
}

proof fn split_blocks_are_marked(
  before: CellMap,
  flipped: CellMap,
  between: CellMap,
  after: CellMap,
  block: Span,
  cell: Int,
) {
  spec (first, second) = (Span { ..block, end: cell }, Span { ..block, start: cell })

  require before.is_marked(),
    before.is_block(block.start, block.end),
    block.start < cell < block.end
  require is_start_flipped(before, flipped, cell), flipped.mark_bytes == before.mark_bytes
  require is_end_marked(flipped, between, first), is_end_marked(between, after, second)

  claim after.is_marked()

  prove before.has_whole_blocks()
  other_ends_are_kept(before, flipped, block)
  marking_keeps_ends(flipped, between, first)
  marking_keeps_ends(between, after, second)
}

proof fn joined_block_is_marked(
  before: CellMap,
  flipped: CellMap,
  after: CellMap,
  block: Span,
  cell: Int,
) {
  require before.is_marked(), before.is_block(block.start, cell), before.is_block(cell, block.end)
  require is_start_flipped(before, flipped, cell), flipped.mark_bytes == before.mark_bytes
  require is_end_marked(flipped, after, block)

  claim after.is_marked()

  prove before.has_whole_blocks()

  other_ends_are_kept(before, flipped, block)
  marking_keeps_ends(flipped, after, block)
}
