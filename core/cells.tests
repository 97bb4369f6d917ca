// There are 128 cells in a band, and 4 in a stripe.
fn small_cells() -> (Cells, List<u8>) {
  var layout = Layout.new()
  cells = Cells.new(edit layout, Device.striped(4, 4, 2048, 256))
  (cells, List.filled(layout.size, u8(0)))
}

test "blocks that touch keep their own ends" {
  (cells, empty) = small_cells()
  var memory = copy empty
  edges = [0, 1, 63, 64, 65, 128, 300, 512]
  blocks = List.filled_by(edges.size - 1, i => Span { start: edges[i], end: edges[i + 1] })
  for block in blocks { cells.add_block(edit memory, block) }
  expect List.filled_by(512, cell => cell).filter_map(cell => cells.block_at(memory, cell))
    == blocks

  for block in reverse blocks {
    expect cells.block_at(memory, block.start) == block
    cells.remove_block(edit memory, block)
    expect not cells.is_blocked(memory, block.start) and cells.is_blocked(memory, block.start - 1)
  }

  expect memory == empty
}

test "a block's end is found on either side of any mark, as blocks are split and joined" {
  var layout = Layout.new()
  cells = Cells.new(edit layout, Device.striped(4, each(32, 33), 2048, 256))
  var memory = List.filled(layout.size, u8(0))
  edges = [0, 1023, 1024, 1025, 1088, 1089, 2048, 3500, cells.count - 1, cells.count]
  (start, cell, end) = (edges[each(0..8)], edges[each(1..9)], edges[each(2..10)])
  if not (start < cell < end) { return }

  whole = Span { start, end }
  cells.add_block(edit memory, whole)
  expect cells.block_at(memory, start) == whole and cells.block_at(memory, cell) is none
  cells.split_block(edit memory, whole, cell)
  expect cells.block_at(memory, start) == Span { start, end: cell }
  expect cells.block_at(memory, cell) == Span { start: cell, end }
  cells.join_blocks(edit memory, whole, cell)
  expect cells.block_at(memory, start) == whole and cells.block_at(memory, cell) is none
}

test "a span is under different banks in each band" {
  (cells, _) = small_cells()
  span = Span { start: 123, end: 257 }
  expect [0, 1, 2].map(band => cells.banks_under(span, band)) == [0b1100, 0b1111, 0b0100]
}

test "a row is emptied only when its last block goes" {
  (cells, empty) = small_cells()
  var memory = copy empty
  low = Span { start: 0, end: 1 }
  high = Span { start: 112, end: 117 }
  cells.add_block(edit memory, low)
  expect cells.banks_emptied(memory, high, 0) == 0b0010
  cells.remove_block(edit memory, low)
  expect cells.banks_emptied(memory, high, 0) == 0b0011
}
