// A plain version of the rules, written from SPEC.md. It shares no code with the allocator, not
// even the mapping. It doesn't choose places, but says which are allowed by trying every cell.

pub const cell = 64

// Stands for the bookkeeping wherever a tenant's number would be.
pub const bookkeeper = -1

pub data Block { tenant: Int, offset: Int, size: Int }

// Rows are numbered through one bank and then the next.
pub data Plain {
  banks: Int,
  rows: Int,
  distance: Int,
  row_of_cell: List<Int>,
  blocks: List<Block>,
  limits: Map<Int, Int>,
}

pub fn Plain.new(rows: Int, row_bytes: Int, masks: [u64], distance: Int) -> Plain {
  banks = 1 << masks.size
  row_of_cell = List.filled_by(banks * rows * row_bytes / cell, index => {
    var bank = 0
    for bit, mask in masks { bank += ((u64(index * cell) & mask).count_ones() % 2) << bit }
    bank * rows + index * cell / (banks * row_bytes)
  })

  Plain { banks, rows, distance, row_of_cell, blocks: [], limits: Map() }
}

pub fn Plain.rows_under(self, offset: Int, size: Int) -> [Int] {
  @row_of_cell[offset / cell..(offset + size).ceil_div(cell)]
}

// Returns whose data each row holds.
pub fn Plain.holders(self) -> List<Int?> {
  var holders = List<Int?>.filled(@banks * @rows, none)
  for block in @blocks {
    for row in @rows_under(block.offset, block.size) { holders[row] = block.tenant }
  }

  holders
}

// Returns the part of a list of all rows that's within the distance of one, in the same bank.
pub fn Plain.around(self, holders: [Int?], row: Int) -> [Int?] {
  first = row - row % @rows
  holders[max(row - @distance, first)..min(row + @distance + 1, first + @rows)]
}

pub fn Plain.is_safe(self, holders: [Int?], tenant: Int, row: Int) -> Bool {
  @around(holders, row).all(holder => holder is none or holder == tenant)
}

// Whether a row is safe for a tenant, and is one of its own or right beside one in the same bank.
pub fn Plain.is_next_to(self, holders: [Int?], tenant: Int, row: Int) -> Bool {
  first = row - row % @rows
  @is_safe(holders, tenant, row)
    and holders[max(row - 1, first)..min(row + 2, first + @rows)].has(tenant)
}

pub fn Plain.is_guard(self, holders: [Int?], row: Int) -> Bool {
  holders[row] is none and @around(holders, row).any(holder => holder is not none)
}

// Returns whether each row has a tenant's data, or is within the distance of one that has.
pub fn Plain.footprint(self, holders: [Int?], tenant: Int) -> List<Bool> {
  List.filled_by(holders.size, row => @around(holders, row).has(tenant))
}

// Counts the rows that a block would add to a footprint.
pub fn Plain.growth(self, footprint: [Bool], offset: Int, size: Int) -> Int {
  var grown = copy footprint
  for row in @rows_under(offset, size) {
    first = row - row % @rows
    grown[max(row - @distance, first)..min(row + @distance + 1, first + @rows)].fill(true)
  }

  grown.count(is_in => is_in) - footprint.count(is_in => is_in)
}

// Returns every offset, in order, where a block would overlap no other and be all in allowed rows.
pub fn Plain.places(self, size: Int, is_allowed: fn(Int) -> Bool) -> List<Int> {
  allowed = List.filled_by(@banks * @rows, is_allowed)
  var is_free = @row_of_cell.map(row => allowed[row])
  for block in @blocks {
    is_free[block.offset / cell..(block.offset + block.size) / cell].fill(false)
  }

  var places = List<Int>(), run = 0
  for index, free in is_free {
    run = if free { run + cell } else { 0 }
    if run >= size { places.push((index + 1) * cell - size) }
  }

  places
}

// Returns the size of the largest block that has such a place.
pub fn Plain.largest_place(self, is_allowed: fn(Int) -> Bool) -> Int {
  starts = @places(cell, is_allowed)
  var largest = 0, run = 0
  for index, start in starts {
    run = if index > 0 and starts[index - 1] == start - cell { run + cell } else { cell }
    largest = max(largest, run)
  }

  largest
}
