// For each band, the banks whose row is *held*, which means that it has data in it, and those whose
// row is *covered*, which means that it's held or within the distance of one that is. A guard row
// is covered but not held, so a guard that two neighbors share is counted once.

import ./device { Device }
import ./layout { Layout }
import ./stripes { Banks }

pub type Bands {
  held_at: Int,
  covered_at: Int,
  guard_rows_at: Int,
  pub readonly count: Int,
  pub readonly distance: Size,
}

// The bands from first to last, including both.
pub data BandRange { first: Int, last: Int }

pub fn BandRange.size(self) -> Int { @last - @first + 1 }

pub fn Bands.new(edit layout: Layout, device: Device, distance: Size) -> Bands {
  Bands {
    held_at: layout.reserve(device.rows * 8),
    covered_at: layout.reserve(device.rows * 8),
    guard_rows_at: layout.reserve(4),
    count: device.rows,
    distance,
  }
}

pub fn Bands.held(self, memory: [u8], band: Int) -> Banks { memory.load_le64(@held_at + band * 8) }

pub fn Bands.covered(self, memory: [u8], band: Int) -> Banks {
  memory.load_le64(@covered_at + band * 8)
}

pub fn Bands.guard_rows(self, memory: [u8]) -> Int {
  require memory.size >= @guard_rows_at + 4

  memory.load_le32(@guard_rows_at)
}

// Adds a margin to both ends of a range, as far as the device goes.
pub fn Bands.widen(self, range: BandRange, margin: Int) -> BandRange {
  BandRange { first: max(range.first - margin, 0), last: min(range.last + margin, @count - 1) }
}

// Returns the bands that are within the distance of one, including itself.
pub fn Bands.near(self, band: Int) -> BandRange {
  @widen(BandRange { first: band, last: band }, @distance)
}

// Changes which of a band's rows are held, and adds or reclaims the guards around them.
pub fn Bands.set_held(self, edit memory: [u8], band: Int, banks: Banks) {
  var guard_rows = @guard_rows(memory) + @held(memory, band).count_ones() - banks.count_ones()
  memory.store_le64(@held_at + band * 8, banks)

  near = @near(band)
  for other in near.first..=near.last {
    covered = @held_near(memory, other)
    guard_rows += covered.count_ones() - @covered(memory, other).count_ones()
    memory.store_le64(@covered_at + other * 8, covered)
  }

  memory.store_le32(@guard_rows_at, u32(guard_rows))
}

fn Bands.held_near(self, memory: [u8], band: Int) -> Banks {
  near = @near(band)
  var banks: Banks = 0
  for other in near.first..=near.last { banks |= @held(memory, other) }
  banks
}
