import random
import ./cells { Span }
import ./device { Device, cell_bytes }
import ./helpers { empty_books }

type Busyness = Int where 0 <= it <= 60
type RunSize = Int where 1 <= it <= 400

// There are 6 bands of 128 cells.
test "scans agree with trying each cell" (seed: u32, blocks: Busyness, size: RunSize) {
  var rng = random.new(seed)
  device = Device.striped(4, 6, 2048, 64 << rng.below(6))
  (books, empty) = empty_books(device, distance: 1, owners: 2)
  usable = List.filled_by(6, _ => if rng.chance(0.7) { u64(15) } else { u64(rng.below(16)) })
  var memory = copy empty
  var is_free = List.filled_by(768, cell => {
    place = device.locate(cell * cell_bytes)
    ((usable[place.row] >> place.bank) & 1) == 1
  })

  for _ in 0..blocks {
    cell = rng.below(768)
    if books.cells.is_blocked(memory, cell) { continue }
    books.add_block(edit memory, 1, Span { start: cell, end: cell + 1 })
    is_free[cell] = false
  }

  // The size of the run that starts at each cell, and of the one that ends before it.
  var ahead = [0; 769], behind = [0; 769]
  for cell in 0..768 {
    if is_free[cell] { behind[cell + 1] = behind[cell] + 1 }
    if is_free[767 - cell] { ahead[767 - cell] = ahead[768 - cell] + 1 }
  }

  rule: ProofOnly<Rule> = proof_only(:listed(usable))
  for cell in [0, 128, 768, rng.below(768), rng.below(768)] {
    expect run_end(books, memory, cell, size, at => usable[at], rule)
      == cell + min(ahead[cell], size)
    expect run_start(books, memory, cell, size, at => usable[at], rule)
      == cell - min(behind[cell], size)
  }

  for band in 0..6 {
    first = max(band * 128 - size + 1, 0)
    lowest = ahead[first..band * 128 + 128].find_where(run => run >= size).map(at => first + at)
    match scan_band(books, memory, band, size, at => usable[at], rule) {
      :fits_at(start) => expect lowest == start
      :too_short(shortfall) => {
        cells = List.filled_by(128, at => band * 128 + at).filter(cell => is_free[cell])
        expect lowest is none
        expect shortfall.longest == (cells.map(cell => behind[cell] + ahead[cell]).max() else 0)

        // It takes in the runs that cross the band's ends, so that they needn't be measured again.
        (low, high) = (band * 128, band * 128 + 128)
        expect shortfall.start == if is_free[low] { low - behind[low] } else { low }
        expect shortfall.end == if is_free[high - 1] { high + ahead[high] } else { high }
      }
    }
  }
}
