fn twelve_bands(distance: Size) -> (Bands, List<u8>) {
  var layout = Layout.new()
  bands = Bands.new(edit layout, Device.striped(8, 12, 512, 64), distance)
  (bands, List.filled(layout.size, u8(0)))
}

test "a shared guard is counted once, and stays until both neighbors have gone" {
  (bands, empty) = twelve_bands(2)
  var memory = copy empty
  bands.set_held(edit memory, 4, 1)
  expect bands.guard_rows(memory) == 4
  bands.set_held(edit memory, 7, 1)
  expect bands.guard_rows(memory) == 6
  bands.set_held(edit memory, 4, 0)
  expect bands.guard_rows(memory) == 4
  bands.set_held(edit memory, 7, 0)
  expect memory == empty
}

type Band = Int where 0 <= it < 12

test "the guards are the empty rows near a held one" (changes: List<(Band, u8)>) {
  distance = each(0, 1, 3, 20)
  (bands, empty) = twelve_bands(distance)
  var memory = copy empty, held = [u8(0); 12]
  for (band, banks) in changes {
    bands.set_held(edit memory, band, banks)
    held[band] = banks
  }

  var guards = 0
  for bank in 0..8 {
    rows = List.filled_by(12, row => row).filter(row => ((held[row] >> bank) & 1) == 1)
    for row in 0..12 {
      if not rows.has(row) and rows.any(other => (other - row).abs() <= distance) { guards += 1 }
    }
  }

  expect bands.guard_rows(memory) == guards
}
