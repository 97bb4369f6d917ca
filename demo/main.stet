// Three tenants share a small device. Each picture has a line for each bank and a character for
// each row: # is the bookkeeping, a letter is a tenant, - is a guard and . is open.

import guardrows { Allocator, Device }

const ann = 0
const bob = 1
const cy = 2
const letters = "ABC"

fn show(title: Str, heap: Allocator) {
  Console.print("{title}: {heap.guard_bytes() / 1024} KiB of guards")
  for bank in 0..heap.device.banks {
    var line = "  bank {bank}  "
    for row in 0..heap.device.rows {
      line.add(match heap.row_use(bank, row) {
        :bookkeeping => "#"
        :tenant(tenant) => letters[tenant..tenant + 1]
        :guard => "-"
        :open => "."
      })
    }

    Console.print(line)
  }
}

fn main() {
  device = Device.striped(banks: 4, rows: 48, row_bytes: 4096, stripe_bytes: 1024)
  var heap = Allocator.new(device, distance: 2, tenants: 3)

  note = heap.allocate(ann, 100)
  if edit heap.block(ann, note) is some(bytes) { bytes[..5].copy_from("hello") }
  show("Ann's first block takes one row", heap)

  for _ in 0..15 { _ = heap.allocate(ann, 1024) }
  show("She fills it, and then grows along its bank", heap)

  pictures = List.filled_by(4, _ => heap.allocate(bob, 32_768))
  _ = heap.allocate(cy, 50_000)
  show("Bob and Cy need every bank, and share their neighbors' guards", heap)

  for offset in pictures[..3] { heap.free(bob, offset) }
  show("Bob shrinks", heap)

  heap.free(bob, pictures[3])
  show("Bob leaves", heap)

  place = device.locate(note)
  Console.print("Ann's first block is at offset {note}, in row {place.row} of bank {place.bank}.")
  Console.print("Safe for Ann: {heap.is_safe(ann, note, 100)}")
  Console.print("Safe for Bob: {heap.is_safe(bob, note, 100)}")
}
