# guardrows
An allocator that keeps different tenants' data apart by empty memory rows. In the device that it manages, heavy use of one row can disturb the rows beside it, and consecutive addresses are scattered among banks. You give it that mapping and a distance. It hands out ordinary offsets, and leaves that many empty *guard rows* between any two tenants in a bank. Its own bookkeeping is in the device too, and is guarded like another tenant.

Add it with `stet add DIR local/guardrows`, where DIR is this folder.

```stet
import local/guardrows { Allocator, Device }

fn main() {
  // 16 MiB, in which every 256 bytes go to another bank.
  device = Device.striped(banks: 8, rows: 256, row_bytes: 8192, stripe_bytes: 256)
  var heap = Allocator.new(device, distance: 2, tenants: 10)

  offset = heap.allocate(tenant: 3, size: 100)
  if edit heap.block(3, offset) is some(bytes) { bytes[..5].copy_from("hello") }

  Console.print("{heap.is_safe(3, offset, 100)} {heap.is_safe(4, offset, 100)}")  // true false
  Console.print("{heap.guard_bytes()} bytes are spent on guards")
  heap.free(3, offset)
}
```

| Call | What it does |
|-|-|
| `Device.new(rows, row_bytes, bank_masks)` | Describes a device. Bit i of an offset's bank is the parity of `offset & bank_masks[i]`, and its row is `offset / (banks * row_bytes)`. |
| `Device.striped(banks, rows, row_bytes, stripe_bytes)` | Describes one with a typical set of masks. |
| `device.locate(offset)` | Returns an offset's bank and row. |
| `Allocator.new(device, distance, tenants)` | Makes the device's memory, which the allocator owns. Tenants are numbered from 0. |
| `allocate(tenant, size)` | Returns a block's offset. Offsets and sizes are multiples of 64, and the size is rounded up. It fails with `:no_room` only if there's no safe place. |
| `free(tenant, offset)` | Wipes and frees a block, or fails with `:not_a_block` if that tenant has none there. |
| `block(tenant, offset)` | Returns a block's bytes, to read or write. `device_memory()` has the whole device, to read. |
| `guard_bytes()` | Returns the bytes spent on separation, in constant time. `bookkeeping_bytes` is counted apart. |
| `is_safe(tenant, offset, size)` | The local check, for a real or proposed placement. It reads the owners of `2 * distance + 1` rows for each row under the range. |
| `row_use(bank, row)` | Says whether a row is open, a guard, the bookkeeping's or a tenant's. |

A device can have up to 64 banks and 2^30 rows in all. Banks and row sizes are powers of two, a row is from 64 bytes to 16 MiB, and one row from each bank must add up to at least 4 KiB.

`stet build demo/main.stet -o tmp/demo && tmp/demo` draws the rows as tenants come and go. Here # is the bookkeeping, and - is a guard:

    bank 0  ##--AAAA--BBBBBBBB--CCC--.......................
    bank 1  ##--....--BBBBBBBB--CCC--.......................
    bank 2  ##--...--BBBBBBBBB--CCC--.......................
    bank 3  ##--...--BBBBBBBBB--CCCC--......................

## Where a block goes
1. In rows that its tenant already has.
2. In new rows beside those, so that the guard just moves out. A small tenant grows along its own banks, and a larger one across all of them.
3. In a new territory. A newcomer settles right behind someone's guard, and shares it. A tenant who was hemmed in leaves room for three times what it has, and grows down to its neighbor's guard.

A row is given up with its last block, and so is any guard that only it needed. Blocks never move. core/search.stet is the place to start reading.

## Speed and space
`stet build bench/main.stet -o tmp/bench && tmp/bench` fills three quarters of a 1 GiB device, with the tenants in random order, and then replaces random blocks. The device has 16 banks and 8 KiB rows, the distance is 2, and the bookkeeping takes 1.3%. Freeing includes wiping.

| Tenants | Blocks | Allocate | Free and allocate | Check | Guards when filled, and after replacing |
|-:|-|-:|-:|-:|-|
| 1 | 64 to 256 B | 0.3 µs | 1.7 µs | 30 ns | under 0.1% of the device |
| 64 | 64 to 256 B | 0.3 µs | 1.4 µs | 30 ns | 7%, 7% |
| 64 | 64 B to 16 KiB | 0.4 µs | 2.5 µs | 260 ns | 9%, 12% |
| 8 | 64 KiB to 1 MiB | 7 µs | 75 µs | 900 ns | 1%, 9% |
| 2048 | 64 to 256 B | 0.5 µs | 1.8 µs | 30 ns | 36%, 35%, and the device is full at 61% |

Guards cost most when there are many tenants with few rows each. On an 8 GiB device, the 64 tenants spend under 2% on them, and the 2048 spend 21%.

## What's proved, and what's tested
**Proved,** about one bank's table of row owners (core/owners.stet):
- The local check passes a row exactly when no other owner has a row within the distance.
- Giving a row to an owner, or releasing it, changes no other row's owner, and keeps at least `distance` rows between different owners.

It's also proved that `allocate` and `free` take no memory from the host's heap.

**Checked on every call.** Separation holds because each row that a tenant gains is put through the local check first. If the search ever proposed an unsafe row, `allocate` would panic. Indexes and arithmetic are also checked as they run.

**Only tested,** against a plain version of the rules, on random devices and steps (tests/rules.tests):
- The mapping, and finding the rows under a block or a range. Both separation and `is_safe` rely on that.
- Blocks don't overlap, keep their contents, and can only be freed by their tenant.
- A tenant's own rows are used first, and a block is refused only if there's no safe place.
- Guard rows hold nothing, and `guard_bytes` is exact.

Sharing guards, and how few are needed, are tested by examples. The choice of place is a heuristic, and doesn't always need the fewest guards.
