# guardrows
This package is a memory allocator for a program that holds data for several parties who mustn't harm each other. Those parties are its *tenants*, and your program is the *host*.

It manages a *device*, which is memory that's divided into *banks* of numbered *rows*. Heavy use of one row can disturb the rows beside it in the same bank, and consecutive addresses are scattered among the banks. You give the allocator that mapping and a *distance*. It hands out blocks at ordinary offsets, and leaves at least that many empty *guard rows* between any two tenants in a bank. Its own tables, the *bookkeeping*, are in the device too, and are guarded like another tenant. The host can see what each tenant has, limit how much it ties up, and evict it.

## Getting started
Run these commands in an empty folder, with the path of this package's folder in place of DIR:

```sh
stet new . tool empty
stet add DIR local/guardrows
```

Then replace src/main.stet with this:

```stet
import local/guardrows { Allocator, Device }

fn main() {
  // This device has 16 MiB, in which every 256 bytes go to another bank.
  device = Device.striped(banks: 8, rows: 256, row_bytes: 8192, stripe_bytes: 256)
  var heap = Allocator.new(device, distance: 2, tenants: 10)

  offset = heap.allocate(tenant: 3, size: 100)
  if edit heap.block(3, offset) is some(bytes) { bytes[..5].copy_from("hello") }

  Console.print("safe for tenant 3: {heap.is_safe(3, offset, 100)}")
  Console.print("safe for tenant 4: {heap.is_safe(4, offset, 100)}")
  Console.print("{heap.guard_bytes()} bytes are spent on guards")

  // The block keeps its contents, but it may move, so use the offset that's returned.
  resized = heap.resize(3, offset, 1000)
  heap.free(3, resized)

  // Tenant 5 may tie up 8 rows. A small block takes one, and two guards on each side.
  heap.set_limit(5, 65_536)
  _ = heap.allocate(5, 100)
  Console.print("{heap.account(5).footprint} bytes are tied up")

  // This would take a row and its guards in several banks.
  _ = heap.allocate(5, 4096) catch :over_limit { Console.print("tenant 5 is at its limit") }
  Console.print("{heap.evict(5)} block was evicted")
}
```

`stet run` now prints:

```text
safe for tenant 3: true
safe for tenant 4: false
147456 bytes are spent on guards
40960 bytes are tied up
tenant 5 is at its limit
1 block was evicted
```

A program that writes to a block has to keep the allocator's claims too, so your first `stet prove` takes a minute or two. It needs no steps of yours, except as [Writing in a loop](#writing-in-a-loop) says.

## Words
- A *stripe* is a piece of consecutive addresses that the device sends to one bank. In the example it's 256 bytes, so a row is made of 32 stripes that aren't next to each other.
- A *band* is the row with one number in every bank. Each band has one range of consecutive addresses, which is 64 KiB in the example.
- A *holding* is the rows that one tenant has in one band.
- A *territory* is a group of one tenant's rows that lie together, with guards around them. A tenant may have several.
- A tenant's *footprint* is the bytes of the rows that hold its data, and of every row within the distance of those in the same bank. A guard that two tenants share counts in full for both.
- A tenant's *limit* is the most that its footprint may grow to. A tenant starts with none. Lowering a limit frees nothing. A limit reserves nothing either, so the limits may add up to more than the device.
- A place for a block is *safe* if it's free, and none of its rows is within the distance of anyone else's.
- A place is *allowed* if it's safe, and the footprint would then be at most the tenant's limit, or no larger than it was.

To see territories, run `stet run demo/main.stet` in this folder. It draws the rows as tenants come and go, and this is one of its pictures. Each column is a band, each letter is a tenant, # is the bookkeeping, and - is a guard:

    bank 0  ##--AAAA--BBBBBBBB--CCC--.......................
    bank 1  ##--....--BBBBBBBB--CCC--.......................
    bank 2  ##--...--BBBBBBBBB--CCC--.......................
    bank 3  ##--...--BBBBBBBBB--CCCC--......................

## Calls
| Call | What it does |
|-|-|
| `Device.new(rows, row_bytes, bank_masks)` | Describes a device. Bit i of an offset's bank is the parity of `offset & bank_masks[i]`, and its row is `offset / (banks * row_bytes)`. |
| `Device.striped(banks, rows, row_bytes, stripe_bytes)` | Describes one with a typical set of masks, which send each stripe to another bank. |
| `device.locate(offset)` | Returns an offset's bank and row. |
| `Allocator.new(device, distance, tenants)` | Makes the device's memory, which the allocator owns. Tenants are numbered from 0. |
| `allocate(tenant, size)` | Returns a block's offset. Offsets and sizes are multiples of 64, and the size is rounded up. It fails with `:no_room` or `:over_limit`, as [Where a block goes](#where-a-block-goes) says. |
| `free(tenant, offset)` | Wipes and frees a block, or fails with `:not_a_block` if that tenant has none there. |
| `resize(tenant, offset, size)` | Gives a block a new size, rounded up, and returns its offset afterwards. It keeps its contents up to the smaller size, and added bytes are 0. See [Resizing a block](#resizing-a-block). |
| `block(tenant, offset)` | Returns a block's bytes, to read or write, in constant time. `device_memory()` has the whole device, to read. |
| `account(tenant)` | Returns a tenant's `blocks`, their `bytes` as rounded up, the `row_bytes` of its rows, its `footprint` and its `limit`, in constant time. |
| `set_limit(tenant, limit)` | Caps a tenant's footprint at a number of bytes, or removes the cap if that's `none`. A negative one fails with `:bad_limit`. |
| `evict(tenant)` | Wipes and frees all of a tenant's blocks, and returns how many there were. Its limit stays. |
| `guard_bytes()` | Returns the bytes spent on separation, in constant time. `bookkeeping_bytes` is counted apart. |
| `is_safe(tenant, offset, size)` | Makes the *local check*, which says whether a range, real or proposed, is far enough from everyone else. It doesn't say whether the range is free, or within a limit. It reads the owners of `2 * distance + 1` rows for each row under the range. |
| `row_use(bank, row)` | Says whether a row is a tenant's, the bookkeeping's, a guard or *open*, which means empty and not a guard. |

A device can have up to 64 banks and 2^30 rows in all. Banks and row sizes are powers of two, a row is from 64 bytes to 16 MiB, and one row from each bank must add up to at least 4 KiB. The bookkeeping takes about 70 bytes for each row, 44 for each tenant and 0.4% of the device. So `Allocator.new` always refuses rows of 64 bytes, and it spends over half of a device with rows of 128. It takes the whole device from the host's memory, and if the host can't give that much, the program stops.

## Where a block goes
The allocator tries these in order:
1. It puts the block in rows that its tenant already has.
2. It takes new rows beside those, so that the guard just moves out. A small tenant grows along its own banks, and a larger one across all of them.
3. It starts a new territory. A newcomer settles right behind someone's guard, and shares it. A tenant who was hemmed in leaves room for three times what it has, and grows down to its neighbor's guard.

If that place isn't allowed, the block goes to one that is: near the tenant's rows, or else at an end of the device, where a row needs no guard on its outer side, or else anywhere.

A request is refused with `:no_room` if it has no safe place, whatever the limit is. It's refused with `:over_limit` if it has safe places, but none is allowed.

A refused call changes nothing for any later one. Every offset, refusal, account and count is the same as if it had never been made. The bookkeeping may keep a *note* of where it found no room, but that only saves later searches time.

A row is given up with its last block, and so is any guard that only it needed. A block moves only when its tenant resizes it.

## Resizing a block
`resize` first refuses an unknown tenant with `:unknown_tenant`, then an offset where the tenant has no block with `:not_a_block`, and then a size of 0 or less with `:bad_size`.
- **At the same size,** once that's rounded up, nothing changes.
- **A block that shrinks** stays where it is, and is never refused. The bytes that it gives up are wiped and freed.
- **A block that grows** stays where it is, without being copied, if the extra bytes right after it are an allowed place: in the device, in no block, safe, and within the limit. But own rows still come first. If those bytes need a new row, and the whole block fits elsewhere in its tenant's rows, it goes there.
- **Otherwise it moves** to where a new block would go while the old one is still held, so the limit has to allow both, and it never slides into a place that overlaps its old one. The old one is then wiped and freed.

If that new block would be refused, so is the resize, and for the same reason. The exception is a block that only its limit keeps from growing where it is, which gets `:over_limit` even if there's no room elsewhere.

## How much fits
Unless they say otherwise, the figures from here on are for *the 1 GiB device*, which is `Device.striped(16, 8192, 8192, 256)`, with a distance of 2. Its bookkeeping takes 1.3%.

**Some sizes fill a tenant's rows poorly,** because they leave gaps that are too short for another block of that size. This is what one tenant gets if it asks for one size until there's no room. Each block is counted as rounded up to a multiple of 64.

| Block size | How much of its rows is filled |
|-:|-:|
| 2,048 bytes | 100% |
| 2,688 bytes | 91% |
| 1,500 bytes | 76% |
| 2,112 bytes | 53% |

So a larger size can give you more blocks. If you have many of one size, try it first, and compare `bytes` with `row_bytes` in the tenant's account.

**Guards cost most when there are many tenants with few rows each.** In the table under [Speed](#speed), 64 tenants spend about a tenth of the device on them, and 2,048 tenants spend over a third. On an 8 GiB device, the 64 spend under 2%, and the 2,048 spend 21%.

## What's proved, and what's tested
**These rules are proved** for every device, distance and series of calls. They are about the bytes of blocks, and the banks and rows that `device.locate` gives for them.
- **The mapping is the one that you gave.** `locate` follows the masks and sizes that were given to `Device.new`.
- **Tenants are kept apart.** Two bytes of different tenants in one bank are always more than `distance` rows apart. The bookkeeping counts as a tenant, and all of its tables are in its own bytes.
- **A block is its tenant's alone.** It overlaps no other. `block` and `free` work exactly when that tenant has a block at that offset. No call changes another block's bytes, and a write to a block changes nothing outside it.
- **Own rows come first.** If a block fits in rows that have its tenant's data, `allocate` puts it in those rows. `resize` then takes no new row either.
- **A refusal means no safe place.** `allocate` fails with `:no_room` only if no multiple of 64 has enough free bytes that are all safe for the tenant. Otherwise a valid request gets such a place, unless its tenant's limit allows none.
- **Guards hold nothing.** Every byte of a guard row is 0 and in no block, and `free` wipes its block.
- **`guard_bytes` is exact.** It's `row_bytes` for each empty row that's within the distance of a row with data, so a guard is given back as soon as nobody needs it. `row_use` is exact too.
- **`is_safe` is exact.** It's true just when the tenant exists, the range is in the device and isn't empty, and none of its bytes is within the distance of anyone else's.
- **An account is exact.** Its four totals are those of the bytes that the tenant holds, and its limit is the last one set. No call for another tenant changes it, and nor does a write to a block.
- **A limit holds.** `allocate` and `resize` never raise a footprint to more than its limit, and no other call raises one at all. They fail with `:over_limit` only if there's a safe place and none is allowed. A block that has to move is counted in both places, so a resize can be refused though its result would be within the limit.
- **A resize keeps what was written.** The tenant has one block of the new size in place of the old one, with the old contents up to the smaller size, and then zeros. The bytes that it gave up are 0 and nobody's, and every other block is as it was. It stays, moves to an allowed place or is refused by the rules in [Resizing a block](#resizing-a-block).
- **A refusal harms nothing that you have.** A refused `allocate` or `resize` changes no block, row or account, and no byte outside the bookkeeping. That later blocks then go to the very same places is only tested.
- **An eviction is complete.** It returns the number of the tenant's blocks, and leaves all of their bytes 0 and nobody's. The tenant has no rows, and keeps its limit. Everyone else has the same blocks, with the same contents.
- **No memory is asked of the host's heap** by `allocate`, `free`, `resize`, `account`, `set_limit` or `evict`. The system may still give the device its pages only when they're first written, so wiping or moving a block can raise the memory that the program uses.

**The proofs only cover calls that return.** It isn't proved that a call never panics, or that it ends, or how long it takes. The proofs also take it that memory changes only when this package or a block's tenant writes it. They don't cover a disturbed bit, whether in a guard row or in the bookkeeping.

**Some things are checked as a call runs,** and it would panic if one were false. Those are its indexes and arithmetic, that a band has a slot for another holding, and that an open row has room for a stripe. The search is proved to propose only free bytes in safe rows, and `allocate` checks both again.

**These are only tested:**
- Calls return. tests/rules.tests holds random steps to a plain version of the rules, on random masks and distances, and test/large.stet fills devices with the largest rows, the most banks and a million tenants.
- A refused call changes no later answer. tests/refusals.tests makes random calls with and without refusals, and core/search.tests holds each search to the answer that it gives with no notes.
- A block goes where it would with no limit, whenever that's allowed. That's proved of the function that chooses, but only tested of `allocate`.
- A resized block moves to the very place that a new one would get.
- Territories grow before new ones start, and neighbors share guards. When a tenant's rows have no room, the choice among safe places is a heuristic, and doesn't always need the fewest guards.
- Impossible devices and setups are refused, and the accepted masks give every row `row_bytes` bytes. The size of the bookkeeping is only tested too, and so are the masks that `Device.striped` picks.
- A repeated `:no_room` costs at most a few times as much as making the local check on every row. test/search_time.stet times that on random devices, distances and layouts, and fails at 50 times.
- A refusal at a limit takes under a millisecond on average, with 64 tenants at limits of 8 MiB, and for a tenant with 190 single rows. test/limit_time.stet times both, and compares a large limit with a small one on random devices.
- A tenant at a limit of up to 4 GiB can be refused, free a block and allocate again in under 0.1 ms. test/cache_time.stet times that.
- An eviction's time doesn't go by the size of the device. test/eviction_time.stet times that.
- A write or a small resize takes at most ten times as long on a block of 256 MiB as on one of 4 KiB. test/block_time.stet times both, and random sizes and places too.

## Speed
In this folder, `stet build bench/main.stet -o tmp/bench && tmp/bench` fills three quarters of the 1 GiB device, with the tenants in random order, and then replaces random blocks. Freeing includes wiping. A slower machine may take up to three times as long as the times here.

| Tenants | Blocks | Allocate | Free and allocate | Check | Guards when filled, and after replacing |
|-:|-|-:|-:|-:|-|
| 1 | 64 to 256 B | 0.2 µs | 1.4 µs | 15 ns | under 0.1% of the device |
| 64 | 64 to 256 B | 0.3 µs | 1.3 µs | 20 ns | 7%, 7% |
| 64 | 64 B to 16 KiB | 0.4 µs | 1.9 µs | 170 ns | 10%, 11% |
| 8 | 64 KiB to 1 MiB | 4 µs | 34 µs | 900 ns | 1%, 9% |
| 2048 | 64 to 256 B | 0.4 µs | 2.0 µs | 25 ns | 36%, 35%, and the device is full at 61% |

Getting at a block takes 10 to 20 ns, whatever its size. A resize that stays takes about as long as allocating or freeing the difference, which is 0.1 µs for 64 bytes, on a block of any size. A move is an allocation, a copy and a free.

An eviction reads only the bands where its tenant has rows, and takes about as long as freeing its blocks in the order of their offsets. For 64-byte blocks that's 0.2 µs each, or 3 µs with 1 MiB rows.

A refusal's time doesn't go by the size of the limit. A tenant that uses its limit as a cache of 4 KiB blocks is refused, frees one and allocates again in about 5 µs, at any limit from 8 MiB to 4 GiB. With 64 tenants at limits of 8 MiB, refusing a block of 64 bytes to 1 MiB takes 5 to 15 µs on average.

## Rare slow cases
Three things make calls slower than the table shows:
- **A long distance.** An `allocate` or `resize` that gains a row takes time in proportion to the square of the distance, if the tenant's territory is at least that many bands high. That's about 20 ms at a distance of 1000, or from 15 to 50 ms by the machine, and 1.3 ms at 256. Nearly all of it is the search for the row, so a lower territory is quicker: 0.4 ms for one of 8 MiB at 1000. Releasing a row there takes 0.3 ms. slow/distance_time.stet checks the time for a gain.
- **Large rows.** A search reads through one row from every bank. With 16 banks and 1 MiB rows, a small block takes about 30 µs.
- **Many long gaps.** Free gaps of 32 or more rows in every bank are measured again by each search that they're too short for. On an 8 GiB device with a thousand gaps of 2 MiB, a larger block takes about 2 ms.

The first refusal at a limit after a large territory is filled or freed from may read that territory once, which takes about 1 ms for 256 MiB. A refusal at a limit also takes longer in these cases:
- **Scattered rows.** The time goes by how many separate places beside the tenant's rows have room for the block. A tenant with 190 single rows, all far apart, is refused in 0.1 ms on average, and 0.7 ms for the worst size that was found. One with 1,100 thin territories, a few rows apart, takes up to 8 ms.
- **A long distance, or a huge block.** A refusal takes 35 to 140 ms at a distance of 1000. It also goes by the size of the block, and takes up to 10 ms for one of 256 MiB.
- **A fragmented device.** If the limit would allow the block in open space, but the open space that's left is all the wrong shape, all of that space is read.

## Writing in a loop
A loop that writes to a block is proved as it stands if the allocator is in a variable, a record, a Box, an array, a List or a Map. It isn't if the allocator is in an optional, a variant or a Deque, since the prover loses track of which bytes the loop writes. `stet prove` then says that one of this package's claims isn't proved, and asks for an `invariant`. The prover might also give up on a long function with many allocators. In each case, move the loop to a function that's given just the bytes:

```stet
fn write(edit bytes: [u8], text: Str) {
  for i, byte in text.bytes { bytes[i] = byte }
}

pub fn put_in_spare(edit spare: Allocator?, text: Str) {
  edit heap = spare else return
  at = heap.allocate(0, text.size)
  if edit heap.block(0, at) is some(bytes) { write(edit bytes, text) }
}
```

## Changing the package
Start reading at guardrows.stet, which has the calls, and then at core/search.stet. `stet doc FILE --code` prints a file without its proofs.

| File | What it does |
|-|-|
| core/search.stet | It chooses where a block goes, with core/openings.stet for a new territory. |
| core/allowed.stet | It finds another place if a limit rules that one out, with core/prices.stet for what a place adds to a footprint. |
| core/places.stet | It judges whether a given place is safe, or is in a tenant's own rows. |
| core/blocks.stet | It adds and removes blocks, and keeps the promise that core/notes.stet makes about the notes. |
| core/books.stet | It holds the bookkeeping's tables, and keeps them in step. |

The claims are on the calls in guardrows.stet, and in rules.stet, which also defines their words. proved.stet has those about writes, and the lemmas are in core/proofs/. NOTES.md lists the rules that must always hold.

A change has to pass `stet prove --thorough` and `stet test --thorough --scripts`. After changing a claim, a proof or an example here, also run slow/importer.sh. It checks that a program that imports the package can prove the examples, prints what's shown above, and can be released with a list of allocators.
