# Reviews

## 2027-01-09, at 171eb7f

"The 1 GiB device" is README.md's: `Device.striped(16, 8192, 8192, 256)`, with a distance of 2.

### Bugs
**1. A refused resize changes what later calls do.** Take `Device.striped(4, 64, 4096, 4096)`, with a distance of 2, 3 tenants and no limits.

| Call | Without the refused call | With it |
|-|-|-|
| `allocate(0, 5120)`, `allocate(0, 3584)`, `allocate(0, 1024)` | 65,536, 81,920, 70,656 | the same |
| `resize(0, 70656, 1048576)` | not made | `:no_room` |
| `resize(0, 81920, 512)` | 81,920 | 81,920 |
| `allocate(0, 5632)` | 82,432 | **71,680** |
| `account(0).footprint` | 49,152 | **65,536** |
| `guard_bytes()` | 49,152 | **61,440** |

The two columns should agree, since the ticket and NOTES.md's rule 12 say that a refused resize changes nothing. Here it costs the tenant a third more footprint. With its limit then set to its footprint, `resize(0, 81920, 1024)` moves in the first and stays in the second. A refused `allocate(0, 1048576)` has the same effect. README.md said that a refusal may leave notes in the bookkeeping, but not that they change answers. It's rare, showing in 2 of 3,000 random runs of 300 steps, and both places are safe.

**2. `block` takes time in proportion to the block's size, so small writes to large blocks take minutes.** On the 1 GiB device, tenants 0 and 1 each allocate 256 MiB. They take turns to write one byte, by `if edit heap.block(tenant, offset) is some(bytes) { bytes[i % 4096] = 1 }`, 3 million times in all. That took **124 s**, and the same writes to blocks of 4 KiB took 0.06 s. They should take about as long, since the work is the same. `block` is the only way to write, tenants who take turns have to call it each time, and README.md gives no cost for it. Growing one block by 64 bytes at a time to 256 MiB is slow too, at 82 s though it never moves, but README.md does give that cost for each call.

### Gaps, for the owner to decide
- **A neighbor can stop a buffer well short of its limit.** On the 1 GiB device with a limit of 8 MiB, grow a block by 64 KiB at a time to 5 MiB. Tenant 1 then allocates 1 MiB, which goes right behind its guard. The next resize is `:over_limit`, with a footprint of 5.5 MiB and the device nearly empty, since a move counts both blocks. The ticket asks for that, but it's the trouble that the ticket set out to cure.
- **A block never slides into free room just below it.** With one bank of 64 rows of 4,096 bytes, allocate 25 rows and then 34, and free the first. Growing the second by 64 bytes is `:no_room`, with 25 rows free beside it.
- **A block can move though the bytes after it are free, safe and within the limit,** where the ticket has it stay. On that same bank, allocate 4,032 bytes and then 64, and free the first. Resizing the second to 128 moves it from 24,512 to 24,384. This is NOTES.md's first open question.
- **The host's pages are taken late.** On Linux, making the 1 GiB device and allocating 512 MiB left 13 MiB resident. Shrinking that block to 64 bytes raised it to 519 MiB. So a host that's short of memory could be stopped in a `resize`, a `free` or an `evict`, and not in `Allocator.new`. I didn't run a host out of memory.
- **A refusal at a limit can take longer than README.md's figures** of 6 ms and 20 ms. These are on the 1 GiB device, for a tenant that has one block of 8 MiB. Refusing 256 MiB took 18 ms at a limit of 277,078,016, and 0.4 s at a distance of 50 and a limit of 289,824,768. Refusing 4,096 bytes took 60 ms at a distance of 1000 and a limit of 270,630,912. The slowest call in the random runs was a refusal of 399 bytes, at 0.8 s, with 64 banks of 1 MiB rows and irregular masks.

### What else was tried, and found nothing
- 1,800 random devices of 256 MiB to 1 GiB, with 1 to 64 banks, rows of 256 bytes to 1 MiB, striped and irregular masks, distances up to 31 and up to 256 tenants. Each had up to 20,000 allocations, frees, resizes, limits and evictions. None panicked or hung, and every guard came back.
- 5,832 combinations of extreme tenants, offsets, sizes and limits, on the calls that take them and on the constructors.
- From 1 to 64 buffers growing in turn to 256 MiB in all, for one tenant and for one each. The slowest took 5 s.
- Limits just under a block's price, with DDR4-like masks as well. bench/, demo/ and test/limit_time.stet give about what README.md says.

## 2027-01-09, second review, at 36997cf

This one looked where the first didn't: at long runs of ordinary work, at how much fits, at devices over 4 GiB, and at programs that import the package. The code hasn't changed since the first. "The 1 GiB device" is as above. I saw no wrong offset, lost data or panic.

### Bugs
**1. A tenant that works at a large limit takes minutes where a second would do.** On the 1 GiB device with 2 tenants, set tenant 0's limit, and `allocate(0, 4096)` until it's refused. Then use it as a cache, 100,000 times over: `allocate(0, 4096)`, and when that's refused, free the oldest block and allocate again.

| Limit | Refusal | Each round | 100,000 rounds |
|-|-|-:|-:|
| none, so the device is full | `:no_room` | 0.004 ms | 0.4 s |
| 8 MiB | `:over_limit` | 0.03 ms | 2.8 s |
| 512 MiB | `:over_limit` | 1.8 ms | **177 s** |
| 4 GiB, on the same device with 65,536 rows | `:over_limit` | 18 ms | not run (500 took 9 s) |

The third row should take about as long as the first, since it makes the same calls with half as many blocks. The ticket for limits (commit 09045b9) says that a tenant at its limit who keeps asking mustn't hold up the others, though it sets a figure only for limits of 8 MiB. README.md does say that the time goes by how many bands are near the tenant's rows. But it gives 30 to 60 µs, and its list of longer cases leaves out a large limit. Blocks of 64 to 1,024 bytes that are freed at random are as slow.

**2. An importer that keeps its allocators in a list, and writes to a block in a loop, can't be released.** Add the package to a new tool as slow/importer.sh does, with this as src/main.stet:

```stet
import local/guardrows { Allocator, Device }

fn put(edit heaps: List<Allocator>, which: Int, text: Str) {
  at = heaps[which].allocate(0, text.size)
  edit bytes = heaps[which].block(0, at) else return
  for i, byte in text.bytes { bytes[i] = byte }
}

fn main() {
  var heaps: List<Allocator> = [Allocator.new(Device.striped(8, 256, 8192, 256), 2, 3)]
  put(edit heaps, 0, "hello")
}
```

It should be proved, since README.md says that keeping the allocator's claims "needs no steps of yours". It runs, but `stet prove`, `stet prove --thorough` and `stet release` all fail, with "the claim at deps/local.guardrows/core/accounts.stet:109 isn't proved". `stet prove` says that its search reached its limit, and asks for an `invariant` in the caller's loop. It passes if the loop is moved to a function that takes one `edit Allocator`, or is replaced by `copy_from`.

**3. At a long distance, taking a row costs 100 times what README.md says.** Use the 1 GiB device with one tenant, no limit and a distance of 1000, and allocate 65,536 blocks of 4,096 bytes. Then repeat `allocate(0, 64)` and free that block. Each `allocate` gains one row, which README.md puts at about 0.3 ms. It took **32 ms**, and the `free` took 0.6 ms. The `allocate` took 10 ms at a distance of 512, 2 to 3 ms at 256, and 0.03 ms at 16.

### A gap, for the owner to decide
- **Some sizes leave nearly half of a tenant's rows unused, so larger blocks fit better than smaller ones.** On the 1 GiB device, one tenant allocates one size until it gets `:no_room`. It gets 517,440 blocks of 2,048 bytes (1,010 MiB), but only 266,833 of 2,112 bytes (537 MiB), and then 361,774 of 2,688 bytes (927 MiB). So padding each request by 576 bytes gets it 36% more blocks. With a limit of 8 MiB, blocks of 2,112 bytes come to 4.0 MiB, and those of 1,500 to 5.7 MiB. No rule is broken, but README.md only warns of what guards cost, and they're under 0.1% of the device here.

### What else was tried, and found nothing
- Three devices of 12 GiB: a striped one, one with a mask that uses bit 32, and one with 64 banks of 16 MiB rows. A block of over 4 GiB kept its last byte when it moved. In 1,500 random steps on each, with limits, every block kept its mark and was safe, and every guard came back.
- 540 workloads with no limits, on four devices of 1 GiB, with 1 to 64 tenants: random replacement, a queue, taking and freeing one block, random resizes, and a full device. At distances of 2 and 16, none averaged over 0.1 ms a step. At 256, many took milliseconds, as in bug 3.
- Importers that share an allocator between tasks, keep it in a record, copy one block to another, or fail in the middle of a write. Those are proved with no steps, and slow/importer.sh passes.
