# Reviews

## 2027-01-09, at 171eb7f

"The 1 GiB device" is README.md's: `Device.striped(16, 8192, 8192, 256)`, with a distance of 2.

### Bugs
**1. A refused resize changes what later calls do.** Take `Device.striped(4, 64, 4096, 4096)`, with a distance of 2, 3 tenants and no limits.

| Call | Without the refused call | With it |
|-|-|-|
| `allocate(0, 5120)`, `allocate(0, 3584)`, `allocate(0, 1024)` | 65,536, 81,920, 70,656 | the same |
| `resize(0, 70656, 1048576)` | not made | `:no_room` |
| `resize(0, 81920, 512)` | 81,920 | 81,920 |
| `allocate(0, 5632)` | 82,432 | **71,680** |
| `account(0).footprint` | 49,152 | **65,536** |
| `guard_bytes()` | 49,152 | **61,440** |

The two columns should agree, since the ticket and NOTES.md's rule 12 say that a refused resize changes nothing. Here it costs the tenant a third more footprint. With its limit then set to its footprint, `resize(0, 81920, 1024)` moves in the first and stays in the second. A refused `allocate(0, 1048576)` has the same effect. README.md said that a refusal may leave notes in the bookkeeping, but not that they change answers. It's rare, showing in 2 of 3,000 random runs of 300 steps, and both places are safe.

**2. `block` takes time in proportion to the block's size, so small writes to large blocks take minutes.** On the 1 GiB device, tenants 0 and 1 each allocate 256 MiB. They take turns to write one byte, by `if edit heap.block(tenant, offset) is some(bytes) { bytes[i % 4096] = 1 }`, 3 million times in all. That took **124 s**, and the same writes to blocks of 4 KiB took 0.06 s. They should take about as long, since the work is the same. `block` is the only way to write, tenants who take turns have to call it each time, and README.md gives no cost for it. Growing one block by 64 bytes at a time to 256 MiB is slow too, at 82 s though it never moves, but README.md does give that cost for each call.

### Gaps, for the owner to decide
- **A neighbor can stop a buffer well short of its limit.** On the 1 GiB device with a limit of 8 MiB, grow a block by 64 KiB at a time to 5 MiB. Tenant 1 then allocates 1 MiB, which goes right behind its guard. The next resize is `:over_limit`, with a footprint of 5.5 MiB and the device nearly empty, since a move counts both blocks. The ticket asks for that, but it's the trouble that the ticket set out to cure.
- **A block never slides into free room just below it.** With one bank of 64 rows of 4,096 bytes, allocate 25 rows and then 34, and free the first. Growing the second by 64 bytes is `:no_room`, with 25 rows free beside it.
- **A block can move though the bytes after it are free, safe and within the limit,** where the ticket has it stay. On that same bank, allocate 4,032 bytes and then 64, and free the first. Resizing the second to 128 moves it from 24,512 to 24,384. This is NOTES.md's first open question.
- **The host's pages are taken late.** On Linux, making the 1 GiB device and allocating 512 MiB left 13 MiB resident. Shrinking that block to 64 bytes raised it to 519 MiB. So a host that's short of memory could be stopped in a `resize`, a `free` or an `evict`, and not in `Allocator.new`. I didn't run a host out of memory.
- **A refusal at a limit can take longer than README.md's figures** of 6 ms and 20 ms. These are on the 1 GiB device, for a tenant that has one block of 8 MiB. Refusing 256 MiB took 18 ms at a limit of 277,078,016, and 0.4 s at a distance of 50 and a limit of 289,824,768. Refusing 4,096 bytes took 60 ms at a distance of 1000 and a limit of 270,630,912. The slowest call in the random runs was a refusal of 399 bytes, at 0.8 s, with 64 banks of 1 MiB rows and irregular masks.

### What else was tried, and found nothing
- 1,800 random devices of 256 MiB to 1 GiB, with 1 to 64 banks, rows of 256 bytes to 1 MiB, striped and irregular masks, distances up to 31 and up to 256 tenants. Each had up to 20,000 allocations, frees, resizes, limits and evictions. None panicked or hung, and every guard came back.
- 5,832 combinations of extreme tenants, offsets, sizes and limits, on the calls that take them and on the constructors.
- From 1 to 64 buffers growing in turn to 256 MiB in all, for one tenant and for one each. The slowest took 5 s.
- Limits just under a block's price, with DDR4-like masks as well. bench/, demo/ and test/limit_time.stet give about what README.md says.
