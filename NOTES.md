# Notes

## Open questions about the spec
- **Is a row exactly `distance` away "within" the distance?** It's taken to be, which is the safer reading. Two tenants always have at least `distance` empty rows between them.
- **What does the mapping look like?** The spec doesn't say. The caller gives it in the form that real memory has: each bit of the bank is the parity of some bits of the address, and the row is the address's high bits.
- **Is an empty row a guard if only one tenant is near it?** It's counted as one, since no other tenant can have it. The tenant beside it may still grow into it, and then it's no longer a guard.
- **Should the bookkeeping be kept apart from itself?** The spec makes it one tenant, so its rows are side by side. But any tenant can make the allocator use those rows heavily, by allocating and freeing in a loop. Guards between them would make it take `distance + 1` times as many rows.
- **Should a tenant be limited in how much it can tie up?** It isn't, and blocks never move. With a distance of 2, a tenant who keeps 64 bytes in every fifth row shuts everyone else out of a 1 GiB device, with 1.6 MiB of blocks. A limit would have to count rows and guards, and not bytes.
- **Should `allocate` clear a block?** It doesn't, since `free` wipes. If a guard row had been disturbed, its next tenant would see the flipped bits. Clearing would write each block twice.

## Rules that must always hold
1. No row with my data is within the distance of a row with anyone else's in the same bank, or shared with anyone. The bookkeeping is someone else.
2. My block is mine alone. It overlaps no other, keeps what I wrote, and only I can free it.
3. If my block fits in rows that I already have, it goes there.
4. A guard row holds nothing: no block, no bookkeeping, and nothing left of a freed block.
5. The count of guard bytes is exact, and guards that nobody needs any more are given back at once.
6. I'm refused only if there's no safe place for my block, and a refusal changes no block, row or count.
7. The local check says that a placement is safe exactly when it is.

## Other rules
- A tenant's rows aren't kept apart from each other, so a tenant can disturb its own data.
- The rows at either end of a bank need no guard on their outer side.
- A distance of 0 leaves no guards, but tenants still never share a row.
- The bookkeeping is at offset 0, never changes size, and its guards count in `guard_bytes`.
- A size of 0 or less is refused with `:bad_size`, and an unknown tenant with `:unknown_tenant`. For those, `is_safe` is false.
- `is_safe` is only about distance. It doesn't say whether the range is free.
- Room that a territory leaves to grow into isn't reserved, and isn't counted as guards.
