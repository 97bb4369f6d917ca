# Notes

## Rules that must always hold
1. No row with my data is within the distance of a row with anyone else's in the same bank, or shared with anyone. The bookkeeping is someone else.
2. My block is mine alone. It overlaps no other, and keeps what I wrote, whatever is done to any other block. Only I can free or resize it, unless the host evicts me.
3. After a resize I have one block of the new size in place of the old one, with the old contents up to the smaller of the two sizes.
4. After I'm evicted, nothing of mine is left in the device's blocks or rows.
5. If my block fits in rows that I already have, it goes there, whatever my limit is. That goes for a block that grows, too.
6. A guard row holds nothing: no block, no bookkeeping, and nothing left of a freed block.
7. The count of guard bytes is exact, and guards that nobody needs any more are given back at once.
8. The local check says that a placement is safe exactly when it is.
9. My account is exact, and nothing that another tenant does changes it.
10. No call ever raises my footprint to more than my limit.
11. However quick the refusal, I'm refused for lack of room only if no place is safe, and for my limit only if no place is allowed.
12. A refused call changes nothing, not even the answer to a later call, except that it may leave a note in the bookkeeping's own bytes.
13. Getting at my block's bytes is quick, whatever its size.

## Other rules
- A tenant's rows aren't kept apart from each other, so a tenant can disturb its own data. Nor are the bookkeeping's.
- The bookkeeping is at offset 0 and never changes size, and its guards count in `guard_bytes`.
- Bytes are wiped when they're freed, and aren't cleared a second time when a block gets them.
- Every call that can refuse a tenant refuses an unknown one with `:unknown_tenant`, before it looks at anything else. `allocate` then refuses a size of 0 or less with `:bad_size`.
- Room that a territory leaves to grow into isn't reserved, and isn't counted as guards or in a footprint.
