# Notes

## Open questions
- `device_memory()` shows the bookkeeping's own bytes too, and a refusal may leave a note there of where it found no room. Rule 13 is read as covering every other answer, and not those bytes. Without the notes, a repeated refusal would search again from scratch. Is that wanted?

## Rules that must always hold
1. No row with my data is within the distance of a row with anyone else's in the same bank, or shared with anyone. The bookkeeping is someone else.
2. My block is mine alone. It overlaps no other, keeps what I wrote, and only I can free it, unless the host evicts me.
3. If my block fits in rows that I already have, it goes there, whatever my limit is. That goes for a block that grows, too.
4. A guard row holds nothing: no block, no bookkeeping, and nothing left of a freed block.
5. The count of guard bytes is exact, and guards that nobody needs any more are given back at once.
6. However quick the refusal, I'm refused for lack of room only if there's no safe place for my block.
7. The local check says that a placement is safe exactly when it is.
8. No call ever raises my footprint to more than my limit, and I'm refused for my limit only if no place is allowed.
9. My account is exact, and nothing that another tenant does changes it.
10. After an eviction, nothing of that tenant's is left in the device's blocks or rows, and everyone else's data is as it was.
11. After a resize I have one block of the new size in place of the old one, and it keeps what I wrote, up to the smaller of the two sizes.
12. No resize changes any other block.
13. A refused call changes nothing, not even the answer to a later call.
14. Getting at my block's bytes is quick, whatever its size.

## Other rules
- A row that's exactly `distance` away is within the distance, so two tenants always have at least `distance` empty rows between them.
- An empty row is a guard even if only one tenant is near it. That tenant may still grow into it.
- A tenant's rows aren't kept apart from each other, so a tenant can disturb its own data. Nor are the bookkeeping's.
- The rows at either end of a bank need no guard on their outer side.
- A distance of 0 leaves no guards, but tenants still never share a row.
- The bookkeeping is at offset 0, never changes size, and its guards count in `guard_bytes`. It includes the accounts and limits.
- `free`, `evict` and `resize` wipe the bytes that they free, and those aren't cleared a second time when a block gets them.
- A size of 0 or less is refused with `:bad_size`, and an unknown tenant with `:unknown_tenant`. For those, `is_safe` is false.
- A negative limit is refused with `:bad_limit`. An unknown tenant is refused before anything else is looked at.
- `is_safe` is only about distance. It doesn't say whether the range is free, or within a limit.
- Room that a territory leaves to grow into isn't reserved, and isn't counted as guards or in a footprint.
- A guard that two tenants share counts in full in both footprints.
- A place is allowed if it's safe, and the footprint would then be at most the limit, or no larger than it was. A block goes where it would with no limit if that's allowed, and otherwise to any allowed place.
- A request is refused with `:over_limit` if it has safe places but none is allowed, and with `:no_room` if it has none, whatever the limit is.
- A tenant starts with no limit. Lowering one frees nothing, and a limit reserves nothing, so the limits may add up to more than the device.
- An evicted tenant keeps its limit, and may allocate again.
- A growing block's places are where it is, and wherever a new block could go while it's held. It never slides into a place that overlaps its old one.
