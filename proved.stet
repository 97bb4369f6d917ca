// A write to a block is made by the caller, so claims about one go on functions that call the
// package as a program would. Like any caller, these also have to keep the Allocator's own claims.

import cost
import ./guardrows { Allocator, are_accounts_kept, is_handed_over }

// A block takes whatever its tenant writes. No byte changes hands, none outside it changes, and nor
// does any account.
pub fn overwrite(edit heap: Allocator, tenant: Int, offset: Int, contents: [u8]) {
  spec size = (old heap).block_size(tenant, offset)

  claim is_handed_over(old heap, heap, 0, 0, :nobody) and are_accounts_kept(old heap, heap, none)
  claim size == 0 or heap.device_memory()[offset..offset + size] == contents
  claim every at in 0..heap.device_memory().size {
    offset <= at < offset + size or heap.device_memory()[at] == (old heap).device_memory()[at]
  }

  if edit heap.block(tenant, offset) is some(bytes) { bytes.copy_from(contents) }
  proof guardrows.same_tables_same_accounts(old heap, heap)
}

// Getting at a block takes a few steps, whatever its size is. `resize` finds one in the same way.
pub fn size_of_block(heap: Allocator, tenant: Int, offset: Int) -> Int? {
  claim cost.steps() <= 32

  (try heap.block(tenant, offset)).size
}

// A caller needs no steps, even if it writes in a loop, or lends the block on.
pub fn fill_and_sort(edit heap: Allocator, tenant: Int, size: Int) {
  offset = heap.allocate(tenant, size)
  edit bytes = heap.block(tenant, offset) else return
  for at in 0..bytes.size { bytes[at] = u8.wrap(at) }
  bytes.sort()
  heap.free(tenant, offset)
}
