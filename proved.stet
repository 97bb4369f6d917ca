// A write to a block is made by the caller, so claims about one go on functions that call the
// package as a program would. Like any caller, these also have to keep the Allocator's own claims.

import ./guardrows { Allocator, are_accounts_kept, is_handed_over }

// A block takes whatever its tenant writes. No byte changes hands, none outside it changes, and nor
// does any account.
pub fn overwrite(edit heap: Allocator, tenant: Int, offset: Int, contents: [u8]) {
  spec size = (old heap).block_size(tenant, offset)

  claim is_handed_over(old heap, heap, 0, 0, :nobody) and are_accounts_kept(old heap, heap, none)
  claim size == 0 or heap.device_memory()[offset..offset + size] == contents
  claim every at in 0..heap.device_memory().size {
    offset <= at < offset + size or heap.device_memory()[at] == (old heap).device_memory()[at]
  }

  if edit heap.block(tenant, offset) is some(bytes) { bytes.copy_from(contents) }
  proof guardrows.same_tables_same_accounts(old heap, heap)
}

// A caller needs no steps, even if it writes in a loop, or lends the block on.
pub fn fill_and_sort(edit heap: Allocator, tenant: Int, size: Int) {
  offset = heap.allocate(tenant, size)
  edit bytes = heap.block(tenant, offset) else return
  for at in 0..bytes.size { bytes[at] = u8.wrap(at) }
  bytes.sort()
  heap.free(tenant, offset)
}

// Nor does one that has many allocators.
pub data Host { listed: List<Allocator>, named: Map<Text, Allocator>, spare: Allocator? }

pub fn write_in_a_list(edit heaps: List<Allocator>, which: Int, text: Str) {
  offset = heaps[which].allocate(0, text.size)
  edit bytes = heaps[which].block(0, offset) else return
  for at, byte in text.bytes { bytes[at] = byte }
}

pub fn write_in_each(edit host: Host, text: Str) {
  for edit heap in host.listed {
    offset = heap.allocate(0, text.size)
    edit bytes = heap.block(0, offset) else continue
    for at, byte in text.bytes { bytes[at] = byte }
  }
}

pub fn write_in_a_map(edit host: Host, name: Str, text: Str) {
  edit heap = host.named.get(name) else return
  offset = heap.allocate(0, text.size)
  edit bytes = heap.block(0, offset) else return
  for at, byte in text.bytes { bytes[at] = byte }
}

// The prover loses track of which bytes a loop writes in an optional, a variant or a Deque. There,
// the loop goes in a function that's given just the block, as README.md shows.
pub fn resize_and_write_in_an_optional(edit host: Host, block: Int, text: Str) {
  edit heap = host.spare else return
  offset = heap.resize(0, block, text.size)
  if edit heap.block(0, offset) is some(bytes) { write(edit bytes, text) }
}

fn write(edit bytes: [u8], text: Str) {
  for at, byte in text.bytes { bytes[at] = byte }
}
