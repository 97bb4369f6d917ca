// The words that the allocator's claims use, and the rules that follow from those claims. They're
// all about bytes, and the banks and rows that `Device.locate` is proved to give for them.

part of guardrows

pub spec type Holder = nobody | bookkeeping | tenant(Int)

pub spec fn Allocator.is_tenant(self, tenant: Int) -> Bool { 0 <= tenant < @tenants }

// Whose block a byte is in. Each call that may edit the allocator claims what it does to this.
pub spec fn Allocator.holder(self, at: Int) -> Holder {
  if 0 <= at < @memory.size { holder_for(@usage().holder(at / cell_bytes)) } else { :nobody }
}

pub spec fn Allocator.has_block(self, tenant: Int, offset: Int, size: Int) -> Bool {
  @is_tenant(tenant)
    and offset % cell_bytes == 0
    and size % cell_bytes == 0
    and size > 0
    and @usage()
      .has_block(u32(first_tenant + tenant), offset / cell_bytes, (offset + size) / cell_bytes)
}

// The size of a tenant's block at an offset, or 0 if it has none there.
pub spec fn Allocator.block_size(self, tenant: Int, offset: Int) -> Int {
  opaque

  claim result == 0 or @has_block(tenant, offset, result)
  claim every size in 0..@memory.size + 1 { not @has_block(tenant, offset, size) or size == result }

  range_list(0, @memory.size + 1).find_where(size => @has_block(tenant, offset, size)) else 0
}

pub spec fn Allocator.is_free(self, offset: Int, size: Int) -> Bool {
  0 <= offset
    and offset + size <= @memory.size
    and every at in offset..offset + size { @holder(at) == :nobody }
}

pub spec fn has_same_setup(before: Allocator, after: Allocator) -> Bool {
  after.device == before.device
    and after.distance == before.distance
    and after.tenants == before.tenants
    and after.bookkeeping_bytes == before.bookkeeping_bytes
}

// One range of bytes has a new holder. Every other byte has the same one, and every block that
// starts outside the range is as it was, and so is the setup.
pub spec fn is_handed_over(
  before: Allocator,
  after: Allocator,
  offset: Int,
  size: Int,
  holder: Holder,
) -> Bool {
  has_same_setup(before, after)
    and (every at in 0..before.memory.size {
      after.holder(at) == if offset <= at < offset + size { holder } else { before.holder(at) }
    })
    and every tenant in 0..before.tenants {
      every start in 0..before.memory.size {
        every length in 0..before.memory.size + 1 {
          offset <= start < offset + size
            or after.has_block(tenant, start, length) == before.has_block(tenant, start, length)
        }
      }
    }
}

// Every byte has the same holder, and every block and account is as it was. Only the bookkeeping's
// notes of where not to search may differ.
pub spec fn is_unchanged(before: Allocator, after: Allocator) -> Bool {
  is_handed_over(before, after, 0, 0, :nobody)
    and after.memory[after.bookkeeping_bytes..] == before.memory[before.bookkeeping_bytes..]
    and are_accounts_kept(before, after, none)
}

// A tenant has a block at `now`, of `size` bytes, in place of its block at `was`. The new one has
// the old one's contents as far as both go, and then zeros. It took only free bytes, and those that
// it gave up are wiped and are nobody's. Every other byte and block is as it was.
pub spec fn is_resized(
  before: Allocator,
  after: Allocator,
  tenant: Int,
  was: Int,
  now: Int,
  size: Int,
) -> Bool {
  opaque

  old_size = before.block_size(tenant, was)
  has_same_setup(before, after)
    and after.has_block(tenant, now, size)
    and (every at in before.bookkeeping_bytes..before.memory.size {
      if now <= at < now + size {
        (was <= at < was + old_size or before.holder(at) == :nobody)
          and after.holder(at) == :tenant(tenant)
          and after.memory[at]
            == if at - now < old_size { before.memory[was + at - now] } else { 0 }
      } else if was <= at < was + old_size {
        after.holder(at) == :nobody and after.memory[at] == 0
      } else {
        after.holder(at) == before.holder(at) and after.memory[at] == before.memory[at]
      }
    })
    and every other in 0..before.tenants {
      every start in 0..before.memory.size {
        every length in 0..before.memory.size + 1 {
          was <= start < was + old_size
            or now <= start < now + size
            or after.has_block(other, start, length) == before.has_block(other, start, length)
        }
      }
    }
}

// All of one tenant's bytes are wiped and are nobody's. Everyone else has the same bytes, with the
// same contents, in the same blocks.
pub spec fn is_evicted(before: Allocator, after: Allocator, tenant: Int) -> Bool {
  opaque

  has_same_setup(before, after)
    and (every at in 0..before.memory.size {
      if before.holder(at) == :tenant(tenant) {
        after.holder(at) == :nobody and after.memory[at] == 0
      } else {
        after.holder(at) == before.holder(at)
          and (at < before.bookkeeping_bytes or after.memory[at] == before.memory[at])
      }
    })
    and are_others_blocks_kept(before, after, tenant)
}

pub spec fn are_others_blocks_kept(before: Allocator, after: Allocator, tenant: Int) -> Bool {
  opaque

  every other in 0..before.tenants {
    every start in 0..before.memory.size {
      every length in 0..before.memory.size + 1 {
        other == tenant
          or after.has_block(other, start, length) == before.has_block(other, start, length)
      }
    }
  }
}

// Whether heavy use of one byte's row could disturb another byte.
pub spec fn Allocator.are_close(self, a: Int, b: Int) -> Bool {
  @device.bank_of(a) == @device.bank_of(b)
    and (@device.row_of(a) - @device.row_of(b)).abs() <= @distance
}

// No byte of a range is close to anyone's data but one tenant's.
pub spec fn Allocator.is_safe_range(self, tenant: Int, offset: Int, size: Int) -> Bool {
  0 <= offset
    and offset + size <= @memory.size
    and every at in offset..offset + size { @is_safe_byte(:tenant(tenant), at) }
}

pub spec fn Allocator.is_safe_byte(self, holder: Holder, at: Int) -> Bool {
  opaque

  every other in 0..@memory.size {
    not @are_close(at, other) or @holder(other) == :nobody or @holder(other) == holder
  }
}

// A block could start at an offset, and would overlap no other and be a safe distance from others'.
pub spec fn Allocator.is_safe_place(self, tenant: Int, offset: Int, size: Int) -> Bool {
  opaque

  offset % cell_bytes == 0 and @is_free(offset, size) and @is_safe_range(tenant, offset, size)
}

// A block could start at an offset, and would be all in rows that already have its tenant's data.
pub spec fn Allocator.is_in_own_rows(self, tenant: Int, offset: Int, size: Int) -> Bool {
  opaque

  claim not result or (0 <= offset and offset + size <= @memory.size)

  offset % cell_bytes == 0 and @is_free(offset, size) and every at in offset..offset + size {
    @has_data_of(:tenant(tenant), @device.bank_of(at), @device.row_of(at))
  }
}

pub spec fn Allocator.fits_own_rows(self, tenant: Int, size: Int) -> Bool {
  any at in 0..@memory.size { @is_in_own_rows(tenant, at, size) }
}

pub spec fn Allocator.is_in_row(self, at: Int, bank: Int, row: Int) -> Bool {
  @device.bank_of(at) == bank and @device.row_of(at) == row
}

pub spec fn Allocator.has_data_of(self, holder: Holder, bank: Int, row: Int) -> Bool {
  opaque

  any at in 0..@memory.size { @is_in_row(at, bank, row) and @holder(at) == holder }
}

pub spec fn Allocator.is_empty_row(self, bank: Int, row: Int) -> Bool {
  opaque

  every at in 0..@memory.size { not @is_in_row(at, bank, row) or @holder(at) == :nobody }
}

// A guard is an empty row that's within the distance of one with data.
pub spec fn Allocator.is_guard(self, bank: Int, row: Int) -> Bool {
  opaque

  @is_empty_row(bank, row) and any other in 0..@device.rows {
    (other - row).abs() <= @distance and not @is_empty_row(bank, other)
  }
}

pub spec fn Allocator.guard_row_count(self) -> Int {
  range_list(0, @device.rows)
    .sum(row => range_list(0, @device.banks).count(bank => @is_guard(bank, row)))
}

// A tenant's account, as it's worked out from the bytes that it holds.
pub spec data Statement { blocks: Int, bytes: Int, row_bytes: Int, footprint: Int }

pub spec fn Allocator.statement(self, tenant: Int) -> Statement {
  opaque

  Statement {
    blocks: range_list(0, @memory.size).count(at => @block_size(tenant, at) > 0),
    bytes: range_list(0, @memory.size).count(at => @holder(at) == :tenant(tenant)),
    row_bytes: @rows_near(tenant, 0, 0, 0) * @device.row_bytes,
    footprint: @footprint_with(tenant, 0, 0),
  }
}

// What a tenant's footprint would be, if it had a range of bytes as well.
pub spec fn Allocator.footprint_with(self, tenant: Int, offset: Int, size: Int) -> Int {
  @rows_near(tenant, offset, size, @distance) * @device.row_bytes
}

// Counts the rows that are within some distance of a tenant's data or of a range of bytes.
pub spec fn Allocator.rows_near(self, tenant: Int, offset: Int, size: Int, distance: Int) -> Int {
  opaque

  range_list(0, @device.banks).sum(bank => @rows_near_in(tenant, offset, size, distance, bank))
}

pub spec fn Allocator.rows_near_in(
  self,
  tenant: Int,
  offset: Int,
  size: Int,
  distance: Int,
  bank: Int,
) -> Int {
  range_list(0, @device.rows).count(row => @is_near(tenant, offset, size, distance, bank, row))
}

pub spec fn Allocator.is_near(
  self,
  tenant: Int,
  offset: Int,
  size: Int,
  distance: Int,
  bank: Int,
  row: Int,
) -> Bool {
  opaque

  (any other in 0..@device.rows {
    (other - row).abs() <= distance and @has_data_of(:tenant(tenant), bank, other)
  })
    or any at in offset..offset + size {
      @device.bank_of(at) == bank and (@device.row_of(at) - row).abs() <= distance
    }
}

// `new` and `set_limit` claim what they do to this, and the other calls that they leave it alone.
pub spec fn Allocator.limit(self, tenant: Int) -> Int? {
  if @is_tenant(tenant) { @ledger().accounts.limit(u32(first_tenant + tenant)) } else { none }
}

// A tenant may go from its footprint to one that's at most its limit, or is no larger.
pub spec fn Allocator.permits(self, tenant: Int, footprint: Int) -> Bool {
  limit = @limit(tenant) else return true
  footprint <= limit or footprint <= @statement(tenant).footprint
}

pub spec fn Allocator.is_allowed_place(self, tenant: Int, offset: Int, size: Int) -> Bool {
  opaque

  @is_safe_place(tenant, offset, size) and @permits(tenant, @footprint_with(tenant, offset, size))
}

// A block can grow to `size` bytes where it is. The bytes after it are an allowed place, and they
// need no new row if the whole block would fit elsewhere in its tenant's rows.
pub spec fn Allocator.may_grow(self, tenant: Int, offset: Int, size: Int) -> Bool {
  end = offset + @block_size(tenant, offset)
  @is_allowed_place(tenant, end, offset + size - end)
    and (@is_in_own_rows(tenant, end, offset + size - end) or not @fits_own_rows(tenant, size))
}

// Every limit is as it was, and so is every account but that of the tenant who was served, if any.
pub spec fn are_accounts_kept(before: Allocator, after: Allocator, served: Int?) -> Bool {
  opaque

  every tenant in 0..before.tenants {
    after.limit(tenant) == before.limit(tenant)
      and (tenant == served or after.statement(tenant) == before.statement(tenant))
  }
}

// Every byte of a block is its tenant's, and none is in another block.
pub proof fn blocks_do_not_overlap(
  heap: Allocator,
  tenant: Int,
  offset: Int,
  other_tenant: Int,
  other_offset: Int,
) {
  spec size = heap.block_size(tenant, offset)
  spec other_size = heap.block_size(other_tenant, other_offset)

  require size > 0 and other_size > 0

  claim offset >= heap.bookkeeping_bytes
    and every at in offset..offset + size { heap.holder(at) == :tenant(tenant) }
  claim offset + size <= other_offset
    or other_offset + other_size <= offset
    or (offset == other_offset and tenant == other_tenant)

  usages.block_has_one_owner(heap.usage(), bookkeeper, 0, heap.bookkeeping_bytes / cell_bytes)
  usages.block_has_one_owner(
    heap.usage(),
    u32(first_tenant + tenant),
    offset / cell_bytes,
    (offset + size) / cell_bytes,
  )
}

// A tenant can reach the bytes of its own blocks, and no others.
pub proof fn only_own_blocks_are_lent(heap: Allocator, tenant: Int, offset: Int) {
  spec size = heap.block_size(tenant, offset)

  claim (heap.block(tenant, offset) is not none) == (size > 0)
  claim if heap.block(tenant, offset) is some(bytes) {
    bytes == heap.device_memory()[offset..offset + size]
  }
}

// After a resize, any other block is where it was, with the same size and contents.
pub proof fn resizing_harms_no_other_block(
  before: Allocator,
  after: Allocator,
  tenant: Int,
  was: Int,
  now: Int,
  size: Int,
  other: Int,
  offset: Int,
) {
  spec length = before.block_size(other, offset)

  require before.block_size(tenant, was) > 0, is_resized(before, after, tenant, was, now, size)
  require length > 0, offset != was

  claim after.has_block(other, offset, length)
  claim every at in offset..offset + length { after.memory[at] == before.memory[at] }

  blocks_do_not_overlap(before, other, offset, tenant, was)
  prove before.holder(offset) != :nobody
}

// The bookkeeping has its bytes for good.
pub proof fn bookkeeping_is_a_tenant(heap: Allocator) {
  claim every at in 0..heap.bookkeeping_bytes { heap.holder(at) == :bookkeeping }

  usages.block_has_one_owner(heap.usage(), bookkeeper, 0, heap.bookkeeping_bytes / cell_bytes)
}

// Rows with different tenants' data are never within the distance in the same bank.
pub proof fn tenants_are_apart(heap: Allocator, a: Int, b: Int) {
  spec first = heap.device.locate(a)
  spec second = heap.device.locate(b)

  require heap.holder(a) != :nobody, heap.holder(b) != :nobody, heap.holder(a) != heap.holder(b)

  claim first.bank != second.bank or (first.row - second.row).abs() > heap.distance

  bookkeeping.ready_books_have_trees(heap.books, heap.tables())
  mapping.cell_is_in_one_row(heap.device, a)
  mapping.cell_is_in_one_row(heap.device, b)
  prove heap.usage().owners.is_separated(heap.distance)
}

// A guard row has no block, no bookkeeping, and nothing left of a freed block.
pub proof fn guards_hold_nothing(heap: Allocator, at: Int) {
  spec place = heap.device.locate(at)

  require 0 <= at < heap.device.size(), heap.row_use(place.bank, place.row) == :guard

  claim heap.holder(at) == :nobody and heap.device_memory()[at] == 0

  bookkeeping.ready_books_have_trees(heap.books, heap.tables())
  bookkeeping_is_a_tenant(heap)
  mapping.cell_is_in_one_row(heap.device, at)
  prove heap.is_empty_row(place.bank, place.row)
}
