// An allocator that keeps different tenants' data apart by empty memory rows.
//
// Heavy use of one row of a Device can disturb the rows beside it in the same bank. An Allocator
// hands out ordinary ranges of offsets, and leaves `distance` empty rows between any two rows that
// have different tenants' data. Its own bookkeeping is in the device too, and is kept apart in the
// same way. The host can read each tenant's account, limit its footprint, and evict it.

pub module

part rules, core/proofs/guardrows, core/proofs/resizing, core/proofs/statements

import ./core/accounts { differ_in }
import ./core/allowed
import ./core/bands as band_table
import ./core/blocks
import ./core/books as bookkeeping { Books, Ledger }
import ./core/cells { CellMap, Span }
import ./core/device as mapping
import ./core/layout { Layout }
import ./core/notes
import ./core/openings
import ./core/owners { Owner, nobody }
import ./core/places
import ./core/prices
import ./core/proofs/counting
import ./core/search
import ./core/usage as usages { Usage }

// Every block's offset is a multiple of this, and its size is rounded up to one.
pub const cell_bytes = mapping.cell_bytes

pub type Device = mapping.Device
pub type BadDevice = mapping.BadDevice
pub type Row = mapping.Row

// In the table of owners, 0 is nobody, and the tenants come after the bookkeeping.
const bookkeeper: Owner = 1
const first_tenant = 2
const max_tenants = (1 << 32) - first_tenant

pub table BadSetup | problem: Str {
  distance         | "the distance must be at least 0, and less than the number of rows in a bank"
  tenants          | "the number of tenants must be from 1 to 2^32 - 2"
  device_too_small | "the bookkeeping doesn't fit in the device"
}

BadSetup is Shown {
  fn text(self) -> Text { @problem }
}

pub table Refusal | problem: Str {
  unknown_tenant  | "there's no tenant with that number"
  bad_size        | "a block must have at least one byte"
  no_room         | "there's no safe place for a block of that size"
  not_a_block     | "the tenant has no block at that offset"
  bad_limit       | "a limit can't be negative"
  over_limit      | "every safe place for that block would take the tenant over its limit"
}

Refusal is Shown {
  fn text(self) -> Text { @problem }
}

// What a row is for at the moment. An open row is empty, and isn't needed as a guard.
pub type RowUse = open | guard | bookkeeping | tenant(Int)

// What a tenant holds at the moment.
pub data Account {
  blocks: Int,
  // The bytes of its blocks, as rounded up.
  bytes: Int,
  // The bytes of the rows that have its data.
  row_bytes: Int,
  // The bytes of those rows, and of every row within the distance of them in the same bank. Each
  // row counts once, and a guard that two tenants share counts in full for both.
  footprint: Int,
  // The most that the footprint may grow to.
  limit: Int?,
}

// It owns the device's memory, so it's unique to keep that from being copied by accident.
pub unique type Allocator {
  pub readonly device: Device,
  pub readonly distance: Int,
  // Tenants are numbered from 0, up to but not including this.
  pub readonly tenants: Int,
  // The bookkeeping has this many bytes at the start of the device.
  pub readonly bookkeeping_bytes: Int,
  books: Books,
  memory: List<u8>,
}
  claim @books.device == @device and @books.bands.distance == @distance
  claim @memory.size == @device.cell_count() * cell_bytes
  claim 1 <= @tenants <= max_tenants and @books.holdings.trees.count == first_tenant + @tenants
  claim @bookkeeping_bytes == @books.end
    and @bookkeeping_bytes % cell_bytes == 0
    and @bookkeeping_bytes <= @memory.size
  // A caller who writes to a block has to keep these two claims as well. That takes no steps, since
  // they read the tables through a range that no tenant's block is in. With that range inside an
  // `every`, a caller's proof gets too long. Run slow/importer.sh after changing either claim.
  claim are_tables_valid(@books, @memory[..@bookkeeping_bytes])
  claim is_wiped(@books.cells.map(@memory[..@bookkeeping_bytes]), @bookkeeping_bytes, @memory)

// Makes the device's memory, with `distance` empty rows to be kept between different tenants.
pub fn Allocator.new(device: Device, distance: Int, tenants: Int) -> Allocator fails BadSetup {
  claim if succeeds {
    result.device == device and result.distance == distance and result.tenants == tenants
  }

  claim if succeeds {
    every at in 0..device.size() {
      result.holder(at) == if at < result.bookkeeping_bytes { Holder.bookkeeping } else { :nobody }
    }
  }

  claim if succeeds {
    every tenant in 0..tenants { result.limit(tenant) is none }
  }

  if not (0 <= distance < device.rows) { fail :distance }
  if not (1 <= tenants <= max_tenants) { fail :tenants }
  var layout = Layout.new()
  books = Books.new(edit layout, device, distance, first_tenant + tenants)
  if layout.size > device.size() { fail :device_too_small }

  var memory = List.filled(device.size(), u8(0))
  prepare_tables(books, edit memory[..layout.size])
  Allocator { device, distance, tenants, bookkeeping_bytes: layout.size, books, memory }
}

// The bookkeeping's first record is of its own block.
fn prepare_tables(books: Books, edit tables: [u8]) {
  proved require tables.size == books.end
    and books.end % cell_bytes == 0
    and every byte in tables { byte == 0 }
  proved require books.holdings.trees.count >= first_tenant
  claim are_tables_valid(books, tables)
  claim every owner: Owner { books.accounts.map(tables).limit(owner) is none }
  claim every cell: Int {
    books.ledger(tables).usage.holder(cell)
      == if 0 <= cell < books.end / cell_bytes { bookkeeper } else { nobody }
  }

  openings.prepare(books, edit tables)
  proof blocks.empty_books_are_searchable(books, tables)
  blocks.add(books, edit tables, bookkeeper, Span { start: 0, end: books.end / cell_bytes })
}

// Returns the offset of a new block, which has at least `size` consecutive bytes.
pub fn Allocator.allocate(edit self, tenant: Int, size: Int) -> Int fails Refusal {
  spec rounded = (size + cell_bytes - 1) / cell_bytes * cell_bytes

  claim never allocates
  claim (fails :unknown_tenant) == not @is_tenant(tenant)
  claim (fails :bad_size) == (@is_tenant(tenant) and size <= 0)
  claim never fails :not_a_block
  claim never fails :bad_limit

  // It has no room only if there's no safe place, and goes in the tenant's own rows if it can.
  claim if fails :no_room {
    every at in 0..@memory.size { not (old self).is_safe_place(tenant, at, size) }
  }

  claim if succeeds { (old self).is_safe_place(tenant, result, rounded) }
  claim if @is_tenant(tenant)
      and size > 0
      and any at in 0..@memory.size { (old self).is_in_own_rows(tenant, at, size) } {
    succeeds and (old self).is_in_own_rows(tenant, result, rounded)
  }

  // It's over its limit only if there are safe places, and none is allowed.
  claim if fails :over_limit {
    (any at in 0..@memory.size { (old self).is_safe_place(tenant, at, size) })
      and every at in 0..@memory.size { not (old self).is_allowed_place(tenant, at, size) }
  }

  claim if succeeds { (old self).is_allowed_place(tenant, result, rounded) }
  claim if succeeds { (old self).permits(tenant, @statement(tenant).footprint) }
  claim are_accounts_kept(old self, self, if succeeds { tenant } else { none })

  // The block is now the tenant's. No other byte changes hands, or changes.
  claim if succeeds { @has_block(tenant, result, rounded) }
  claim if succeeds {
    is_handed_over(old self, self, result, rounded, :tenant(tenant))
  }

  claim if fails { is_handed_over(old self, self, 0, 0, :nobody) }
  claim @memory[@bookkeeping_bytes..] == (old @memory)[@bookkeeping_bytes..]

  proof same_tables_same_accounts(self, self)
  owner = @owner_for(tenant) else fail :unknown_tenant
  if size <= 0 { fail :bad_size }
  if size > @memory.size { fail :no_room }

  cells = size.ceil_div(cell_bytes)
  proof places_are_in_cells(old self, tenant, size)
  proof places_are_in_cells(old self, tenant, rounded)
  proof allowed_places_are_in_cells(old self, tenant, size)
  proof allowed_places_are_in_cells(old self, tenant, rounded)
  found = search.find_place(@books, edit @memory[..@bookkeeping_bytes], owner, cells)
  proof same_totals_same_accounts(old self, self, none)
  preferred = found else fail :no_room
  prove (old self).is_safe_place(tenant, preferred * cell_bytes, size)
  proof search_keeps_allowed((old self).ledger(), @ledger(), owner, preferred, cells)
  chosen = allowed.choose_place(@books, edit @memory[..@bookkeeping_bytes], owner, preferred, cells)
  proof same_totals_same_accounts(old self, self, none)
  start = chosen else fail :over_limit
  block = Span { start, end: start + cells }
  blocks.add(@books, edit @memory[..@bookkeeping_bytes], owner, block)
  proof same_totals_same_accounts(old self, self, tenant)
  proof added_block_is_permitted(old self, self, tenant, block)
  start * cell_bytes
}

// Wipes a block and frees it. Rows that it leaves empty are given up, along with their guards.
pub fn Allocator.free(edit self, tenant: Int, offset: Int) fails Refusal {
  spec size = (old self).block_size(tenant, offset)

  claim never allocates
  claim (fails :unknown_tenant) == not @is_tenant(tenant)
  claim (fails :not_a_block) == (@is_tenant(tenant) and size == 0)
  claim succeeds == (size > 0)
  claim if fails { identical(self, old self) }

  // The block is wiped and is nobody's. No other byte changes hands, or changes.
  claim if succeeds { is_handed_over(old self, self, offset, size, :nobody) }
  claim if succeeds {
    every at in @bookkeeping_bytes..@memory.size {
      @memory[at] == if offset <= at < offset + size { 0 } else { (old @memory)[at] }
    }
  }

  claim if succeeds {
    @statement(tenant).footprint <= (old self).statement(tenant).footprint
      and are_accounts_kept(old self, self, tenant)
  }

  owner = @owner_for(tenant) else fail :unknown_tenant
  block = @find_block(owner, offset) else fail :not_a_block
  @discard(owner, block)
  proof same_totals_same_accounts(old self, self, tenant)
  proof removed_block_adds_nothing(old self, self, tenant, block)
}

// Gives a block a new size, and returns its offset afterwards. It keeps its contents, up to the
// smaller of the two sizes, and any added bytes are 0. One that can't grow where it is moves to
// where a new block would go.
pub fn Allocator.resize(edit self, tenant: Int, offset: Int, size: Int) -> Int fails Refusal {
  spec before = old self
  spec old_size = before.block_size(tenant, offset)
  spec rounded = (size + cell_bytes - 1) / cell_bytes * cell_bytes
  spec is_valid = old_size > 0 and size > 0
  spec stays = rounded <= old_size or before.may_grow(tenant, offset, rounded)
  spec is_safe_to_stay = before.is_safe_place(tenant, offset + old_size, rounded - old_size)
  spec has_safe_place = any at in 0..before.memory.size {
    before.is_safe_place(tenant, at, rounded)
  }

  claim never allocates
  claim (fails :unknown_tenant) == not @is_tenant(tenant)
  claim (fails :not_a_block) == (@is_tenant(tenant) and old_size == 0)
  claim (fails :bad_size) == (old_size > 0 and size <= 0)
  claim never fails :bad_limit

  // It stays if it can. Otherwise it's placed by the same rules as a new block.
  claim if is_valid and stays { succeeds and result == offset }
  claim if succeeds and not stays { before.is_allowed_place(tenant, result, rounded) }
  claim if is_valid and not stays and before.fits_own_rows(tenant, rounded) {
    succeeds and before.is_in_own_rows(tenant, result, rounded)
  }

  // A refusal is true both of where the block is and of everywhere else.
  claim if fails :no_room { not is_safe_to_stay and not has_safe_place }
  claim if fails :over_limit {
    (is_safe_to_stay or has_safe_place)
      and not before.is_allowed_place(tenant, offset + old_size, rounded - old_size)
      and every at in 0..@memory.size { not before.is_allowed_place(tenant, at, rounded) }
  }

  claim if succeeds { is_resized(before, self, tenant, offset, result, rounded) }
  claim if succeeds { before.permits(tenant, @statement(tenant).footprint) }
  claim if succeeds { are_accounts_kept(before, self, tenant) }
  claim if is_valid and rounded == old_size { identical(self, before) }
  claim if fails { is_unchanged(before, self) }

  proof same_tables_same_accounts(self, self)
  owner = @owner_for(tenant) else fail :unknown_tenant
  block = @find_block(owner, offset) else fail :not_a_block
  if size <= 0 { fail :bad_size }
  if size > @memory.size { fail :no_room }

  end = block.start + size.ceil_div(cell_bytes)
  proof if end == block.end { block_replaces_itself(self, owner, block) }
  if end < block.end { @shrink(owner, block, end) }
  if end <= block.end { return offset }

  // Free cells aren't enough to grow into. They're held to the same rules as a new block's.
  extra = Span { start: block.end, end }
  proof growth_is_in_cells(before, tenant, block, end)
  is_safe = places.is_place(@books, @tables(), owner, extra, :safe_rows)
  is_allowed = is_safe and allowed.limit_allows(@books, @tables(), owner, extra)
  can_stay = is_allowed and not @would_skip_own_rows(owner, block, end)
  prove can_stay == stays and is_safe == is_safe_to_stay
  spec searched = self
  proof search_keeps_places(before, searched, tenant, rounded)
  if can_stay {
    @extend(owner, block, end)
    proof search_comes_before_replacing(before, searched, self, owner, block, offset, rounded)
    return offset
  }

  moved = @allocate(tenant, (end - block.start) * cell_bytes) catch refusal {
    proof search_comes_before_refusal(before, searched, self)

    // If the block could safely stay, then it isn't room that's lacking.
    fail if is_safe { Refusal.over_limit } else { refusal }
  }

  spec allocated = self
  proof allocating_keeps_block(searched, allocated, owner, block, moved, rounded)
  @move(owner, block, moved)
  proof moving_replaces(searched, allocated, self, owner, block, moved, rounded)
  proof search_comes_before_replacing(before, searched, self, owner, block, moved, rounded)
  moved
}

// Whether a block would need a new row to reach `end`, though it would fit in its owner's rows.
fn Allocator.would_skip_own_rows(edit self, owner: Owner, block: Span, end: Int) -> Bool {
  proved require @has_cells(owner, block) and block.end < end
  claim is_searched(old self, self)
  claim result == skips_own_rows((old self).usage(), owner, block, end)

  proof totals_are_exact(self, owner)
  not places.is_place(@books, @tables(), owner, Span { start: block.end, end }, :own_rows)
    and search.has_own_place(@books, edit @memory[..@bookkeeping_bytes], owner, end - block.start)
}

// The cells up to `end` are added like any new block, which is then joined to the old one.
fn Allocator.extend(edit self, owner: Owner, block: Span, end: Int) {
  proved require @has_cells(owner, block) and allowed.is_allowed(@ledger(), owner, block.end, end)
  claim is_replaced_in_place(old self, self, owner, block, end)

  extra = Span { start: block.end, end }
  blocks.add(@books, edit @memory[..@bookkeeping_bytes], owner, extra)
  spec parts = self
  prove parts.usage().has_block(owner, block.start, block.end)
  proof totals_are_exact(parts, owner)
  proof usages.block_has_one_owner(parts.usage(), owner, block.start, block.end)
  @books.join_blocks(edit @memory[..@bookkeeping_bytes], owner, Span { ..block, end }, block.end)
  proof regrouping_keeps_tables(
    @books,
    parts.tables(),
    @memory[..@bookkeeping_bytes],
    owner,
    block.end,
  )
  proof extending_replaces(old self, parts, self, owner, block, end)
}

// Copies a block to the start of a larger one, and frees it.
fn Allocator.move(edit self, owner: Owner, block: Span, to: Int) {
  spec end = to + (block.end - block.start) * cell_bytes

  proved require @has_cells(owner, block) and @bookkeeping_bytes <= to and end <= @memory.size
  proved require every at in to..end { @holder(at) != :nobody }
  claim is_moved(old self, self, owner, block, to)

  proof block_is_past_the_tables(self, owner, block)

  // An importer's shorter search needs to be told that the copy only writes to a block.
  prove every at in to..end { is_in_block(@books.cells.map(@tables()), at) } by {
    prove @holder(at) != :nobody
  }

  @memory.copy_items(block.start * cell_bytes, to, block.size() * cell_bytes)
  prove @memory[..@bookkeeping_bytes] == (old self).tables()
  @discard(owner, block)
  proof removed_block_adds_nothing(old self, self, owner - first_tenant, block)
  proof same_totals_same_accounts(old self, self, owner - first_tenant)
}

// The cells from `end` on become a block of their own, which is then freed like any other.
fn Allocator.shrink(edit self, owner: Owner, block: Span, end: Int) {
  proved require @has_cells(owner, block) and block.start < end < block.end
  claim is_replaced_in_place(old self, self, owner, block, end)

  proof totals_are_exact(self, owner)
  proof usages.block_has_one_owner(@usage(), owner, block.start, block.end)
  @books.split_block(edit @memory[..@bookkeeping_bytes], owner, block, end)
  proof regrouping_keeps_tables(
    @books,
    (old self).tables(),
    @memory[..@bookkeeping_bytes],
    owner,
    end,
  )
  spec parts = self
  proof splitting_keeps_bytes(old self, parts, owner, block, end)
  @discard(owner, Span { start: end, end: block.end })
  proof shrinking_replaces(old self, parts, self, owner, block, end)
}

// Wipes and frees all of a tenant's blocks, and returns how many there were.
pub fn Allocator.evict(edit self, tenant: Int) -> Int fails Refusal {
  claim never allocates
  claim if @is_tenant(tenant) {
    succeeds
  } else {
    fails :unknown_tenant and identical(self, old self)
  }

  claim if succeeds {
    result == (old self).statement(tenant).blocks and is_evicted(old self, self, tenant)
  }

  claim if succeeds {
    @statement(tenant) == Statement { blocks: 0, bytes: 0, row_bytes: 0, footprint: 0 }
      and are_accounts_kept(old self, self, tenant)
  }

  owner = @owner_for(tenant) else fail :unknown_tenant
  var count = 0, passed = 0
  proof eviction_starts(self, tenant)
  while @books.next_block(@tables(), owner, passed) is some(block) {
    invariant has_same_setup(old self, self) and @books == old @books and @books.is_valid(@tables())
    invariant 0 <= passed <= @books.cells.count
      and is_evicting(old self, self, tenant, count, passed)

    spec last = self
    @discard(owner, block)
    proof eviction_goes_on(old self, last, self, tenant, count, passed, block)
    count += 1
    passed = block.end
  }

  proof eviction_ends(old self, self, tenant, count, passed)
  count
}

fn Allocator.discard(edit self, owner: Owner, block: Span) {
  proved require @is_tenant(owner - first_tenant)
    and @usage().has_block(owner, block.start, block.end)
  claim is_discarded(old self, self, owner, block) and @books.is_valid(@tables())

  proof usages.block_has_one_owner(@usage(), bookkeeper, 0, @bookkeeping_bytes / cell_bytes)
  proof usages.block_has_one_owner(@usage(), owner, block.start, block.end)
  prove block.start * cell_bytes >= @bookkeeping_bytes
  @memory[block.start * cell_bytes..block.end * cell_bytes].fill(0)
  prove @memory[..@bookkeeping_bytes] == (old self).tables()
  blocks.remove(@books, edit @memory[..@bookkeeping_bytes], owner, block)
  spec after = @books.ledger(@memory[..@bookkeeping_bytes]).usage
  proof usages.removing_keeps_usage((old self).usage(), after, owner, block)
  proof usages.removing_keeps_blocks((old self).usage(), after, owner, block)
}

// Returns the bytes of a tenant's block, to read or to change in place, in constant time.
pub fn Allocator.block(self, tenant: Int, offset: Int) -> edit [u8]? {
  block = try @find_block(try @owner_for(tenant), offset)
  @memory[offset..block.end * cell_bytes]
}

// Returns a tenant's account, in constant time.
pub fn Allocator.account(self, tenant: Int) -> Account fails Refusal {
  spec exact = @statement(tenant)

  claim never allocates
  claim if @is_tenant(tenant) { succeeds } else { fails :unknown_tenant }
  claim if succeeds {
    result.blocks == exact.blocks
      and result.bytes == exact.bytes
      and result.row_bytes == exact.row_bytes
      and result.footprint == exact.footprint
      and result.limit == @limit(tenant)
  }

  owner = @owner_for(tenant) else fail :unknown_tenant
  proof account_is_exact(self, tenant)
  accounts = @books.accounts
  Account {
    blocks: accounts.total(@tables(), owner, :blocks),
    bytes: accounts.total(@tables(), owner, :cells) * cell_bytes,
    row_bytes: accounts.total(@tables(), owner, :rows) * @device.row_bytes,
    footprint: accounts.total(@tables(), owner, :footprint) * @device.row_bytes,
    limit: accounts.limit(@tables(), owner),
  }
}

// Caps a tenant's footprint at a number of bytes, or removes the cap if that's none. This frees
// nothing and reserves nothing.
pub fn Allocator.set_limit(edit self, tenant: Int, limit: Int?) fails Refusal {
  claim never allocates
  claim (fails :unknown_tenant) == not @is_tenant(tenant)
  claim (fails :bad_limit) == (@is_tenant(tenant) and (limit else 0) < 0)
  claim succeeds == (@is_tenant(tenant) and (limit else 0) >= 0)
  claim if fails { identical(self, old self) }

  // Only that limit changes.
  claim if succeeds {
    every other in 0..@tenants {
      @limit(other) == (if other == tenant { limit } else { (old self).limit(other) })
        and @statement(other) == (old self).statement(other)
    }
  }

  claim is_handed_over(old self, self, 0, 0, :nobody)
  claim @memory[@bookkeeping_bytes..] == (old @memory)[@bookkeeping_bytes..]

  owner = @owner_for(tenant) else fail :unknown_tenant
  if limit is some(bytes) and bytes < 0 { fail :bad_limit }
  @books.set_limit(edit @memory[..@bookkeeping_bytes], owner, limit)
  proof every_account_is_exact(old self)
  proof every_account_is_exact(self)
}

// The bytes spent on separation, which are those of the empty rows near any row with data.
pub fn Allocator.guard_bytes(self) -> Int {
  claim result == @guard_row_count() * @device.row_bytes

  proof guards_are_counted(self)
  @books.bands.guard_rows(@tables()) * @device.row_bytes
}

// The local check: whether a tenant's data at these offsets would be a safe distance from everyone
// else's. It only reads the owners of the rows under the range and near them, so it works on any
// placement, real or proposed. It's false for a range that's empty or isn't all in the device.
pub fn Allocator.is_safe(self, tenant: Int, offset: Int, size: Int) -> Bool {
  claim result == (@is_tenant(tenant) and size > 0 and @is_safe_range(tenant, offset, size))

  owner = @owner_for(tenant) else return false
  if offset < 0 or size <= 0 or size > @memory.size - offset { return false }
  span = Span { start: offset / cell_bytes, end: (offset + size).ceil_div(cell_bytes) }
  proof range_is_safe(self, tenant, offset, size)
  @books.is_clear(@tables(), owner, span)
}

pub fn Allocator.row_use(self, bank: Int, row: Int) -> RowUse {
  require 0 <= bank < @device.banks, 0 <= row < @device.rows
  claim match result {
    :tenant(tenant) => @has_data_of(:tenant(tenant), bank, row)
    :bookkeeping => @has_data_of(:bookkeeping, bank, row)
    :guard => @is_guard(bank, row)
    :open => @is_empty_row(bank, row) and not @is_guard(bank, row)
  }

  proof rows_have_their_owners_data(self, bank, row)
  proof guards_are_covered(self, bank, row)
  owner = @books.owner_of(@tables(), bank, row)
  if owner >= first_tenant { return :tenant(owner - first_tenant) }
  if owner == bookkeeper { return :bookkeeping }
  if ((@books.bands.covered(@tables(), row) >> bank) & 1) == 1 { :guard } else { :open }
}

// The whole device, to read. Only blocks can be written, so nothing can be put in a guard row.
pub fn Allocator.device_memory(self) -> [u8] { @memory }

// The tables are only ever given this part of the memory, so they can't reach a block.
fn Allocator.tables(self) -> [u8] { @memory[..@bookkeeping_bytes] }

fn Allocator.owner_for(self, tenant: Int) -> Owner? {
  if 0 <= tenant < @tenants { u32(first_tenant + tenant) } else { none }
}

fn Allocator.find_block(self, owner: Owner, offset: Int) -> Span? {
  spec size = @block_size(owner - first_tenant, offset)

  proved require @is_tenant(owner - first_tenant)
  claim never panics
  claim (result is none) == (size == 0)
  claim if result is some(block) {
    @usage().has_block(owner, block.start, block.end)
      and block.start * cell_bytes == offset
      and block.end * cell_bytes == offset + size
      and offset >= @bookkeeping_bytes
      and block.end * cell_bytes <= @memory.size
      and every at in offset..block.end * cell_bytes {
        is_in_block(@books.cells.map(@tables()), at)
      }
  }

  if not (0 <= offset < @memory.size) or offset % cell_bytes != 0 { return none }
  if @books.owner_of_cell(@tables(), offset / cell_bytes) != owner { return none }
  proof usages.block_has_one_owner(@usage(), bookkeeper, 0, @bookkeeping_bytes / cell_bytes)
  proof bookkeeping.ready_books_have_trees(@books, @tables())
  block = try @books.cells.block_at(@tables(), offset / cell_bytes)
  proof usages.block_has_one_owner(@usage(), owner, block.start, block.end)
  prove @has_block(owner - first_tenant, offset, block.size() * cell_bytes)
  block
}
