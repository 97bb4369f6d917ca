// An allocator that keeps different tenants' data apart by empty memory rows.
//
// Heavy use of one row of a Device can disturb the rows beside it in the same bank. An Allocator
// hands out ordinary ranges of offsets, and leaves `distance` empty rows between any two rows that
// have different tenants' data. Its own bookkeeping is in the device too, and is kept apart in the
// same way.

pub module

import ./core/books { Books }
import ./core/cells { Span }
import ./core/device as mapping
import ./core/layout { Layout }
import ./core/openings
import ./core/owners { Owner }
import ./core/search

// Every block's offset is a multiple of this, and its size is rounded up to one.
pub const cell_bytes = mapping.cell_bytes

pub type Device = mapping.Device
pub type BadDevice = mapping.BadDevice
pub type Row = mapping.Row

// In the table of owners, 0 is nobody, and the tenants come after the bookkeeping.
const bookkeeper: Owner = 1
const first_tenant = 2
const max_tenants = (1 << 32) - first_tenant

pub table BadSetup | problem: Str {
  distance         | "the distance must be at least 0, and less than the number of rows in a bank"
  tenants          | "the number of tenants must be from 1 to 2^32 - 2"
  device_too_small | "the bookkeeping doesn't fit in the device"
}

BadSetup is Shown {
  fn text(self) -> Text { @problem }
}

pub table Refusal | problem: Str {
  unknown_tenant  | "there's no tenant with that number"
  bad_size        | "a block must have at least one byte"
  no_room         | "there's no safe place for a block of that size"
  not_a_block     | "the tenant has no block at that offset"
}

Refusal is Shown {
  fn text(self) -> Text { @problem }
}

// What a row is for at the moment. An open row is empty, and isn't needed as a guard.
pub type RowUse = open | guard | bookkeeping | tenant(Int)

// It owns the device's memory, so it's unique to keep that from being copied by accident.
pub unique type Allocator {
  pub readonly device: Device,
  pub readonly distance: Int,
  // Tenants are numbered from 0, up to but not including this.
  pub readonly tenants: Int,
  // The bookkeeping has this many bytes at the start of the device.
  pub readonly bookkeeping_bytes: Int,
  books: Books,
  memory: List<u8>,
}

// Makes the device's memory, with `distance` empty rows to be kept between different tenants.
pub fn Allocator.new(device: Device, distance: Int, tenants: Int) -> Allocator fails BadSetup {
  if not (0 <= distance < device.rows) { fail :distance }
  if not (1 <= tenants <= max_tenants) { fail :tenants }
  var layout = Layout.new()
  books = Books.new(edit layout, device, distance, first_tenant + tenants)
  if layout.size > device.size() { fail :device_too_small }

  var memory = List.filled(device.size(), u8(0))
  openings.prepare(books, edit memory)
  books.add_block(edit memory, bookkeeper, Span { start: 0, end: layout.size / cell_bytes })
  Allocator { device, distance, tenants, bookkeeping_bytes: layout.size, books, memory }
}

// Returns the offset of a new block, which has at least `size` consecutive bytes.
pub fn Allocator.allocate(edit self, tenant: Int, size: Int) -> Int fails Refusal {
  claim never allocates

  owner = @owner_for(tenant) else fail :unknown_tenant
  if size <= 0 { fail :bad_size }
  if size > @memory.size { fail :no_room }

  cells = size.ceil_div(cell_bytes)
  start = search.find_place(@books, edit @memory, owner, cells) else fail :no_room
  @books.add_block(edit @memory, owner, Span { start, end: start + cells })
  start * cell_bytes
}

// Wipes a block and frees it. Rows that it leaves empty are given up, along with their guards.
pub fn Allocator.free(edit self, tenant: Int, offset: Int) fails Refusal {
  claim never allocates

  owner = @owner_for(tenant) else fail :unknown_tenant
  block = @find_block(owner, offset) else fail :not_a_block
  @memory[offset..block.end * cell_bytes].fill(0)
  if @books.remove_block(edit @memory, owner, block) {
    search.note_released_rows(@books, edit @memory, block)
  } else {
    search.note_freed_cells(@books, edit @memory, owner, block)
  }
}

// Returns the bytes of a tenant's block, to read or to change in place.
pub fn Allocator.block(self, tenant: Int, offset: Int) -> edit [u8]? {
  block = try @find_block(try @owner_for(tenant), offset)
  @memory[offset..block.end * cell_bytes]
}

// The bytes spent on separation, which are those of the empty rows near any row with data.
pub fn Allocator.guard_bytes(self) -> Int { @books.bands.guard_rows(@memory) * @device.row_bytes }

// The local check: whether a tenant's data at these offsets would be a safe distance from everyone
// else's. It only reads the owners of the rows under the range and near them, so it works on any
// placement, real or proposed. It's false for a range that's empty or isn't all in the device.
pub fn Allocator.is_safe(self, tenant: Int, offset: Int, size: Int) -> Bool {
  owner = @owner_for(tenant) else return false
  if offset < 0 or size <= 0 or size > @memory.size - offset { return false }
  span = Span { start: offset / cell_bytes, end: (offset + size).ceil_div(cell_bytes) }
  @books.is_clear(@memory, owner, span)
}

pub fn Allocator.row_use(self, bank: Int, row: Int) -> RowUse {
  require 0 <= bank < @device.banks, 0 <= row < @device.rows

  owner = @books.owner_of(@memory, bank, row)
  if owner >= first_tenant { return :tenant(owner - first_tenant) }
  if owner == bookkeeper { return :bookkeeping }
  if ((@books.bands.covered(@memory, row) >> bank) & 1) == 1 { :guard } else { :open }
}

// The whole device, to read. Only blocks can be written, so nothing can be put in a guard row.
pub fn Allocator.device_memory(self) -> [u8] { @memory }

fn Allocator.owner_for(self, tenant: Int) -> Owner? {
  if 0 <= tenant < @tenants { u32(first_tenant + tenant) } else { none }
}

fn Allocator.find_block(self, owner: Owner, offset: Int) -> Span? {
  if not (0 <= offset < @memory.size) or offset % cell_bytes != 0 { return none }
  if @books.owner_of_cell(@memory, offset / cell_bytes) != owner { return none }
  @books.cells.block_at(@memory, offset / cell_bytes)
}
