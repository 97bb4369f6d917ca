import random

const row_bytes = 1024
const band_bytes = 4 * row_bytes

// With these sizes, the bookkeeping takes most of the first 6 bands.
fn small_allocator() -> Allocator {
  Allocator.new(Device.striped(4, 64, row_bytes, 256), distance: 2, tenants: 8)
}

fn Allocator.guard_rows(self) -> Int { @guard_bytes() / @device.row_bytes }

test "a block keeps what's written, and is wiped when it's freed" {
  var heap = small_allocator()
  offset = heap.allocate(0, 100)
  edit bytes = try heap.block(0, offset)
  expect bytes.size == 128
  bytes.fill(7)
  expect heap.memory[offset..offset + 128].all(byte => byte == 7)
  heap.free(0, offset)
  expect heap.memory[heap.bookkeeping_bytes..].all(byte => byte == 0)
}

test "a tenant's row is filled before it gets another, though its stripes are scattered" {
  var heap = small_allocator()
  rows = List.filled_by(16, _ => heap.device.locate(heap.allocate(0, 64)))
  expect rows.all(row => row == rows[0])
  expect heap.device.locate(heap.allocate(0, 64)) != rows[0]
}

test "neighbors share the guard between them, and it goes when they do" {
  var heap = small_allocator()
  expect heap.guard_rows() == 8
  offsets = [0, 1, 2].map(tenant => heap.allocate(tenant, 8 * band_bytes))
  expect heap.guard_rows() == 32
  heap.free(1, offsets[1])
  expect heap.guard_rows() == 32
  heap.free(2, offsets[2])
  expect heap.guard_rows() == 16
  heap.free(0, offsets[0])
  expect heap.guard_rows() == 8
}

test "only a block's tenant can reach it or free it, and only by its offset" {
  var heap = small_allocator()
  offset = heap.allocate(0, 200)
  wrong = each(0, -64, offset + 1, offset + 64, offset + 256, 1 << 18, Int.max_value())
  expect heap.block(0, wrong) is none and heap.block(1, offset) is none
  expect heap.free(0, wrong) fails :not_a_block
  expect heap.free(1, offset) fails :not_a_block
  heap.free(0, offset)
  expect heap.free(0, offset) fails :not_a_block
}

test "no tenant's number reaches the bookkeeping" {
  var heap = small_allocator()
  tenant = each(-2, -1, 8, (1 << 32) - 1, Int.max_value())
  expect heap.block(tenant, 0) is none
  expect heap.free(tenant, 0) fails :unknown_tenant
  expect heap.allocate(tenant, 1) fails :unknown_tenant
  expect heap.account(tenant) fails :unknown_tenant
  expect heap.evict(tenant) fails :unknown_tenant
  expect heap.set_limit(tenant, each(-1, 0)) fails :unknown_tenant
}

test "impossible sizes are refused" {
  var heap = small_allocator()
  expect heap.allocate(0, each(0, -1, Int.min_value())) fails :bad_size
  expect heap.allocate(0, each(60 * band_bytes, Int.max_value())) fails :no_room
}

test "an impossible setup is refused" {
  device = Device.striped(4, 64, row_bytes, 256)
  expect Allocator.new(device, each(-1, 64), 1) fails :distance
  expect Allocator.new(device, 1, each(0, 1 << 32)) fails :tenants
  expect Allocator.new(device, 1, max_tenants) fails :device_too_small
}

test "the bookkeeping doesn't fit in rows of 64 bytes, and takes over half of rows of 128" {
  narrowest = Device.striped(64, 1024, 64, 64)
  expect Allocator.new(narrowest, distance: 2, tenants: 1) fails :device_too_small
  heap = Allocator.new(Device.striped(64, 1024, 128, 64), distance: 2, tenants: 1)
  expect heap.bookkeeping_bytes == 4_564_416 and heap.device.size() == 8_388_608
}

// One bank's rows, with # for the bookkeeping, a digit for a tenant and - for a guard.
fn Allocator.picture(self, bank: Int) -> Text {
  rows = List.filled_by(@device.rows, row => match @row_use(bank, row) {
    :open => Text(" ")
    :guard => "-"
    :bookkeeping => "#"
    :tenant(tenant) => "{tenant}"
  })

  rows.join("").trim_end()
}

test "the local check turns down rows near the bookkeeping or another tenant" {
  var heap = small_allocator()
  offset = heap.allocate(0, 2 * band_bytes)
  expect heap.picture(0) == "######--00--"
  expect heap.is_safe(0, offset, 2 * band_bytes) and not heap.is_safe(1, offset, 1)
  expect not heap.is_safe(0, offset - 1, 2) and heap.is_safe(0, offset, 5 * band_bytes)
  expect heap.is_safe(1, 12 * band_bytes, 1) and not heap.is_safe(1, 12 * band_bytes - 1, 1)
}

test "the local check turns down what isn't a placement" {
  heap = small_allocator()
  last = heap.device.size() - 1
  expect heap.is_safe(0, last, 1) and not heap.is_safe(each(-1, 8), last, 1)
  expect not heap.is_safe(0, last, each(0, -1, 2, Int.max_value()))
  expect not heap.is_safe(0, each(-1, Int.min_value(), Int.max_value()), 1)
}

test "a territory grows into its own guard, which moves out" {
  var heap = small_allocator()
  for _ in 0..5 { _ = heap.allocate(0, band_bytes) }
  expect heap.picture(0) == "######--00000--" and heap.guard_rows() == 16
}

test "a territory that's hemmed in above grows downward, and leaves no gaps" {
  var heap = small_allocator()
  first = heap.allocate(1, 20 * band_bytes)
  var lowest = heap.allocate(0, band_bytes)
  _ = heap.allocate(2, band_bytes)
  heap.free(1, first)
  size = each(1024, 2112, 4096, 6400)
  for _ in 0..10 {
    lowest -= size
    expect heap.allocate(0, size) == lowest
  }
}

test "a territory that shrinks gives back its rows and guards" {
  var heap = small_allocator()
  offsets = List.filled_by(7, _ => heap.allocate(0, band_bytes))
  for offset in offsets[1..6] { heap.free(0, offset) }
  expect heap.picture(0) == "######--0-- --0--"
  heap.free(0, offsets[6])
  expect heap.picture(0) == "######--0--"
  _ = heap.allocate(1, band_bytes)
  expect heap.picture(0) == "######--0--1--"
}

test "one tenant can have every row past the bookkeeping's guard" {
  var heap = small_allocator()
  size = each(64, 1024, 56 * band_bytes)
  for _ in 0..56 * band_bytes / size { _ = heap.allocate(0, size) }
  expect heap.allocate(0, 1) fails :no_room
  expect heap.guard_rows() == 8
}

test "a tenant who is hemmed in starts a territory with room, and grows down to the guard" {
  var heap = small_allocator()
  for tenant in [0, 1, 0] { _ = heap.allocate(tenant, band_bytes) }
  expect heap.picture(0) == "######--0--1-- --0--"
  for _ in 0..3 { _ = heap.allocate(0, band_bytes) }
  expect heap.picture(0) == "######--0--1--0000--"
}

test "tenants who take turns spend under a tenth as much on guards as on data" {
  var heap = Allocator.new(Device.striped(4, 4096, row_bytes, 256), distance: 2, tenants: 4)
  size = each(256, band_bytes)
  for turn in 0..1024 * band_bytes / size { _ = heap.allocate(turn % 4, size) }
  expect heap.guard_bytes() * 10 < 1024 * band_bytes
}

test "a small tenant grows along one bank, and needs no more guards to do it" {
  var heap = small_allocator()
  for _ in 0..8 * row_bytes / 64 { _ = heap.allocate(0, 64) }
  expect heap.picture(0) == "######--00000000--" and heap.guard_rows() == 10
}

test "a small tenant who is hemmed in starts a column with room" {
  var heap = Allocator.new(Device.striped(4, 64, row_bytes, row_bytes), distance: 2, tenants: 8)
  for tenant in 0..8 { _ = heap.allocate(tenant, row_bytes) }
  bank = heap.device.locate(heap.allocate(0, row_bytes)).bank
  expect heap.picture(bank) == "######--0--7-- --0--"
  for _ in 0..3 { _ = heap.allocate(0, row_bytes) }
  expect heap.picture(bank) == "######--0--7--0000--"
}

test "a tenant with many small blocks leaves whole bands for wide ones" {
  var heap = small_allocator()
  for _ in 0..16 * band_bytes / 256 { _ = heap.allocate(0, 256) }
  expect heap.allocate(1, 38 * band_bytes) succeeds
}

test "a block goes where it would with no limit, whenever that's allowed" {
  var heap = small_allocator(), rng = random.new(each(0..40))
  for _ in 0..60 {
    (tenant, cells) = (rng.below(3), rng.between(1, 1 << rng.below(8)))
    if rng.chance(0.05) { _ = heap.evict(tenant) }
    owner = try heap.owner_for(tenant)
    var tables = copy heap.tables()
    start = search.find_place(heap.books, edit tables, owner, cells) else continue
    blocks.add(heap.books, edit tables, owner, Span { start, end: start + cells })
    needed = heap.books.accounts.total(tables, owner, :footprint) * row_bytes
    heap.set_limit(tenant, if needed == heap.account(tenant).footprint { 0 } else { needed })
    expect heap.allocate(tenant, cells * cell_bytes) == start * cell_bytes
  }
}

fn Allocator.twin(self) -> Allocator {
  Allocator {
    device: @device,
    distance: @distance,
    tenants: @tenants,
    bookkeeping_bytes: @bookkeeping_bytes,
    books: @books,
    memory: @memory,
  }
}

test "a block that moves goes where a new one would, while the old one is held" {
  var heap = small_allocator(), rng = random.new(each(0..40))
  var offsets = List.filled_by(12, index => heap.allocate(index % 3, 64)), moves = 0
  for _ in 0..60 {
    (index, size) = (rng.below(offsets.size), rng.between(1, 64 << rng.below(8)))
    tenant = index % 3
    heap.set_limit(tenant, if rng.chance(0.5) { rng.below(48 * row_bytes) } else { none })
    var twin = heap.twin()
    offset = heap.resize(tenant, offsets[index], size) catch _ {
      expect twin.allocate(tenant, size) fails _
      continue
    }

    if offset == offsets[index] { continue }
    expect twin.allocate(tenant, size) == offset
    offsets[index] = offset
    moves += 1
  }

  expect moves > 0
}

// Flips every bit that a tenant could disturb, outside the rows that its own blocks are in.
fn Allocator.hammer(edit self, own_rows: [Row]) {
  for offset in 0..@memory.size by cell_bytes {
    place = @device.locate(offset)
    if own_rows.has(place) { continue }
    if own_rows.any(own => own.bank == place.bank and (own.row - place.row).abs() <= @distance) {
      for edit byte in @memory[offset..offset + cell_bytes] { byte = ~byte }
    }
  }
}

test "a tenant who hammers all its rows harms no other block, and not the bookkeeping" {
  var heap = small_allocator(), blocks = List<(Int, Int)>(), own_rows = List<Row>()
  attacker = each(0..3)
  for turn in 0..30 {
    tenant = turn % 3
    offset = heap.allocate(tenant, 1 + turn * turn * 3)
    edit bytes = try heap.block(tenant, offset)
    bytes.fill(u8(tenant + 1))
    blocks.push((tenant, offset))
    if tenant != attacker { continue }
    for at in offset..offset + bytes.size by cell_bytes {
      own_rows.push_unique(heap.device.locate(at))
    }
  }

  before = copy heap.memory
  heap.hammer(own_rows)
  expect heap.memory != before
  expect heap.memory[..heap.bookkeeping_bytes] == before[..heap.bookkeeping_bytes]
  for (tenant, offset) in blocks {
    expect (try heap.block(tenant, offset)).all(byte => Int(byte) == tenant + 1)
    heap.free(tenant, offset)
  }

  expect heap.guard_rows() == 8
}
