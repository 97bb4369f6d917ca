// Takes random steps on random devices, and holds each step to the plain version of the rules.

import guardrows { Account, Allocator, Device, Refusal, RowUse }
import random { Rng }
import ../core/helpers { typical_masks }
import ./plain { Block, Plain, bookkeeper, cell }

data Trial { heap: Allocator, plain: Plain, rng: Rng }

// A device like a real one, with a short distance.
fn Trial.typical(seed: Int, bank_bits: Int, rows: Int, band_bytes: Int, tenants: Int) -> Trial {
  var rng = random.new(seed)
  row_bytes = band_bytes >> bank_bits
  masks = typical_masks(edit rng, bank_bits, row_bytes)
  distance = rng.below(4)
  Trial.new(rng, rows, row_bytes, masks, distance, tenants)
}

// A device with any masks that Device.new takes.
fn Trial.unusual(seed: Int, bank_bits: Int, rows: Int, distance: Int) -> Trial {
  var rng = random.new(seed)

  // The bookkeeping takes about 70 bytes for each row, so a device with rows of 64 is refused.
  band_bytes = max(4096, 128 << bank_bits) << rng.below(2)
  masks = any_masks(edit rng, bank_bits, band_bytes)
  tenants = rng.between(2, 5)
  Trial.new(rng, rows, band_bytes >> bank_bits, masks, distance, tenants)
}

// Starts with a different bit of the band for each mask, in any order. Adding one mask to another
// leaves the banks even, and so does any bit above the band's, and that reaches every valid set.
fn any_masks(edit rng: Rng, count: Int, band_bytes: Int) -> List<u64> {
  var bits = List.filled_by((band_bytes / cell).trailing_zeros(), bit => u64(cell) << bit)
  rng.shuffle(edit bits)
  var masks = copy bits[..count]
  for edit mask in masks {
    if rng.chance(0.5) { mask |= rng.next() & ~u64(band_bytes - 1) }
    for spare in bits[count..] {
      if rng.chance(0.15) { mask |= spare }
    }
  }

  for _ in 0..rng.below(count * count + 1) {
    (to, from) = (rng.below(count), rng.below(count))
    if to != from { masks[to] ^= masks[from] }
  }

  masks
}

fn Trial.new(
  take rng: Rng,
  rows: Int,
  row_bytes: Int,
  masks: [u64],
  distance: Int,
  tenants: Int,
) -> Trial {
  heap = Allocator.new(Device.new(rows, row_bytes, masks), distance, tenants)
  var plain = Plain.new(rows, row_bytes, masks, distance)
  plain.blocks.push(Block { tenant: bookkeeper, offset: 0, size: heap.bookkeeping_bytes })
  Trial { heap, plain, rng }
}

fn Trial.run(edit self, steps: Int, largest: Int) {
  for step in 0..steps {
    // Spells of filling and of emptying take turns.
    if @plain.blocks.size > 1 and @rng.chance(if step % 60 < 40 { 0.25 } else { 0.7 }) {
      @free(@rng.between(1, @plain.blocks.size - 1))
    } else if @rng.chance(0.02) {
      @evict(@rng.below(@heap.tenants))
    } else if @rng.chance(0.25) {
      @try_the_largest(@rng.below(@heap.tenants))
    } else if @rng.chance(0.2) {
      @try_the_largest_in_own_rows(@rng.below(@heap.tenants))
    } else {
      size = 1 + @rng.below(max(largest >> @rng.below(9), 1))
      @allocate(@rng.below(@heap.tenants), size)
    }

    @check_rows()
    @check_accounts()
  }

  @check_bytes()
  while @plain.blocks.size > 1 { @free(1) }
  @check_rows()
  @check_accounts()
  @check_bytes()
}

// Tenants spread out with no limit, and then ask for blocks under tight ones.
fn Trial.run_with_limits(edit self, steps: Int, largest: Int) {
  for _ in 0..steps {
    tenant = @rng.below(@heap.tenants)
    size = 1 + @rng.below(max(largest >> @rng.below(9), 1))
    match @rng.below(10) {
      0..=2 => if @plain.blocks.size > 1 { @free(@rng.between(1, @plain.blocks.size - 1)) }
      3 => if @rng.chance(0.3) { @evict(tenant) }
      4 | 5 => {
        @set_limit(tenant, none)
        @allocate(tenant, size)
      }
      6 => {
        @set_limit(tenant, @rng.below(2 * (@heap.account(tenant).footprint + largest)))
        @allocate(tenant, size)
      }
      else => @try_the_cheapest(tenant, size.round_up(cell))
    }

    @check_rows()
    @check_accounts()
  }

  @check_bytes()
}

// Blocks are resized among the other calls, whose answers would show any harm to the bookkeeping.
fn Trial.run_with_resizes(edit self, steps: Int, largest: Int) {
  for _ in 0..steps {
    tenant = @rng.below(@heap.tenants)
    size = 1 + @rng.below(max(largest >> @rng.below(9), 1))
    if @plain.blocks.size == 1 { @allocate(tenant, size) }
    if @plain.blocks.size == 1 { continue }
    index = @rng.between(1, @plain.blocks.size - 1)
    block = @plain.blocks[index]
    match @rng.below(16) {
      0 => @free(index)
      1 => if @rng.chance(0.2) { @evict(tenant) } else { @try_the_largest(tenant) }
      2 => @try_the_largest_in_own_rows(tenant)
      3..=5 => @allocate(tenant, size)
      6..=8 => @resize(index, 1 + @rng.below(block.size))
      9..=11 => @resize(index, block.size + size)
      12 => @try_the_longest(index)
      else => @try_growing_at_the_limit(index, size)
    }

    @check_rows()
    @check_accounts()
  }

  @check_bytes()
}

// Grows a block as far as is safe where it is, or a byte further.
fn Trial.try_the_longest(edit self, index: Int) {
  (block, holders) = (@plain.blocks[index], @plain.holders())
  safe = Set.of(@plain.places(cell, row => @plain.is_safe(holders, block.tenant, row)))
  var size = block.size
  while safe.has(block.offset + size) { size += cell }
  @resize(index, size + @rng.below(2))
  if @rng.chance(0.8) { @resize(index, block.size) }
}

// Grows a block under a limit that just lets it stay where it is, or just doesn't.
fn Trial.try_growing_at_the_limit(edit self, index: Int, extra: Int) {
  block = @plain.blocks[index]
  end = block.offset + block.size
  footprint = @plain.footprint(@plain.holders(), block.tenant)
  growth = @plain.growth(footprint, end, min(extra, @heap.device.size() - end))
  needed = (footprint.count(is_in => is_in) + growth) * @heap.device.row_bytes
  @set_limit(block.tenant, needed - @rng.below(2))
  @resize(index, block.size + extra)
  if @rng.chance(0.8) { @set_limit(block.tenant, none) }
}

fn Trial.resize(edit self, index: Int, asked: Int) {
  block = @plain.blocks[index]
  (tenant, size, holders) = (block.tenant, asked.round_up(cell), @plain.holders())
  footprint = @plain.footprint(holders, tenant)
  safe = @plain.places(size, row => @plain.is_safe(holders, tenant, row))
  in_own_rows = @plain.places(size, row => holders[row] == tenant)

  (end, extra) = (block.offset + block.size, size - block.size)
  may_stay =
    extra > 0 and @plain.places(extra, row => @plain.is_safe(holders, tenant, row)).has(end)
  stays = extra <= 0
    or (may_stay
      and @keeps_to_limit(tenant, footprint, end, extra)
      and (in_own_rows.is_empty()
        or @plain.rows_under(end, extra).all(row => holders[row] == tenant)))

  offset = @heap.resize(tenant, block.offset, asked) catch refusal {
    expect refusal == if safe.is_empty() and not may_stay { Refusal.no_room } else { :over_limit }
    expect not stays and not safe.any(place => @keeps_to_limit(tenant, footprint, place, size))
    @check_bytes()
    return
  }

  if stays {
    expect offset == block.offset
  } else {
    expect safe.has(offset) and @keeps_to_limit(tenant, footprint, offset, size)
    expect in_own_rows.is_empty() or in_own_rows.has(offset)
  }

  var expected = List.filled(min(size, block.size), filling(block.offset))
  expected.grow_to(size, 0)
  edit bytes = @heap.block(tenant, offset) else panic("the resized block is missing")
  expect bytes == expected
  bytes.fill(filling(offset))
  @plain.blocks[index] = Block { tenant, offset, size }
  @check_bytes()
}

// Few places add as little to a footprint as the cheapest, so a search that misses one fails here.
fn Trial.try_the_cheapest(edit self, tenant: Int, size: Int) {
  holders = @plain.holders()
  footprint = @plain.footprint(holders, tenant)
  safe = @plain.places(size, row => @plain.is_safe(holders, tenant, row))
  cheapest = safe.map(place => @plain.growth(footprint, place, size)).min() else 0
  needed = (footprint.count(is_in => is_in) + cheapest) * @heap.device.row_bytes
  @set_limit(tenant, max(needed - 1, 0))
  @allocate(tenant, size)
  @set_limit(tenant, needed)
  @allocate(tenant, size)
}

fn Trial.set_limit(edit self, tenant: Int, limit: Int?) {
  @heap.set_limit(tenant, limit)
  if limit is some(bytes) {
    @plain.limits[tenant] = bytes
  } else {
    _ = @plain.limits.swap_remove(tenant)
  }
}

// The largest safe block usually has just one place, so a search that misses anything fails here.
fn Trial.try_the_largest(edit self, tenant: Int) {
  holders = @plain.holders()
  largest = @plain.largest_place(row => @plain.is_safe(holders, tenant, row))
  @allocate(tenant, largest + 1)
  if largest == 0 { return }
  @allocate(tenant, largest)
  @check_rows()
  if @rng.chance(0.8) { @free(@plain.blocks.size - 1) }
}

// Tries the largest block that has to stay in a tenant's rows, or the smallest that can't.
fn Trial.try_the_largest_in_own_rows(edit self, tenant: Int) {
  holders = @plain.holders()
  largest = @plain.largest_place(row => holders[row] == tenant)
  if largest == 0 { return }
  count = @plain.blocks.size
  @allocate(tenant, largest + @rng.below(2))
  if @plain.blocks.size > count and @rng.chance(0.5) { @free(count) }
}

fn Trial.allocate(edit self, tenant: Int, asked: Int) {
  size = asked.round_up(cell)
  holders = @plain.holders()
  safe = @plain.places(size, row => @plain.is_safe(holders, tenant, row))
  in_own_rows = @plain.places(size, row => holders[row] == tenant)
  footprint = @plain.footprint(holders, tenant)
  offset = @heap.allocate(tenant, asked) catch refusal {
    expect refusal == if safe.is_empty() { Refusal.no_room } else { :over_limit }
    expect not safe.any(place => @keeps_to_limit(tenant, footprint, place, size))
    return
  }

  expect safe.has(offset) and @keeps_to_limit(tenant, footprint, offset, size)
  expect in_own_rows.is_empty() or in_own_rows.has(offset)
  if not @plain.limits.has(tenant) { @check_growth(holders, safe, tenant, offset, size) }

  edit bytes = @heap.block(tenant, offset) else panic("the new block is missing")
  expect bytes.size == size
  bytes.fill(filling(offset))
  @plain.blocks.push(Block { tenant, offset, size })
}

fn Trial.keeps_to_limit(self, tenant: Int, footprint: [Bool], offset: Int, size: Int) -> Bool {
  limit = @plain.limits.get(tenant) else return true
  growth = @plain.growth(footprint, offset, size)
  growth == 0 or (footprint.count(is_in => is_in) + growth) * @heap.device.row_bytes <= limit
}

// If the territory can grow, no new one is started.
fn Trial.check_growth(self, holders: [Int?], safe: [Int], tenant: Int, offset: Int, size: Int) {
  beside = @row_numbers_near(holders, tenant, 1)
  near = @row_numbers_near(holders, tenant, max(@plain.distance, 1))
  in_next_rows = @plain.places(size, row => @plain.is_next_to(holders, tenant, row))
  if not in_next_rows.is_empty() { expect @touches(near, offset, size) }

  // It can also grow into other banks, though a small block of a small tenant's needn't.
  is_narrow = size <= @heap.device.stripe_bytes
    and holders.count(holder => holder == tenant) < 2 * @plain.banks
  if not is_narrow and safe.any(place => @touches(beside, place, size)) {
    expect @touches(near, offset, size)
  }
}

// For each row number, whether it's within some steps of one that a tenant holds in any bank.
fn Trial.row_numbers_near(self, holders: [Int?], tenant: Int, steps: Int) -> List<Bool> {
  var near = List.filled(@plain.rows, false)
  for row, holder in holders {
    number = row % @plain.rows
    if holder == tenant {
      near[max(number - steps, 0)..min(number + steps + 1, near.size)].fill(true)
    }
  }

  near
}

fn Trial.touches(self, row_numbers: [Bool], offset: Int, size: Int) -> Bool {
  band_bytes = @plain.row_of_cell.size * cell / @plain.rows
  row_numbers[offset / band_bytes..(offset + size).ceil_div(band_bytes)].has(true)
}

fn Trial.free(edit self, index: Int) {
  block = @plain.blocks.remove(index)
  expect @heap.block(block.tenant, block.offset) is some(bytes)
    and bytes == List.filled(block.size, filling(block.offset))
  expect @heap.free((block.tenant + 1) % @heap.tenants, block.offset) fails :not_a_block
  @heap.free(block.tenant, block.offset)
}

fn Trial.evict(edit self, tenant: Int) {
  expect @heap.evict(tenant) == @plain.blocks.count(block => block.tenant == tenant)
  @plain.blocks.retain(block => block.tenant != tenant)
  @check_bytes()
}

fn filling(offset: Int) -> u8 { u8(1 + offset / cell % 255) }

fn Trial.check_rows(edit self) {
  holders = @plain.holders()
  var guards = 0
  for row, holder in holders {
    expected: RowUse = match holder {
      some(tenant) => if tenant == bookkeeper { :bookkeeping } else { :tenant(tenant) }
      none => if @plain.is_guard(holders, row) { :guard } else { :open }
    }

    expect @heap.row_use(row / @plain.rows, row % @plain.rows) == expected
    if holder is some(tenant) { expect @plain.is_safe(holders, tenant, row) }
    if expected == :guard { guards += 1 }
  }

  expect @heap.guard_bytes() == guards * @heap.device.row_bytes
  for _ in 0..4 {
    tenant = @rng.below(@heap.tenants)
    offset = @rng.below(@heap.device.size())
    size = 1 + @rng.below(min(@heap.device.size() - offset, 4 << @rng.below(13)))
    expect @heap.is_safe(tenant, offset, size)
      == @plain.rows_under(offset, size).all(row => @plain.is_safe(holders, tenant, row))
  }
}

fn Trial.check_accounts(self) {
  holders = @plain.holders()
  row_bytes = @heap.device.row_bytes
  for tenant in 0..@heap.tenants {
    blocks = @plain.blocks.filter(block => block.tenant == tenant)
    footprint = if blocks.is_empty() { 0 } else { @plain.footprint(holders, tenant).count(x => x) }
    expect @heap.account(tenant) == Account {
      blocks: blocks.size,
      bytes: blocks.sum(block => block.size),
      row_bytes: holders.count(holder => holder == tenant) * row_bytes,
      footprint: footprint * row_bytes,
      limit: @plain.limits.get(tenant),
    }
  }
}

// Past the bookkeeping, the device has what was written to its blocks, and nothing else.
fn Trial.check_bytes(self) {
  var expected = List.filled(@heap.device.size(), u8(0))
  for block in @plain.blocks {
    expected[block.offset..block.offset + block.size].fill(filling(block.offset))
  }

  start = @heap.bookkeeping_bytes
  is_same = @heap.device_memory()[start..] == expected[start..]
  expect is_same
}

test "the rules hold for a few tenants in a crowded device" {
  var trial = Trial.typical(each(0..24), each(0, 2, 3), 40, 4096, 4)
  trial.run(steps: 200, largest: 16_384)
}

test "the rules hold for many tenants with small blocks" {
  var trial = Trial.typical(each(0..12), each(2, 4), 24, 8192, 12)
  trial.run(steps: 300, largest: 2048)
}

test "the rules hold with 64 banks" {
  var trial = Trial.typical(each(0..6), 6, 20, 32_768, 70)
  trial.run(steps: 160, largest: 8192)
}

test "the rules hold for blocks of up to 80 bands" {
  var trial = Trial.typical(each(0..12), 1, 240, 4096, 3)
  trial.run(steps: 160, largest: 80 * 4096)
}

test "the rules hold for any seed" (seed: u32) {
  var trial = Trial.typical(seed, 2, 20, 4096, 3)
  trial.run(steps: 60, largest: 8192)
}

test "the rules hold for any masks" {
  var trial = Trial.unusual(each(0..8), each(0..=6), 30, 1)
  trial.run(steps: 120, largest: 8192)
}

test "the rules hold for long distances" {
  distance = each(4, 5, 9, 31, 32, 33, 50)
  var trial = Trial.unusual(each(0..4), each(1, 2), 20 + 5 * distance, distance)
  trial.run(steps: 100, largest: 4096 * distance)
}

test "the rules hold for every distance that a short device allows" {
  var trial = Trial.unusual(each(0..3), each(0, 2, 4), 14, each(0..14))
  trial.run(steps: 40, largest: 4096)
}

type BankBits = Int where 0 <= it <= 6
type Distance = Int where 0 <= it <= 8

test "the rules hold for any seed, masks and distance" (
  seed: u32,
  bank_bits: BankBits,
  distance: Distance,
) {
  var trial = Trial.unusual(seed, bank_bits, 12 + 4 * distance, distance)
  trial.run(steps: 40, largest: 8192)
}

test "limits hold for a few tenants in a crowded device" {
  var trial = Trial.typical(each(0..12), each(0, 2, 3), 32, 4096, 4)
  trial.run_with_limits(steps: 60, largest: 8192)
}

test "limits hold in a roomy device, for blocks of up to 4 bands" {
  var trial = Trial.typical(each(0..8), each(1, 2, 3), 72, 4096, 2)
  trial.run_with_limits(steps: 30, largest: 16_384)
}

test "limits hold for any masks, with room far from every tenant" {
  var trial = Trial.unusual(each(0..8), each(1..=4), 48, 1)
  trial.run_with_limits(steps: 24, largest: 2048)
}

test "limits hold for any seed, masks and distance" (
  seed: u32,
  bank_bits: BankBits,
  distance: Distance,
) {
  var trial = Trial.unusual(seed, bank_bits, 12 + 3 * distance, distance)
  trial.run_with_limits(steps: 12, largest: 4096)
}

test "resizing keeps the rules for a few tenants in a crowded device" {
  var trial = Trial.typical(each(0..12), each(0, 2, 3), 32, 4096, 4)
  trial.run_with_resizes(steps: 120, largest: 8192)
}

test "resizing keeps the rules for blocks of up to 80 bands" {
  var trial = Trial.typical(each(0..6), 1, 240, 4096, 3)
  trial.run_with_resizes(steps: 40, largest: 80 * 4096)
}

test "resizing keeps the rules for any seed, masks and distance" (
  seed: u32,
  bank_bits: BankBits,
  distance: Distance,
) {
  var trial = Trial.unusual(seed, bank_bits, 12 + 3 * distance, distance)
  trial.run_with_resizes(steps: 20, largest: 4096)
}
