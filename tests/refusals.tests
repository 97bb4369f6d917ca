// A refused call changes no later answer. Each test makes the same calls with and without refusals.

import guardrows { Account, Allocator, Device }
import random { Rng }

const mib = 1 << 20

type Refused = nothing | large_resize | large_block | block_over_limit

// Returns the last block's offset, its tenant's account and the guard bytes.
fn answers_after(refused: Refused) -> (Int, Account, Int) {
  var heap = Allocator.new(Device.striped(4, 64, 4096, 4096), distance: 2, tenants: 3)
  offsets = [5120, 3584, 1024].map(size => heap.allocate(0, size))
  match refused {
    :nothing => {}
    :large_resize => expect heap.resize(0, offsets[2], mib) fails :no_room
    :large_block => expect heap.allocate(0, mib) fails :no_room
    :block_over_limit => {
      heap.set_limit(0, 0)
      expect heap.allocate(0, 16_384) fails :over_limit
      heap.set_limit(0, none)
    }
  }

  _ = heap.resize(0, offsets[1], 512)
  offset = heap.allocate(0, 5632)
  (offset, heap.account(0), heap.guard_bytes())
}

test "just asking doesn't cost a tenant more rows later" {
  (offset, account, guard_bytes) = answers_after(each(Refused.all))
  expect offset == 82_432 and account.footprint == 49_152 and guard_bytes == 49_152
  expect account == answers_after(:nothing).1
}

// Two allocators get the same calls, but only `asked` gets those that are refused.
data Twins { asked: Allocator, spared: Allocator, blocks: List<(Int, Int)>, rng: Rng }

fn Twins.new(seed: Int, bank_bits: Int, rows: Int) -> Twins {
  var rng = random.new(seed)
  row_bytes = max(4096 >> bank_bits, 256) << rng.below(2)
  stripe_bytes = max(row_bytes >> rng.below(5), 64)
  device = Device.striped(1 << bank_bits, rows, row_bytes, stripe_bytes)
  (distance, tenants) = (rng.below(4), rng.between(2, 8))
  Twins {
    asked: Allocator.new(device, distance, tenants),
    spared: Allocator.new(device, distance, tenants),
    blocks: [],
    rng,
  }
}

fn Twins.run(edit self, steps: Int, largest: Int) {
  for _ in 0..steps {
    tenant = @rng.below(@asked.tenants)
    size = 1 + @rng.below(max(largest >> @rng.below(5), 1))
    match if @blocks.is_empty() { 0 } else { @rng.below(20) } {
      0..=8 => @allocate(tenant, size)
      9..=13 => @free(@rng.below(@blocks.size))
      14..=17 => @resize(@rng.below(@blocks.size), size)
      18 => @set_limit(tenant, @asked.account(tenant).footprint + @rng.below(8 * largest))
      else => @set_limit(tenant, none)
    }

    @ask_in_vain(@rng.below(@asked.tenants), size)
    expect @asked.guard_bytes() == @spared.guard_bytes()
    for other in 0..@asked.tenants { expect @asked.account(other) == @spared.account(other) }
  }
}

fn Twins.allocate(edit self, tenant: Int, size: Int) {
  offset = @asked.allocate(tenant, size) catch _ { return }
  expect @spared.allocate(tenant, size) == offset
  @blocks.push((tenant, offset))
}

fn Twins.resize(edit self, index: Int, size: Int) {
  (tenant, offset) = @blocks[index]
  resized = @asked.resize(tenant, offset, size) catch _ { return }
  expect @spared.resize(tenant, offset, size) == resized
  @blocks[index] = (tenant, resized)
}

fn Twins.free(edit self, index: Int) {
  (tenant, offset) = @blocks.swap_remove(index)
  @asked.free(tenant, offset)
  @spared.free(tenant, offset)
}

fn Twins.set_limit(edit self, tenant: Int, limit: Int?) {
  @asked.set_limit(tenant, limit)
  @spared.set_limit(tenant, limit)
}

// Makes a call that's refused, for any of the reasons.
fn Twins.ask_in_vain(edit self, tenant: Int, size: Int) {
  whole = @asked.device.size()
  match @rng.below(5) {
    0 | 1 => expect @asked.allocate(tenant, whole) fails :no_room
    2 => if @blocks.last() is some((owner, offset)) {
      expect @asked.resize(owner, offset, whole) fails :no_room
    }
    3 => {
      // More than a whole footprint can't be had without adding to it.
      account = @asked.account(tenant)
      @asked.set_limit(tenant, 0)
      expect @asked.allocate(tenant, account.footprint - account.bytes + size) fails _
      @asked.set_limit(tenant, account.limit)
    }
    else => {
      expect @asked.allocate(tenant, 0) fails :bad_size
      expect @asked.allocate(-1, size) fails :unknown_tenant
      expect @asked.resize(tenant, 0, size) fails :not_a_block
      expect @asked.set_limit(tenant, -1) fails :bad_limit
    }
  }
}

test "refusals change no later answer, for blocks of a few rows" {
  var twins = Twins.new(each(0..60), each(0..4), 64)
  twins.run(steps: 300, largest: 2 * twins.asked.device.row_bytes)
}

test "refusals change no later answer, for blocks within a stripe" {
  var twins = Twins.new(each(0..30), each(1..5), 96)
  twins.run(steps: 600, largest: 2 * twins.asked.device.stripe_bytes)
}

test "refusals change no later answer, for blocks of up to 80 bands" {
  var twins = Twins.new(each(0..20), each(0, 2), 400)
  twins.run(steps: 200, largest: 80 * twins.asked.device.band_bytes())
}

test "refusals change no later answer, for tenants at tight limits" {
  var twins = Twins.new(each(0..30), each(1..4), 128)
  for _ in 0..30 {
    for tenant in 0..twins.asked.tenants {
      spare = twins.rng.below(16) * twins.asked.device.row_bytes
      twins.set_limit(tenant, twins.asked.account(tenant).footprint + spare)
    }

    twins.run(steps: 10, largest: twins.asked.device.band_bytes())
  }
}

test "refusals change no later answer, for any seed" (seed: u32) {
  var twins = Twins.new(seed, 2, 40)
  twins.run(steps: 100, largest: 4096)
}
