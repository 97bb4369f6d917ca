// A refused call changes no later answer. Each test makes the same calls with and without refusals.

import guardrows { Account, Allocator, Device }

const mib = 1 << 20

type Refused = nothing | large_resize | large_block | block_over_limit

// Returns the last block's offset, its tenant's account and the guard bytes.
fn answers_after(refused: Refused) -> (Int, Account, Int) {
  var heap = Allocator.new(Device.striped(4, 64, 4096, 4096), distance: 2, tenants: 3)
  offsets = [5120, 3584, 1024].map(size => heap.allocate(0, size))
  match refused {
    :nothing => {}
    :large_resize => expect heap.resize(0, offsets[2], mib) fails :no_room
    :large_block => expect heap.allocate(0, mib) fails :no_room
    :block_over_limit => {
      heap.set_limit(0, 0)
      expect heap.allocate(0, 16_384) fails :over_limit
      heap.set_limit(0, none)
    }
  }

  _ = heap.resize(0, offsets[1], 512)
  offset = heap.allocate(0, 5632)
  (offset, heap.account(0), heap.guard_bytes())
}

test "just asking doesn't cost a tenant more rows later" {
  (offset, account, guard_bytes) = answers_after(each(Refused.all))
  expect offset == 82_432 and account.footprint == 49_152 and guard_bytes == 49_152
  expect account == answers_after(:nothing).1
}
