// Each owner's account: a few running totals of what it holds, and its limit.

part proofs/accounts

import ./bands
import ./cells { Span }
import ./layout { Layout, only_changed, table_in, u64_at }
import ./owners { Owner, are_near, nobody }
import ./proofs/counting
import ./stripes { Banks }
import ./usage as usages { OwnerMap, Usage }

// A footprint is the rows with an owner's data, and every row within the distance of those.
pub type Total = blocks | cells | rows | footprint

// The limit comes after the totals. It's stored plus 1, which leaves 0 for an owner who has none.
const limit_field = 4
const fields = 5

pub type Accounts { pub readonly at: Size, pub readonly end: Size, pub readonly count: Size }
  claim @at + @count * fields * 8 <= @end

// The table, as claims see it.
pub spec data AccountMap { bytes: [u8] }

pub spec fn Accounts.map(self, memory: [u8]) -> AccountMap {
  opaque

  AccountMap { bytes: table_in(memory, @at, @at + @count * fields * 8) }
}

pub spec fn AccountMap.total(self, owner: Owner, total: Total) -> Int { @field(owner, Int(total)) }

pub spec fn AccountMap.limit(self, owner: Owner) -> Int? {
  if @field(owner, limit_field) == 0 { none } else { @field(owner, limit_field) - 1 }
}

// The totals of rows agree with the table of owners. An owner's rows are its footprint at a
// distance of 0.
pub spec fn AccountMap.counts_rows(self, map: OwnerMap, distance: Int) -> Bool {
  opaque

  every owner: Owner {
    owner == nobody
      or (@total(owner, :rows) == map.footprint(owner, 0)
        and @total(owner, :footprint) == map.footprint(owner, distance))
  }
}

pub spec fn AccountMap.counts_blocks(self, usage: Usage) -> Bool {
  opaque

  every owner: Owner {
    owner == nobody
      or (@total(owner, :blocks) == usage.block_count(owner)
        and @total(owner, :cells) == usage.cell_count(owner))
  }
}

// Only some of one owner's totals may have changed.
pub spec fn differ_in(before: AccountMap, after: AccountMap, owner: Owner, first: Total) -> Bool {
  every other: Owner {
    every field in 0..fields {
      (other == owner and Int(first) <= field < limit_field)
        or after.field(other, field) == before.field(other, field)
    }
  }
}

pub spec fn is_set(
  before: AccountMap,
  after: AccountMap,
  owner: Owner,
  field: Int,
  value: Int,
) -> Bool {
  every other: Owner {
    every other_field in 0..fields {
      after.field(other, other_field)
        == if other == owner and other_field == field {
          value
        } else {
          before.field(other, other_field)
        }
    }
  }
}

pub spec fn is_limit_set(before: AccountMap, after: AccountMap, owner: Owner, limit: Int?) -> Bool {
  is_set(before, after, owner, limit_field, (limit else -1) + 1)
}

pub fn Accounts.new(edit layout: Layout, count: Size) -> Accounts {
  claim result.at == old layout.size and result.end == layout.size and result.count == count

  Accounts { at: layout.reserve(count * fields * 8), end: layout.size, count }
}

pub fn Accounts.total(self, memory: [u8], owner: Owner, total: Total) -> Int {
  require memory.size >= @end
  claim result >= 0 and (owner >= @count or result == @map(memory).total(owner, total))

  Int(@get(memory, owner, Int(total)))
}

pub fn Accounts.add(self, edit memory: [u8], owner: Owner, total: Total, change: Int) {
  spec before = @map(old memory)

  proved require @end <= memory.size and owner < @count
  claim only_changed(old memory, memory, @at, @end)
  claim is_set(before, @map(memory), owner, Int(total), before.total(owner, total) + change)

  @set(edit memory, owner, Int(total), u64(@total(memory, owner, total) + change))
}

// The most bytes that an owner's footprint may grow to.
pub fn Accounts.limit(self, memory: [u8], owner: Owner) -> Int? {
  require memory.size >= @end
  claim owner >= @count or result == @map(memory).limit(owner)

  stored = @get(memory, owner, limit_field)
  if stored == 0 { none } else { Int(stored - 1) }
}

pub fn Accounts.set_limit(self, edit memory: [u8], owner: Owner, limit: Int?) {
  proved require @end <= memory.size and owner < @count
  claim only_changed(old memory, memory, @at, @end)
  claim is_limit_set(@map(old memory), @map(memory), owner, limit)

  @set(edit memory, owner, limit_field, if limit is some(bytes) { u64(bytes) + 1 } else { 0 })
}

fn Accounts.get(self, memory: [u8], owner: Owner, field: Int) -> u64 {
  claim if @end <= memory.size and owner < @count and 0 <= field < fields {
    result == @map(memory).field(owner, field)
  }

  memory.load_le64(@at + (Int(owner) * fields + field) * 8)
}

fn Accounts.set(self, edit memory: [u8], owner: Owner, field: Int, value: u64) {
  proved require @end <= memory.size and owner < @count and 0 <= field < fields
  claim only_changed(old memory, memory, @at, @end)
  claim is_set(@map(old memory), @map(memory), owner, field, value)

  memory.store_le64(@at + (Int(owner) * fields + field) * 8, value)
}
