// Each owner's account: a few running totals of what it holds, and its limit.

import ./layout { Layout }
import ./owners { Owner }

// A footprint is the rows with an owner's data, and every row within the distance of those.
pub type Total = blocks | cells | rows | footprint

// The limit comes after the totals. It's stored plus 1, which leaves 0 for an owner who has none.
const limit_field = 4
const account_bytes = 40

pub type Accounts { pub readonly at: Size, pub readonly end: Size, pub readonly count: Size }
  claim @at + @count * account_bytes <= @end

pub fn Accounts.new(edit layout: Layout, count: Size) -> Accounts {
  claim result.at == old layout.size and result.end == layout.size and result.count == count

  Accounts { at: layout.reserve(count * account_bytes), end: layout.size, count }
}

pub fn Accounts.total(self, memory: [u8], owner: Owner, total: Total) -> Int {
  Int(memory.load_le64(@field_at(owner, Int(total))))
}

pub fn Accounts.add(self, edit memory: [u8], owner: Owner, total: Total, change: Int) {
  memory.store_le64(@field_at(owner, Int(total)), u64(@total(memory, owner, total) + change))
}

// The most bytes that an owner's footprint may grow to.
pub fn Accounts.limit(self, memory: [u8], owner: Owner) -> Int? {
  stored = memory.load_le64(@field_at(owner, limit_field))
  if stored == 0 { none } else { Int(stored - 1) }
}

pub fn Accounts.set_limit(self, edit memory: [u8], owner: Owner, limit: Int?) {
  stored: u64 = if limit is some(bytes) { u64(bytes) + 1 } else { 0 }
  memory.store_le64(@field_at(owner, limit_field), stored)
}

fn Accounts.field_at(self, owner: Owner, field: Int) -> Int {
  @at + Int(owner) * account_bytes + field * 8
}
