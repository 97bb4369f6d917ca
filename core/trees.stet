// Search trees that find the lowest node where a block of some size might fit.
//
// Nodes are numbered from 0, and each is in at most one tree. A node has a *limit* for each kind of
// search, which is the most cells that the search could find there. Limits may be too high: a
// search that fails at a node lowers its limit, so that it isn't tried again in vain.
//
// Each tree is a treap that's ordered by node number. A node also keeps the highest limits in its
// subtree, so a search passes over all the nodes that are too small in logarithmic time.

import ./layout { Layout }

pub const kinds = 4

pub type Kind = Int where 0 <= it < kinds

// The limit of a node that every search has to try.
pub const unknown = 0xffff_ffff

// A node's fields, each of 32 bits. A link is a node's number plus 1, which leaves 0 for a node of
// zeros that stands for every missing child.
const left = 0
const right = 1
const parent = 2
const limits = 3
const highest = limits + kinds
const node_bytes = 48
const no_link = 0

pub type Trees { roots_at: Int, nodes_at: Int }

pub fn Trees.new(edit layout: Layout, trees: Int, nodes: Int) -> Trees {
  Trees { roots_at: layout.reserve(trees * 4), nodes_at: layout.reserve((nodes + 1) * node_bytes) }
}

// Returns the lowest node, from `from` on, whose limit is at least `cells`.
pub fn Trees.first_fit(self, memory: [u8], tree: Int, kind: Kind, cells: Int, from: Int) -> Int? {
  require cells > 0

  needed = min(cells, unknown)
  var at = @root(memory, tree), fallback = no_link
  loop {
    // The fallback is the last node passed on its left that has a fit in itself or on its right.
    while @get(memory, at, highest + kind) >= needed {
      higher = @get(memory, at, right)
      if at <= from {
        at = higher
        continue
      }

      if max(@get(memory, at, limits + kind), @get(memory, higher, highest + kind)) >= needed {
        fallback = at
      }

      at = @get(memory, at, left)
    }

    if fallback == no_link { return none }
    if @get(memory, fallback, limits + kind) >= needed { return fallback - 1 }
    at = @get(memory, fallback, right)
    fallback = no_link
  }
}

pub fn Trees.raise_limit(self, edit memory: [u8], node: Int, kind: Kind, cells: Int) {
  var at = node + 1
  if @get(memory, at, limits + kind) >= cells { return }
  @set(edit memory, at, limits + kind, cells)
  while at != no_link and @get(memory, at, highest + kind) < cells {
    @set(edit memory, at, highest + kind, cells)
    at = @get(memory, at, parent)
  }
}

pub fn Trees.set_limit(self, edit memory: [u8], node: Int, kind: Kind, cells: Int) {
  var at = node + 1
  @set(edit memory, at, limits + kind, cells)
  while at != no_link and @update_highest(edit memory, at, kind) { at = @get(memory, at, parent) }
}

// Makes every kind of search try a node again.
pub fn Trees.forget_limits(self, edit memory: [u8], node: Int) {
  for kind in 0..kinds { @raise_limit(edit memory, node, kind, unknown) }
}

// Adds a node whose limits are unknown.
pub fn Trees.insert(self, edit memory: [u8], tree: Int, node: Int) {
  link = node + 1
  var above = no_link, at = @root(memory, tree)
  while at != no_link {
    above = at
    at = @get(memory, at, side_for(link, at))
  }

  @attach(edit memory, tree, above, side_for(link, above), link)
  while above != no_link and priority(link) > priority(above) {
    @rotate_up(edit memory, tree, link)
    above = @get(memory, link, parent)
  }

  @forget_limits(edit memory, node)
}

pub fn Trees.remove(self, edit memory: [u8], tree: Int, node: Int) {
  link = node + 1
  for kind in 0..kinds { @set_limit(edit memory, node, kind, 0) }
  loop {
    lower = @get(memory, link, left)
    higher = @get(memory, link, right)
    if lower == no_link and higher == no_link { break }
    @rotate_up(edit memory, tree, if priority(lower) > priority(higher) { lower } else { higher })
  }

  above = @get(memory, link, parent)
  @attach(edit memory, tree, above, side_for(link, above), no_link)
  @set(edit memory, link, parent, no_link)
}

// Makes a node the parent of its parent.
fn Trees.rotate_up(self, edit memory: [u8], tree: Int, link: Int) {
  above = @get(memory, link, parent)
  top = @get(memory, above, parent)
  inner = side_for(above, link)
  @attach(edit memory, tree, above, side_for(link, above), @get(memory, link, inner))
  @attach(edit memory, tree, link, inner, above)
  @attach(edit memory, tree, top, side_for(link, top), link)
  for kind in 0..kinds {
    _ = @update_highest(edit memory, above, kind)
    _ = @update_highest(edit memory, link, kind)
  }
}

// Makes `child` a child of `above`, or the root if that's no_link.
fn Trees.attach(self, edit memory: [u8], tree: Int, above: Int, side: Int, child: Int) {
  if above == no_link {
    memory.store_le32(@roots_at + tree * 4, u32(child))
  } else {
    @set(edit memory, above, side, child)
  }

  if child != no_link { @set(edit memory, child, parent, above) }
}

// Returns whether the subtree's highest limit changed.
fn Trees.update_highest(self, edit memory: [u8], link: Int, kind: Kind) -> Bool {
  lower = @get(memory, @get(memory, link, left), highest + kind)
  higher = @get(memory, @get(memory, link, right), highest + kind)
  most = max(@get(memory, link, limits + kind), max(lower, higher))
  if most == @get(memory, link, highest + kind) { return false }
  @set(edit memory, link, highest + kind, most)
  true
}

fn Trees.root(self, memory: [u8], tree: Int) -> Int { memory.load_le32(@roots_at + tree * 4) }

fn Trees.get(self, memory: [u8], link: Int, field: Int) -> Int {
  memory.load_le32(@nodes_at + link * node_bytes + field * 4)
}

fn Trees.set(self, edit memory: [u8], link: Int, field: Int, value: Int) {
  memory.store_le32(@nodes_at + link * node_bytes + field * 4, u32(value))
}

fn side_for(link: Int, above: Int) -> Int {
  if link < above { left } else { right }
}

// Scrambles a link. Each step can be undone, so only no_link gets the lowest priority, 0.
fn priority(link: Int) -> u64 {
  mixed = u64(link) *% 0x9e37_79b9_7f4a_7c15
  (mixed ^ (mixed >> 32)) *% 0xbf58_476d_1ce4_e5b9
}
