// Search trees that find the lowest node where a block of some size might fit.
//
// Nodes are numbered from 0, and each is in at most one tree. A node has a *note* for each kind of
// search, which is the most room that the search could find there. Each kind has its own unit: most
// count cells, but openings.stet's `open_column` counts rows. A note may be too high. A search that
// fails at a node lowers its note, so that it isn't tried again in vain.
//
// Each tree is a treap that's ordered by node number. A node also keeps the highest notes in its
// subtree, so a search passes over all the nodes that are too small in logarithmic time.

part proofs/trees

import ./layout { Layout, only_changed, table_in, u32_at }

pub const kinds = 4

pub type Kind = Int where 0 <= it < kinds

// The highest note, which makes every search try its node. To *forget* a note is to set it to this.
pub const unknown = 0xffff_ffff

// A node's fields, each of 32 bits. A link is a node's number plus 1, which leaves 0 for a node of
// zeros that stands for every missing child.
const left = 0
const right = 1
const parent = 2
const notes = 3
const highest = notes + kinds
const fields = highest + kinds
const node_bytes = 48
const no_link = 0

pub type Trees {
  pub readonly at: Size,
  nodes_at: Size,
  pub readonly end: Size,
  pub readonly count: Size,
  pub readonly nodes: Size,
}
  claim @at + @count * 4 <= @nodes_at and @nodes_at + (@nodes + 1) * node_bytes <= @end

// The trees, as claims see them. proofs/trees.stet says what a valid forest is.
pub spec data Forest { trees: Int, nodes: Int, root_bytes: [u8], field_bytes: [u8] }

pub spec fn Trees.forest(self, memory: [u8]) -> Forest {
  opaque

  claim result.trees == @count and result.nodes == @nodes

  Forest {
    trees: @count,
    nodes: @nodes,
    root_bytes: table_in(memory, @at, @at + @count * 4),
    field_bytes: table_in(memory, @nodes_at, @nodes_at + (@nodes + 1) * node_bytes),
  }
}

// Whether going down a tree from its root leads to a node.
pub spec fn Forest.has(self, tree: Int, node: Int) -> Bool {
  opaque

  0 <= tree < @trees and @leads_to(@root(tree), 0, @nodes + 1, node + 1)
}

pub spec fn Forest.is_member(self, node: Int) -> Bool {
  any tree in 0..@trees { @has(tree, node) }
}

pub spec fn Forest.note(self, node: Int, kind: Int) -> Int {
  opaque

  claim 0 <= result <= unknown

  if 0 <= node < @nodes and 0 <= kind < kinds { @get(node + 1, notes + kind) } else { 0 }
}

pub spec fn Forest.is_valid(self) -> Bool {
  opaque

  @is_ordered() and @is_summed()
}

pub spec fn have_same_members(before: Forest, after: Forest) -> Bool {
  every tree: Int {
    every node: Int { after.has(tree, node) == before.has(tree, node) }
  }
}

// One node's note for one kind of search has been set, and the forest is otherwise as it was.
pub spec fn is_note_set(before: Forest, after: Forest, node: Int, kind: Int, room: Int) -> Bool {
  after.is_valid() and have_same_members(before, after) and every other: Int {
    every other_kind: Int {
      after.note(other, other_kind)
        == if other == node and other_kind == kind { room } else { before.note(other, other_kind) }
    }
  }
}

// One node has joined or left one tree.
pub spec fn is_toggled(before: Forest, after: Forest, tree: Int, node: Int) -> Bool {
  every any_tree: Int {
    every any_node: Int {
      after.has(any_tree, any_node)
        == (before.has(any_tree, any_node) != (any_tree == tree and any_node == node))
    }
  }
}

pub spec fn are_notes_set(before: Forest, after: Forest, node: Int, room: Int) -> Bool {
  every other: Int {
    every kind in 0..kinds {
      after.note(other, kind) == if other == node { room } else { before.note(other, kind) }
    }
  }
}

pub fn Trees.new(edit layout: Layout, trees: Size, nodes: Size) -> Trees {
  claim result.at == old layout.size and result.end == layout.size
  claim result.count == trees and result.nodes == nodes

  Trees {
    at: layout.reserve(trees * 4),
    nodes_at: layout.reserve((nodes + 1) * node_bytes),
    end: layout.size,
    count: trees,
    nodes,
  }
}

// Returns the lowest node, from `from` on, whose note is at least `room`.
pub fn Trees.first_fit(self, memory: [u8], tree: Int, kind: Kind, room: Int, from: Int) -> Int? {
  spec forest = @forest(memory)

  require room > 0
  proved require @end <= memory.size and forest.is_valid() and 0 <= tree < @count and from >= 0
  claim if result is some(node) {
    from <= node and forest.has(tree, node) and forest.note(node, kind) >= min(room, unknown)
  }

  claim every node in from..(result else @nodes) {
    not forest.has(tree, node) or forest.note(node, kind) < min(room, unknown)
  }

  needed = min(room, unknown)
  spec goal = Goal { tree, kind, needed, from }
  proof search_starts(forest, goal)
  var at = @root(memory, tree), fallback = no_link
  loop {
    invariant forest.is_on_course(goal, at, fallback)
      and 0 <= at <= @nodes
      and 0 <= fallback <= @nodes

    // The fallback is the last node passed on its left that has a fit in itself or on its right.
    while @get(memory, at, highest + kind) >= needed {
      proof search_goes_down(forest, goal, at, fallback)
      higher = @get(memory, at, right)
      if at <= from {
        at = higher
        continue
      }

      if max(@get(memory, at, notes + kind), @get(memory, higher, highest + kind)) >= needed {
        fallback = at
      }

      at = @get(memory, at, left)
    }

    proof search_goes_back(forest, goal, at, fallback)
    if fallback == no_link { return none }
    if @get(memory, fallback, notes + kind) >= needed { return fallback - 1 }
    at = @get(memory, fallback, right)
    fallback = no_link
  }
}

// Returns the lowest node from `from` on, whatever its notes are.
pub fn Trees.first_from(self, memory: [u8], tree: Int, from: Int) -> Int? {
  spec forest = @forest(memory)

  proved require @end <= memory.size and forest.is_valid() and 0 <= tree < @count and from >= 0
  claim if result is some(node) { from <= node and forest.has(tree, node) }
  claim every node in from..(result else @nodes) { not forest.has(tree, node) }

  var at = @root(memory, tree), lowest = no_link
  spec var place = Place { tree, low: 0, high: @nodes + 1 }
  while at != no_link {
    invariant forest.spans(at, place) and place.tree == tree and place.low <= from
    invariant if lowest == no_link {
      place.high == @nodes + 1
    } else {
      place.high == lowest and lowest > from and forest.has(tree, lowest - 1)
    }

    proof children_split_a_span(forest, at, place)
    spec place = if at > from { Place { ..place, high: at } } else { Place { ..place, low: at } }
    if at > from { lowest = at }
    at = @get(memory, at, if at > from { left } else { right })
  }

  proof children_split_a_span(forest, at, place)
  if lowest == no_link { none } else { lowest - 1 }
}

pub fn Trees.raise_note(self, edit memory: [u8], node: Int, kind: Kind, room: Int) {
  spec before = @forest(old memory)

  proved require @end <= memory.size and before.is_valid() and before.is_member(node)
  claim only_changed(old memory, memory, @at, @end)
  claim is_note_set(before, @forest(memory), node, kind, max(before.note(node, kind), room))

  proof is_linked_if_ordered(before)
  var at = node + 1
  if @get(memory, at, notes + kind) >= room { return }
  @set(edit memory, at, notes + kind, room)
  spec raised = @forest(memory)
  while at != no_link and @get(memory, at, highest + kind) < room {
    invariant differ_in_highest(raised, @forest(memory))
      and @forest(memory).is_summed_except(at, kind)
    invariant at == no_link
      or @forest(memory).sum(at, kind) == max(@forest(memory).get(at, highest + kind), room)

    @set(edit memory, at, highest + kind, room)
    at = @get(memory, at, parent)
  }

  proof note_was_set(before, @forest(memory), node, kind, room)
}

pub fn Trees.set_note(self, edit memory: [u8], node: Int, kind: Kind, room: Int) {
  spec before = @forest(old memory)

  proved require @end <= memory.size and before.is_valid() and before.is_member(node)
  claim only_changed(old memory, memory, @at, @end)
  claim is_note_set(before, @forest(memory), node, kind, room)

  proof is_linked_if_ordered(before)
  var at = node + 1
  @set(edit memory, at, notes + kind, room)
  spec changed = @forest(memory)
  while at != no_link {
    invariant only_changed(old memory, memory, @at, @end) and 0 <= at <= @nodes
    invariant differ_in_highest(changed, @forest(memory))
      and @forest(memory).is_summed_except(at, kind)

    at = if @update_highest(edit memory, at, kind) { @get(memory, at, parent) } else { no_link }
  }

  proof note_was_set(before, @forest(memory), node, kind, room)
}

// Makes every kind of search try a node again.
pub fn Trees.forget_notes(self, edit memory: [u8], node: Int) {
  spec before = @forest(old memory)

  proved require @end <= memory.size and before.is_valid() and before.is_member(node)
  claim only_changed(old memory, memory, @at, @end) and @forest(memory).is_valid()
  claim have_same_members(before, @forest(memory))
    and are_notes_set(before, @forest(memory), node, unknown)

  for kind in 0..kinds {
    invariant are_first_notes_set(before, @forest(memory), node, kind, unknown)

    @raise_note(edit memory, node, kind, unknown)
  }
}

// Adds a node whose notes are unknown.
pub fn Trees.insert(self, edit memory: [u8], tree: Int, node: Int) {
  spec before = @forest(old memory)

  proved require @end <= memory.size and before.is_valid() and not before.is_member(node)
  proved require 0 <= tree < @count and 0 <= node < @nodes
  claim only_changed(old memory, memory, @at, @end) and @forest(memory).is_valid()
  claim is_toggled(before, @forest(memory), tree, node)
    and are_notes_set(before, @forest(memory), node, unknown)

  link = node + 1
  proof is_linked_if_ordered(before)
  var above = no_link, at = @root(memory, tree)
  proof descent_starts(before, tree, link)
  while at != no_link {
    invariant before.is_descending(tree, link, above, at)

    proof descent_goes_on(before, tree, link, above, at)
    above = at
    at = @get(memory, at, side_for(link, at))
  }

  @attach(edit memory, tree, above, side_for(link, above), link)
  spec attached = @forest(memory)
  proof leaf_was_added(before, attached, tree, link, above)
  while above != no_link and priority(link) > priority(above) {
    invariant only_changed(old memory, memory, @at, @end)
      and is_rearranged(attached, @forest(memory))

    @rotate_up(edit memory, tree, link)
    above = @get(memory, link, parent)
  }

  @forget_notes(edit memory, node)
}

pub fn Trees.remove(self, edit memory: [u8], tree: Int, node: Int) {
  spec before = @forest(old memory)

  proved require @end <= memory.size and before.is_valid() and before.has(tree, node)
  claim only_changed(old memory, memory, @at, @end) and @forest(memory).is_valid()
  claim is_toggled(before, @forest(memory), tree, node)
    and are_notes_set(before, @forest(memory), node, 0)

  link = node + 1
  proof is_linked_if_ordered(before)
  for kind in 0..kinds {
    invariant are_first_notes_set(before, @forest(memory), node, kind, 0)

    @set_note(edit memory, node, kind, 0)
  }

  spec cleared = @forest(memory)
  loop {
    invariant only_changed(old memory, memory, @at, @end)
      and is_rearranged(cleared, @forest(memory))

    proof is_linked_if_ordered(@forest(memory))
    proof children_are_members(@forest(memory), tree, link)
    lower = @get(memory, link, left)
    higher = @get(memory, link, right)
    if lower == no_link and higher == no_link { break }
    is_lower_first = higher == no_link or (lower != no_link and priority(lower) > priority(higher))
    @rotate_up(edit memory, tree, if is_lower_first { lower } else { higher })
  }

  spec sunk = @forest(memory)
  above = @get(memory, link, parent)
  @attach(edit memory, tree, above, side_for(link, above), no_link)
  @set(edit memory, link, parent, no_link)
  proof leaf_was_removed(sunk, @forest(memory), tree, link)
}

// Makes a node the parent of its parent.
fn Trees.rotate_up(self, edit memory: [u8], tree: Int, link: Int) {
  spec before = @forest(old memory)

  proved require @end <= memory.size and before.is_valid() and before.has(tree, link - 1)
  proved require before.get(link, parent) != no_link
  claim only_changed(old memory, memory, @at, @end) and is_rearranged(before, @forest(memory))

  proof may_rotate(before, tree, link)
  above = @get(memory, link, parent)
  top = @get(memory, above, parent)
  inner = side_for(above, link)
  @attach(edit memory, tree, above, side_for(link, above), @get(memory, link, inner))
  @attach(edit memory, tree, link, inner, above)
  @attach(edit memory, tree, top, side_for(link, top), link)
  for kind in 0..kinds {
    invariant is_rotated(before, @forest(memory), tree, link)
    invariant are_resummed(before, @forest(memory), link, above, kind)

    _ = @update_highest(edit memory, above, kind)
    _ = @update_highest(edit memory, link, kind)
  }

  proof rotation_keeps_forest(before, @forest(memory), tree, link)
}

// Makes `child` a child of `above`, or the root if that's no_link.
fn Trees.attach(self, edit memory: [u8], tree: Int, above: Int, side: Int, child: Int) {
  proved require @end <= memory.size and 0 <= tree < @count and (side == left or side == right)
  proved require 0 <= above <= @nodes and 0 <= child <= @nodes
  claim only_changed(old memory, memory, @at, @end)
  claim is_attached(@forest(old memory), @forest(memory), tree, above, side, child)

  if above == no_link {
    @set_root(edit memory, tree, child)
  } else {
    @set(edit memory, above, side, child)
  }

  if child != no_link { @set(edit memory, child, parent, above) }
}

// Returns whether the subtree's highest note changed.
fn Trees.update_highest(self, edit memory: [u8], link: Int, kind: Kind) -> Bool {
  spec before = @forest(old memory)

  proved require @end <= memory.size and 1 <= link <= @nodes
  proved require before.get(link, left) <= @nodes and before.get(link, right) <= @nodes
  claim only_changed(old memory, memory, @at, @end)
  claim is_field_set(before, @forest(memory), link, highest + kind, before.sum(link, kind))
  claim result == (before.get(link, highest + kind) != before.sum(link, kind))

  lower = @get(memory, @get(memory, link, left), highest + kind)
  higher = @get(memory, @get(memory, link, right), highest + kind)
  most = max(@get(memory, link, notes + kind), max(lower, higher))
  if most == @get(memory, link, highest + kind) { return false }
  @set(edit memory, link, highest + kind, most)
  true
}

fn Trees.root(self, memory: [u8], tree: Int) -> Int {
  claim if @end <= memory.size and 0 <= tree < @count { result == @forest(memory).root(tree) }

  memory.load_le32(@at + tree * 4)
}

fn Trees.set_root(self, edit memory: [u8], tree: Int, link: Int) {
  spec before = @forest(old memory)

  proved require @end <= memory.size and 0 <= tree < @count
  claim only_changed(old memory, memory, @at, @end)
  claim every other: Int {
    @forest(memory).root(other) == if other == tree { link } else { before.root(other) }
  }

  claim every any_link: Int {
    every field: Int {
      @forest(memory).get(any_link, field) == before.get(any_link, field)
    }
  }

  memory.store_le32(@at + tree * 4, u32(link))
}

fn Trees.get(self, memory: [u8], link: Int, field: Int) -> Int {
  claim if @end <= memory.size and 0 <= link <= @nodes and 0 <= field < fields {
    result == @forest(memory).get(link, field)
  }

  memory.load_le32(@nodes_at + link * node_bytes + field * 4)
}

fn Trees.set(self, edit memory: [u8], link: Int, field: Int, value: Int) {
  proved require @end <= memory.size and 0 <= link <= @nodes and 0 <= field < fields
  claim only_changed(old memory, memory, @at, @end)
  claim is_field_set(@forest(old memory), @forest(memory), link, field, value)

  memory.store_le32(@nodes_at + link * node_bytes + field * 4, u32(value))
}

fn side_for(link: Int, above: Int) -> Int {
  if link < above { left } else { right }
}

// Scrambles a link. Each step can be undone, so no two links get the same priority.
fn priority(link: Int) -> u64 {
  mixed = u64(link) *% 0x9e37_79b9_7f4a_7c15
  (mixed ^ (mixed >> 32)) *% 0xbf58_476d_1ce4_e5b9
}
