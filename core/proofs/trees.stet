part of trees

// What a valid forest is. It's *ordered* if its links fit some Shape, and *summed* if each node has
// the highest notes of its subtree.

spec fn Forest.root(self, tree: Int) -> Int {
  opaque

  claim result >= 0

  u32_at(@root_bytes, tree * 4)
}

spec fn Forest.get(self, link: Int, field: Int) -> Int {
  opaque

  claim 0 <= result <= unknown

  if 0 <= field < fields { u32_at(@field_bytes, link * node_bytes + field * 4) } else { 0 }
}

spec fn Forest.leads_to(self, at: Int, low: Int, high: Int, link: Int) -> Bool {
  opaque

  decreases max(high - low, 0)

  if not (low < at < high) { return false }
  if link < at { return @leads_to(@get(at, left), low, at, link) }
  link == at or @leads_to(@get(at, right), at, high, link)
}

// A node's tree, and the links between which its subtree has all of that tree's nodes.
spec data Place { tree: Int, low: Int, high: Int }
spec data Shape { places: [Place] }

const no_tree = -1

spec fn Shape.of(self, link: Int) -> Place {
  opaque

  if 0 <= link < @places.size { @places[link] } else { Place { tree: no_tree, low: 0, high: 0 } }
}

spec fn Shape.moved(self, link: Int, place: Place) -> Shape {
  opaque

  require 0 <= link < @places.size
  claim result.places.size == @places.size
  claim every other in 0..@places.size {
    result.of(other) == if other == link { place } else { @of(other) }
  }

  Shape { places: @places.with_item_at(link, place) }
}

spec fn Forest.is_subtree(self, shape: Shape, at: Int, above: Int, place: Place) -> Bool {
  if at == no_link {
    every link in 1..@nodes + 1 {
      not (place.low < link < place.high) or shape.of(link).tree != place.tree
    }
  } else {
    1 <= at <= @nodes and shape.of(at) == place and @get(at, parent) == above
  }
}

spec fn Forest.child(self, tree: Int, above: Int, toward: Int) -> Int {
  if above == no_link {
    @root(tree)
  } else if toward < above {
    @get(above, left)
  } else {
    @get(above, right)
  }
}

spec fn Forest.fits_at(self, shape: Shape, link: Int) -> Bool {
  opaque

  place = shape.of(link)
  above = @get(link, parent)
  if place.tree == no_tree { return @is_loose(link) }
  0 <= place.tree < @trees
    and 0 <= place.low < link < place.high <= @nodes + 1
    and @is_subtree(shape, @get(link, left), link, Place { ..place, high: link })
    and @is_subtree(shape, @get(link, right), link, Place { ..place, low: link })
    and (above == no_link or (above <= @nodes and shape.of(above).tree == place.tree))
    and @child(place.tree, above, link) == link
}

spec fn Forest.is_loose(self, link: Int) -> Bool {
  every field in 0..highest { @get(link, field) == 0 }
}

spec fn Forest.fits_root(self, shape: Shape, tree: Int) -> Bool {
  opaque

  @is_subtree(shape, @root(tree), no_link, Place { tree, low: 0, high: @nodes + 1 })
}

spec fn Forest.fits(self, shape: Shape) -> Bool {
  opaque

  0 <= @nodes <= 1 << 56
    and 0 <= @trees <= 1 << 56
    and shape.places.size == @nodes + 1
    and (every link in 1..@nodes + 1 { @fits_at(shape, link) })
    and every tree in 0..@trees { @fits_root(shape, tree) }
}

spec fn Forest.is_ordered(self) -> Bool {
  opaque

  any shape: Shape { @fits(shape) }
}

spec fn Forest.sum(self, link: Int, kind: Int) -> Int {
  lower = @get(@get(link, left), highest + kind)
  higher = @get(@get(link, right), highest + kind)
  max(@get(link, notes + kind), max(lower, higher))
}

spec fn Forest.is_summed_at(self, link: Int, kind: Int) -> Bool {
  @get(link, highest + kind) == if link == no_link { 0 } else { @sum(link, kind) }
}

spec fn Forest.is_summed(self) -> Bool {
  every link in 0..@nodes + 1 {
    every kind in 0..kinds { @is_summed_at(link, kind) }
  }
}

spec fn Forest.is_summed_except(self, stale: Int, stale_kind: Int) -> Bool {
  every link in 0..@nodes + 1 {
    every kind in 0..kinds {
      (link == stale and stale != no_link and kind == stale_kind) or @is_summed_at(link, kind)
    }
  }
}

// What follows from any shape.

spec fn Forest.is_linked_at(self, link: Int) -> Bool {
  (lower, higher) = (@get(link, left), @get(link, right))
  @get(link, parent) <= @nodes
    and @get(link, parent) != link
    and (lower == no_link or (lower < link and @get(lower, parent) == link))
    and (higher == no_link or (link < higher <= @nodes and @get(higher, parent) == link))
    and (@get(link, parent) == no_link or @child(0, @get(link, parent), link) == link)
}

spec fn Forest.is_linked(self) -> Bool {
  (every link in 1..@nodes + 1 { @is_linked_at(link) }) and every tree: Int {
    every node: Int {
      if @has(tree, node) { 0 <= tree < @trees and 0 <= node < @nodes }
    }
  }
}

proof fn subtree_has_its_nodes(
  forest: Forest,
  shape: Shape,
  at: Int,
  above: Int,
  place: Place,
  link: Int,
) {
  require forest.fits(shape), forest.is_subtree(shape, at, above, place)
  require place.tree >= 0, 0 <= place.low < place.high <= forest.nodes + 1
  decreases place.high - place.low
  claim forest.leads_to(at, place.low, place.high, link)
    == (place.low < link < place.high and shape.of(link).tree == place.tree)

  if at != no_link {
    subtree_has_its_nodes(
      forest,
      shape,
      forest.get(at, left),
      at,
      Place { ..place, high: at },
      link,
    )
    subtree_has_its_nodes(
      forest,
      shape,
      forest.get(at, right),
      at,
      Place { ..place, low: at },
      link,
    )
  }
}

proof fn shape_has_members(forest: Forest, shape: Shape) {
  require forest.fits(shape)
  claim every tree: Int {
    every node: Int {
      forest.has(tree, node)
        == (0 <= tree < forest.trees
          and 0 <= node < forest.nodes
          and shape.of(node + 1).tree == tree)
    }
  }

  prove every tree in 0..forest.trees {
    every node: Int {
      forest.has(tree, node) == (0 <= node < forest.nodes and shape.of(node + 1).tree == tree)
    }
  } by {
    subtree_has_its_nodes(
      forest,
      shape,
      forest.root(tree),
      no_link,
      Place { tree, low: 0, high: forest.nodes + 1 },
      node + 1,
    )
  }
}

proof fn is_linked_if_ordered(forest: Forest) {
  require forest.is_valid()
  claim forest.is_linked() and forest.is_summed()

  prove every shape: Shape {
    if forest.fits(shape) { forest.is_linked() }
  } by {
    shape_has_members(forest, shape)
  }
}

proof fn children_are_members(forest: Forest, tree: Int, link: Int) {
  spec lower = forest.get(link, left)
  spec higher = forest.get(link, right)
  spec are_members = (lower == no_link or forest.has(tree, lower - 1))
    and (higher == no_link or forest.has(tree, higher - 1))

  require forest.is_valid(), 0 <= link <= 1 << 56, forest.has(tree, link - 1)

  claim are_members

  prove every shape: Shape {
    if forest.fits(shape) { are_members }
  } by {
    shape_has_members(forest, shape)
  }
}

// The subtree at a link has all of a place's nodes.
spec fn Forest.spans(self, at: Int, place: Place) -> Bool {
  opaque

  0 <= place.tree < @trees and 0 <= place.low < place.high <= @nodes + 1 and any shape: Shape {
    @fits(shape) and @is_subtree(shape, at, @get(at, parent), place)
  }
}

proof fn children_split_a_span(forest: Forest, at: Int, place: Place) {
  spec is_split = if at == no_link {
    every link in place.low + 1..place.high { not forest.has(place.tree, link - 1) }
  } else {
    1 <= at <= forest.nodes
      and forest.has(place.tree, at - 1)
      and forest.spans(forest.get(at, left), Place { ..place, high: at })
      and forest.spans(forest.get(at, right), Place { ..place, low: at })
  }

  require forest.spans(at, place)

  claim is_split

  prove every shape: Shape {
    if forest.fits(shape) and forest.is_subtree(shape, at, forest.get(at, parent), place) {
      is_split
    }
  } by {
    shape_has_members(forest, shape)
  }
}

pub proof fn members_are_nodes(forest: Forest) {
  require forest.is_valid()
  claim every tree: Int {
    every node: Int {
      if forest.has(tree, node) { 0 <= tree < forest.trees and 0 <= node < forest.nodes }
    }
  }

  is_linked_if_ordered(forest)
}

pub proof fn blank_forest_is_valid(trees: Trees, memory: [u8]) {
  spec forest = trees.forest(memory)

  require trees.end <= memory.size <= 1 << 48, every i in trees.at..trees.end { memory[i] == 0 }

  claim forest.is_valid() and every tree: Int {
    every node: Int { not forest.has(tree, node) }
  }

  claim every node: Int {
    every kind: Int { forest.note(node, kind) == 0 }
  }

  prove every tree in 0..trees.count { forest.root(tree) == 0 }
  prove every link in 0..trees.nodes + 1 {
    every field in 0..fields { forest.get(link, field) == 0 }
  }

  shape = Shape {
    places: range_list(0, trees.nodes + 1).map(_ => Place { tree: no_tree, low: 0, high: 0 }),
  }

  prove every link in 0..trees.nodes + 1 { shape.of(link).tree == no_tree }
  prove every link in 1..trees.nodes + 1 { forest.fits_at(shape, link) }
  prove every tree in 0..trees.count { forest.fits_root(shape, tree) }
  prove forest.fits(shape)
  shape_has_members(forest, shape)
}

pub proof fn same_bytes_same_forest(trees: Trees, before: [u8], after: [u8]) {
  require before.size == after.size, trees.end <= before.size
  require every i in trees.at..trees.end { before[i] == after[i] }
  claim trees.forest(after) == trees.forest(before)
}

// Changing notes.

spec fn have_same_roots(before: Forest, after: Forest) -> Bool {
  after.trees == before.trees
    and after.nodes == before.nodes
    and every tree in 0..before.trees { after.root(tree) == before.root(tree) }
}

spec fn is_field_set(before: Forest, after: Forest, link: Int, field: Int, value: Int) -> Bool {
  have_same_roots(before, after) and every any_link in 0..before.nodes + 1 {
    every any_field in 0..fields {
      after.get(any_link, any_field)
        == if any_link == link and any_field == field {
          value
        } else {
          before.get(any_link, any_field)
        }
    }
  }
}

spec fn differ_in_highest(before: Forest, after: Forest) -> Bool {
  have_same_roots(before, after) and every link in 0..before.nodes + 1 {
    every field in 0..highest { after.get(link, field) == before.get(link, field) }
  }
}

spec fn are_first_notes_set(
  before: Forest,
  after: Forest,
  node: Int,
  count: Int,
  room: Int,
) -> Bool {
  after.is_valid() and have_same_members(before, after) and every other: Int {
    every kind in 0..kinds {
      after.note(other, kind)
        == if other == node and kind < count { room } else { before.note(other, kind) }
    }
  }
}

proof fn note_was_set(before: Forest, after: Forest, node: Int, kind: Int, room: Int) {
  require before.is_valid(), 0 <= node < before.nodes, before.is_member(node), 0 <= kind < kinds
  require after.is_summed(), have_same_roots(before, after)
  require every link in 0..before.nodes + 1 {
    every field in 0..highest {
      after.get(link, field)
        == if link == node + 1 and field == notes + kind { room } else { before.get(link, field) }
    }
  }

  claim is_note_set(before, after, node, kind, room)

  prove every shape: Shape {
    if before.fits(shape) { after.is_ordered() and have_same_members(before, after) }
  } by {
    shape_has_members(before, shape)

    shape_has_members(after, shape)
  }
}

// Adding and removing a leaf.

spec fn is_attached(
  before: Forest,
  after: Forest,
  tree: Int,
  above: Int,
  side: Int,
  child: Int,
) -> Bool {
  after.trees == before.trees
    and after.nodes == before.nodes
    and (every other in 0..before.trees {
      after.root(other)
        == if other == tree and above == no_link { child } else { before.root(other) }
    })
    and every link in 0..before.nodes + 1 {
      every field in 0..fields {
        after.get(link, field)
          == if link == above and above != no_link and field == side {
            child
          } else if link == child and child != no_link and field == parent {
            above
          } else {
            before.get(link, field)
          }
      }
    }
}

spec fn have_same_notes(before: Forest, after: Forest) -> Bool {
  every node: Int {
    every kind in 0..kinds { after.note(node, kind) == before.note(node, kind) }
  }
}

spec fn is_rearranged(before: Forest, after: Forest) -> Bool {
  after.is_valid() and have_same_members(before, after) and have_same_notes(before, after)
}

// The place of the subtree that's under a node, on the side that has some link.
spec fn Forest.place_under(self, shape: Shape, tree: Int, above: Int, link: Int) -> Place {
  if above == no_link { return Place { tree, low: 0, high: @nodes + 1 } }
  if link < above {
    Place { ..shape.of(above), high: above }
  } else {
    Place { ..shape.of(above), low: above }
  }
}

spec fn Forest.is_descending(self, tree: Int, link: Int, above: Int, at: Int) -> Bool {
  0 <= above <= @nodes
    and 0 <= at <= @nodes
    and at == @child(tree, above, link)
    and every shape: Shape {
      if @fits(shape) { @is_over(shape, tree, link, above) }
    }
}

spec fn Forest.is_over(self, shape: Shape, tree: Int, link: Int, above: Int) -> Bool {
  above == no_link
    or (shape.of(above).tree == tree and shape.of(above).low < link < shape.of(above).high)
}

proof fn descent_starts(forest: Forest, tree: Int, link: Int) {
  require forest.is_valid(), 0 <= tree < forest.trees
  claim forest.is_descending(tree, link, no_link, forest.root(tree))
}

proof fn descent_goes_on(forest: Forest, tree: Int, link: Int, above: Int, at: Int) {
  require forest.is_valid(),
    0 <= tree < forest.trees,
    1 <= link <= forest.nodes,
    not forest.is_member(link - 1)
  require forest.is_descending(tree, link, above, at), at != no_link
  claim forest.is_descending(tree, link, at, forest.child(tree, at, link))

  prove every shape: Shape {
    if forest.fits(shape) { forest.is_over(shape, tree, link, at) }
  } by {
    shape_has_members(forest, shape)
  }
}

proof fn leaf_was_added(before: Forest, after: Forest, tree: Int, link: Int, above: Int) {
  require before.is_valid(),
    0 <= tree < before.trees,
    1 <= link <= before.nodes,
    not before.is_member(link - 1)
  require before.is_descending(tree, link, above, no_link)
  require is_attached(before, after, tree, above, if link < above { left } else { right }, link)
  claim after.is_valid()
    and is_toggled(before, after, tree, link - 1)
    and have_same_notes(before, after)
  claim after.get(link, parent) == above

  is_linked_if_ordered(before)
  prove every shape: Shape {
    if before.fits(shape) {
      after.is_ordered()
        and is_toggled(before, after, tree, link - 1)
        and before.is_loose(link)
        and above != link
    }
  } by {
    shape_has_members(before, shape)
    leaf_fits(before, after, shape, tree, link, above)
    shape_has_members(after, shape.moved(link, before.place_under(shape, tree, above, link)))
  }
}

proof fn leaf_fits(before: Forest, after: Forest, shape: Shape, tree: Int, link: Int, above: Int) {
  require before.fits(shape),
    0 <= tree < before.trees,
    1 <= link <= before.nodes,
    shape.of(link).tree == no_tree
  require 0 <= above <= before.nodes,
    before.is_over(shape, tree, link, above),
    before.child(tree, above, link) == no_link
  require is_attached(before, after, tree, above, if link < above { left } else { right }, link)
  claim after.fits(shape.moved(link, before.place_under(shape, tree, above, link)))

  grown = shape.moved(link, before.place_under(shape, tree, above, link))
  prove every other in 1..before.nodes + 1 { after.fits_at(grown, other) } by {
    if shape.of(other).tree == tree and other != above {
      gaps_are_apart(before, shape, link, above, other)
    }
  }
}

// A link that's in no tree falls under only one of a tree's missing children.
proof fn gaps_are_apart(forest: Forest, shape: Shape, link: Int, above: Int, other: Int) {
  spec tree = shape.of(other).tree

  require forest.fits(shape), 1 <= other <= forest.nodes, 0 <= above <= forest.nodes, other != above
  require 0 <= tree < forest.trees, link != above, link != other, 1 <= link <= forest.nodes
  require forest.is_over(shape, tree, link, above), forest.child(tree, above, link) == no_link

  claim not forest.is_over(shape, tree, link, other) or forest.child(tree, other, link) != no_link

  if above != no_link { ends_are_members(forest, shape, above) }
}

// Each end of a node's place is an end of the tree, or a node above it.
proof fn ends_are_members(forest: Forest, shape: Shape, link: Int) {
  spec place = shape.of(link)

  require forest.fits(shape), 1 <= link <= forest.nodes, place.tree != no_tree
  decreases max(forest.nodes + 1 - (place.high - place.low), 0)

  claim place.low == 0
    or (shape.of(place.low).tree == place.tree and shape.of(place.low).high >= place.high)
  claim place.high == forest.nodes + 1
    or (shape.of(place.high).tree == place.tree and shape.of(place.high).low <= place.low)

  above = forest.get(link, parent)
  if above != no_link { ends_are_members(forest, shape, above) }
}

spec fn is_detached(before: Forest, after: Forest, tree: Int, link: Int) -> Bool {
  above = before.get(link, parent)
  side = if link < above { left } else { right }
  after.trees == before.trees
    and after.nodes == before.nodes
    and (every other in 0..before.trees {
      after.root(other)
        == if other == tree and above == no_link { no_link } else { before.root(other) }
    })
    and every other in 0..before.nodes + 1 {
      every field in 0..fields {
        after.get(other, field)
          == if (other == above and above != no_link and field == side)
              or (other == link and field == parent) {
                no_link
              } else {
                before.get(other, field)
              }
      }
    }
}

proof fn leaf_was_removed(before: Forest, after: Forest, tree: Int, link: Int) {
  require before.is_valid(), 1 <= link <= before.nodes, before.has(tree, link - 1)
  require before.get(link, left) == no_link, before.get(link, right) == no_link
  require every kind in 0..kinds { before.note(link - 1, kind) == 0 }
  require is_detached(before, after, tree, link)
  claim after.is_valid()
    and is_toggled(before, after, tree, link - 1)
    and have_same_notes(before, after)

  is_linked_if_ordered(before)

  prove every shape: Shape {
    if before.fits(shape) {
      after.is_ordered() and is_toggled(before, after, tree, link - 1)
    }
  } by {
    shape_has_members(before, shape)
    rest_fits(before, after, shape, tree, link)
    shape_has_members(after, shape.moved(link, Place { tree: no_tree, low: 0, high: 0 }))
  }
}

proof fn rest_fits(before: Forest, after: Forest, shape: Shape, tree: Int, link: Int) {
  require before.fits(shape),
    1 <= link <= before.nodes,
    0 <= tree < before.trees,
    shape.of(link).tree == tree
  require every field in 0..highest { field == parent or before.get(link, field) == 0 }
  require is_detached(before, after, tree, link)
  claim after.fits(shape.moved(link, Place { tree: no_tree, low: 0, high: 0 }))

  above = before.get(link, parent)
  prove before.fits_root(shape, tree)
    and before.fits_at(shape, link)
    and (above == no_link or before.fits_at(shape, above))
}

// Rotating.

spec fn rotated_field(before: Forest, link: Int, other: Int, field: Int) -> Int {
  above = before.get(link, parent)
  top = before.get(above, parent)
  (inner, outer) = if link < above { (right, left) } else { (left, right) }
  middle = before.get(link, inner)
  if other == no_link { return before.get(other, field) }
  if other == link and field == parent { return top }
  if other == link and field == inner { return above }
  if other == above and field == parent { return link }
  if other == above and field == outer { return middle }
  if other == middle and field == parent { return above }
  if other == top and field == (if link < top { left } else { right }) { return link }
  before.get(other, field)
}

spec fn is_rotated(before: Forest, after: Forest, tree: Int, link: Int) -> Bool {
  is_root = before.get(before.get(link, parent), parent) == no_link
  after.trees == before.trees
    and after.nodes == before.nodes
    and (every other in 0..before.trees {
      after.root(other) == if other == tree and is_root { link } else { before.root(other) }
    })
    and every other in 0..before.nodes + 1 {
      every field in 0..highest {
        after.get(other, field) == rotated_field(before, link, other, field)
      }
    }
}

// Only the two nodes that swapped have new highest notes, which are right for the first few kinds.
spec fn are_resummed(before: Forest, after: Forest, link: Int, above: Int, count: Int) -> Bool {
  (every kind in 0..count {
    after.is_summed_at(link, kind) and after.is_summed_at(above, kind)
  })
    and every other in 0..before.nodes + 1 {
      every field in highest..fields {
        other == link or other == above or after.get(other, field) == before.get(other, field)
      }
    }
}

// The nodes around a rotation are in order, and so are all different.
spec fn Forest.can_rotate(self, link: Int) -> Bool {
  above = @get(link, parent)
  top = @get(above, parent)
  middle = @get(link, if link < above { right } else { left })
  1 <= link <= @nodes
    and 1 <= above <= @nodes
    and top <= @nodes
    and @is_linked_at(link)
    and @is_linked_at(above)
    and (middle == no_link or link < middle < above or above < middle < link)
    and (top == no_link or top < min(link, above) or top > max(link, above))
}

proof fn may_rotate(forest: Forest, tree: Int, link: Int) {
  require forest.is_valid(),
    0 <= link <= 1 << 56,
    forest.has(tree, link - 1),
    forest.get(link, parent) != no_link
  claim forest.can_rotate(link)

  is_linked_if_ordered(forest)
  above = forest.get(link, parent)
  top = forest.get(above, parent)
  middle = forest.get(link, if link < above { right } else { left })
  prove every shape: Shape {
    if forest.fits(shape) { forest.can_rotate(link) }
  } by {
    prove forest.fits_at(shape, link)
    prove forest.fits_at(shape, above)
    prove top == no_link or forest.fits_at(shape, top)
    prove middle == no_link or forest.fits_at(shape, middle)
  }
}

spec fn Shape.rotated(self, link: Int, above: Int) -> Shape {
  opaque

  require 0 <= link < @places.size, 0 <= above < @places.size
  claim result.places.size == @places.size
  claim every other in 0..@places.size {
    result.of(other)
      == if other == link {
        @of(above)
      } else if other != above {
        @of(other)
      } else if link < above {
        Place { ..@of(above), low: link }
      } else {
        Place { ..@of(above), high: link }
      }
  }

  place = @of(above)
  @moved(
    above,
    if link < above { Place { ..place, low: link } } else { Place { ..place, high: link } },
  ).moved(link, place)
}

proof fn rotation_fits(before: Forest, after: Forest, shape: Shape, tree: Int, link: Int) {
  spec above = before.get(link, parent)

  require before.fits(shape),
    before.can_rotate(link),
    0 <= tree < before.trees,
    shape.of(link).tree == tree
  require is_rotated(before, after, tree, link)

  claim after.fits(shape.rotated(link, above)) and shape.of(above).tree == tree

  turned = shape.rotated(link, above)
  top = before.get(above, parent)
  middle = before.get(link, if link < above { right } else { left })
  prove before.fits_at(shape, link)
    and before.fits_at(shape, above)
    and before.fits_root(shape, tree)
  prove (top == no_link or before.fits_at(shape, top))
    and (middle == no_link or before.fits_at(shape, middle))
  prove every other in 0..before.nodes + 1 { turned.of(other).tree == shape.of(other).tree }
  prove after.fits_at(turned, link)
  prove after.fits_at(turned, above)
  prove top == no_link or after.fits_at(turned, top) by { cases link < above, link < top }
  prove middle == no_link or after.fits_at(turned, middle)
  prove every other in 1..before.nodes + 1 {
    if other != link and other != above and other != top and other != middle {
      after.fits_at(turned, other)
    }
  } by {
    prove before.fits_at(shape, other)
    prove every field in 0..highest { after.get(other, field) == before.get(other, field) }
  }
}

proof fn rotation_keeps_forest(before: Forest, after: Forest, tree: Int, link: Int) {
  spec above = before.get(link, parent)

  require before.is_valid(), before.can_rotate(link), before.has(tree, link - 1)
  require is_rotated(before, after, tree, link), are_resummed(before, after, link, above, kinds)

  claim is_rearranged(before, after)

  is_linked_if_ordered(before)
  prove every shape: Shape {
    if before.fits(shape) { after.is_ordered() and have_same_members(before, after) }
  } by {
    shape_has_members(before, shape)
    rotation_fits(before, after, shape, tree, link)
    shape_has_members(after, shape.rotated(link, above))
  }

  prove every other in 0..before.nodes + 1 {
    every kind in 0..kinds { after.is_summed_at(other, kind) }
  } by {
    rotation_keeps_sum(before, after, tree, link, other, kind)
  }

  prove have_same_notes(before, after)
}

proof fn rotation_keeps_sum(
  before: Forest,
  after: Forest,
  tree: Int,
  link: Int,
  other: Int,
  kind: Int,
) {
  spec above = before.get(link, parent)

  require before.is_linked(), before.is_summed(), before.can_rotate(link)
  require is_rotated(before, after, tree, link), are_resummed(before, after, link, above, kinds)
  require 0 <= other <= before.nodes, 0 <= kind < kinds

  claim after.is_summed_at(other, kind)

  prove before.is_summed_at(link, kind)
    and before.is_summed_at(above, kind)
    and before.is_summed_at(other, kind)
  prove after.get(link, highest + kind) == before.get(above, highest + kind)
}

// Searching.

spec data Goal { tree: Int, kind: Int, needed: Int, from: Int }

spec fn Forest.meets(self, goal: Goal, link: Int) -> Bool {
  @has(goal.tree, link - 1) and @note(link - 1, goal.kind) >= goal.needed
}

// The link of the lowest node, from some node on, that meets a goal.
spec fn Forest.lowest_fit(self, goal: Goal, from: Int) -> Int {
  opaque

  require from >= 0
  decreases max(@nodes - from, 0)
  claim result == no_link or (from < result <= @nodes and @meets(goal, result))
  claim every node in from..(if result == no_link { @nodes } else { result - 1 }) {
    not @has(goal.tree, node) or @note(node, goal.kind) < goal.needed
  }

  if from >= @nodes { return no_link }
  if @meets(goal, from + 1) { from + 1 } else { @lowest_fit(goal, from + 1) }
}

spec fn Forest.is_on_course(self, goal: Goal, at: Int, fallback: Int) -> Bool {
  opaque

  goal.from >= 0 and 0 <= at <= @nodes and 0 <= fallback <= @nodes and every shape: Shape {
    if @fits(shape) { @is_heading(shape, goal, at, fallback) }
  }
}

// The lowest fit is under `at`, or else it's the fallback or on its right.
spec fn Forest.is_heading(self, shape: Shape, goal: Goal, at: Int, fallback: Int) -> Bool {
  require goal.from >= 0

  wanted = @lowest_fit(goal, goal.from)
  (here, back) = (shape.of(at), shape.of(fallback))
  (at == no_link or here.tree == goal.tree)
    and (fallback == no_link
      or (back.tree == goal.tree
        and fallback > goal.from
        and no_link < wanted < back.high
        and (at == no_link or here.high <= fallback)))
    and (wanted == no_link
      or (at != no_link and here.low < wanted < here.high)
      or no_link < fallback <= wanted)
}

spec fn Forest.is_searchable(self, goal: Goal) -> Bool {
  @is_valid()
    and 0 <= goal.tree < @trees
    and 0 <= goal.kind < kinds
    and goal.needed > 0
    and goal.from >= 0
}

// A subtree's highest note says whether any node in it has enough.
proof fn highest_is_exact(
  forest: Forest,
  shape: Shape,
  goal: Goal,
  at: Int,
  above: Int,
  place: Place,
) {
  require forest.fits(shape), forest.is_summed(), forest.is_subtree(shape, at, above, place)
  require place.tree >= 0,
    0 <= place.low < place.high <= forest.nodes + 1,
    0 <= goal.kind < kinds,
    goal.needed > 0
  decreases place.high - place.low
  claim (forest.get(at, highest + goal.kind) >= goal.needed)
    == any link in place.low + 1..place.high {
      shape.of(link).tree == place.tree and forest.get(link, notes + goal.kind) >= goal.needed
    }

  if at != no_link {
    highest_is_exact(forest, shape, goal, forest.get(at, left), at, Place { ..place, high: at })
    highest_is_exact(forest, shape, goal, forest.get(at, right), at, Place { ..place, low: at })
  }
}

// What the lowest fit is, in terms of a shape.
proof fn wanted_is_lowest(forest: Forest, shape: Shape, goal: Goal) {
  spec wanted = forest.lowest_fit(goal, goal.from)

  require forest.is_searchable(goal), forest.fits(shape)

  claim wanted == no_link
    or (shape.of(wanted).tree == goal.tree and forest.get(wanted, notes + goal.kind) >= goal.needed)
  claim every link in goal.from + 1..forest.nodes + 1 {
    if shape.of(link).tree == goal.tree and forest.get(link, notes + goal.kind) >= goal.needed {
      no_link < wanted <= link
    }
  }

  shape_has_members(forest, shape)
}

proof fn search_starts(forest: Forest, goal: Goal) {
  require forest.is_searchable(goal)
  claim forest.is_on_course(goal, forest.root(goal.tree), no_link)
}

proof fn search_goes_down(forest: Forest, goal: Goal, at: Int, fallback: Int) {
  spec higher = forest.get(at, right)
  spec has_fit =
    max(forest.get(at, notes + goal.kind), forest.get(higher, highest + goal.kind)) >= goal.needed
  spec next = if at <= goal.from { higher } else { forest.get(at, left) }
  spec next_fallback = if at > goal.from and has_fit { at } else { fallback }

  require forest.is_searchable(goal), forest.is_on_course(goal, at, fallback)
  require forest.get(at, highest + goal.kind) >= goal.needed

  claim higher <= forest.nodes and forest.is_on_course(goal, next, next_fallback)

  is_linked_if_ordered(forest)
  prove every shape: Shape {
    if forest.fits(shape) { forest.is_heading(shape, goal, next, next_fallback) }
  } by {
    wanted_is_lowest(forest, shape, goal)
    prove forest.is_heading(shape, goal, at, fallback) and forest.fits_at(shape, at)
    highest_is_exact(forest, shape, goal, higher, at, Place { ..shape.of(at), low: at })
  }
}

proof fn search_goes_back(forest: Forest, goal: Goal, at: Int, fallback: Int) {
  spec is_found = fallback == no_link or forest.get(fallback, notes + goal.kind) >= goal.needed
  spec higher = forest.get(fallback, right)

  require forest.is_searchable(goal), forest.is_on_course(goal, at, fallback)
  require forest.get(at, highest + goal.kind) < goal.needed

  claim if is_found {
    fallback == forest.lowest_fit(goal, goal.from)
  } else {
    forest.is_on_course(goal, higher, no_link)
  }

  is_linked_if_ordered(forest)
  prove every shape: Shape {
    if forest.fits(shape) {
      if is_found {
        fallback == forest.lowest_fit(goal, goal.from)
      } else {
        forest.is_heading(shape, goal, higher, no_link)
      }
    }
  } by {
    wanted_is_lowest(forest, shape, goal)
    prove fallback == no_link or forest.fits_at(shape, fallback)
    if at != no_link {
      highest_is_exact(forest, shape, goal, at, forest.get(at, parent), shape.of(at))
    }
  }
}
