type Node = Int where 0 <= it < 24
type Note = Int where 0 <= it <= 4
type Step = toggle(Node) | set(Node, Kind, Note) | raise(Node, Kind, Note) | forget(Node)

// Even nodes go in tree 0, and odd ones in tree 1.
test "first_fit and first_from agree with a search of every node" (
  present: [Bool; 24],
  steps: List<Step>,
) {
  var layout = Layout.new()
  trees = Trees.new(edit layout, 2, 24)
  var memory = List.filled(layout.size, u8(0)), model = Map<Int, [Int; kinds]>()
  nodes = List.filled_by(24, node => node)
  for node in nodes.filter(node => present[node]) {
    trees.insert(edit memory, node % 2, node)
    for kind in 0..kinds { trees.set_note(edit memory, node, kind, node % 5) }
    model[node] = [node % 5; kinds]
  }

  for step in steps {
    match step {
      :toggle(node) => if model.swap_remove(node) is none {
        trees.insert(edit memory, node % 2, node)
        model[node] = [unknown; kinds]
      } else {
        trees.remove(edit memory, node % 2, node)
      }
      :set(node, kind, note) => if edit model.get(node) is some(known) {
        trees.set_note(edit memory, node, kind, note)
        known[kind] = note
      }
      :raise(node, kind, note) => if edit model.get(node) is some(known) {
        trees.raise_note(edit memory, node, kind, note)
        known[kind] = max(known[kind], note)
      }
      :forget(node) => if model.has(node) {
        trees.forget_notes(edit memory, node)
        model[node] = [unknown; kinds]
      }
    }
  }

  for from in 0..=24 {
    for tree in 0..2 {
      expect trees.first_from(memory, tree, from)
        == nodes.first_where(node => model.has(node) and node >= from and node % 2 == tree)
    }
  }

  for kind in 0..kinds {
    for room in [1, 3, 4, 1 << 40] {
      fits = nodes.filter(node => model.get(node) is some(known) and known[kind] >= min(room, 5))
      for from in 0..=24 {
        for tree in 0..2 {
          expect trees.first_fit(memory, tree, kind, room, from)
            == fits.first_where(node => node >= from and node % 2 == tree)
        }
      }
    }
  }
}

fn Trees.depth(self, memory: [u8], link: Int) -> Int {
  if link == no_link { return 0 }
  1 + max(@depth(memory, @get(memory, link, left)), @depth(memory, @get(memory, link, right)))
}

test "evenly spaced nodes make a shallow tree, and leave nothing behind" {
  step = each(1, 16)
  var layout = Layout.new()
  trees = Trees.new(edit layout, 1, 2048 * step)
  var memory = List.filled(layout.size, u8(0))
  for node in 0..2048 { trees.insert(edit memory, 0, node * step) }
  expect trees.depth(memory, trees.root(memory, 0)) <= 33
  for node in 0..2048 { trees.remove(edit memory, 0, node * step) }
  expect memory.all(byte => byte == 0)
}
