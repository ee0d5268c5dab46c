expect Shape.new([]).top_down == []
expect Shape.new([none, 0, 0, none]).top_down == [0, 1, 2, 3]
expect Shape.new([2, none, 1, 0]).top_down == [1, 2, 0, 3]

test "a parent has to be a node" {
  parent = each(-1, 2, Int.min_value(), Int.max_value())
  expect Shape.new([none, parent]) fails TreeError.unknown_parent(1, parent)
}

test "a cycle is reported at a node that's on it, and not at one that hangs from it" {
  expect Shape.new([0]) fails :own_ancestor(0)
  expect Shape.new([none, 2, 3, 4, 3]) fails :own_ancestor(3)
}

fn reaches_a_root(parents: [Int?], first: Int) -> Bool {
  var node = first
  for _ in parents { node = parents[node] else return true }
  false
}

test "any links are either refused for a cycle, or listed parents first" (links: List<u8?>) {
  parents = links.map(link => link.map(parent => Int(parent) % links.size))
  nodes = List.filled_by(parents.size, node => Int(node))
  if not nodes.all(node => reaches_a_root(parents, node)) {
    expect Shape.new(parents) fails :own_ancestor(_)
    return
  }

  top_down = Shape.new(parents).top_down
  expect top_down.sorted() == nodes
  for at, node in top_down {
    if parents[node] is some(parent) { expect top_down[..at].has(parent) }
  }
}
