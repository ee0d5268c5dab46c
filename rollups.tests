import ./test/helpers/forms { Form, own_numbers }
import ./tests/stack { Stack }
import ./tree/samples { Recipe }
import ./values/ranking { Tuning }

test "a tally holds just its branch's items" (recipe: Recipe) {
  sample = recipe.sample()
  tree = Tree.new(sample.parents, sample.items)
  held = tree.roll_up(Stack {}, (node, stack) => (node, stack.items.sorted()))
  expect held == List.filled_by(recipe.nodes, node => (Int(node), sample.values_under(node)))
}

test "a tree with no nodes has no answers" {
  expect Tree<Int>.new([], []).roll_up(Stack {}, (_, stack) => stack.items.size) == []
}

test "an answer may be none" {
  tree = Tree.new([none, 0], [(0, 7)])
  expect tree.roll_up(Stack {}, (_, stack) => stack.items.max()) == [7, none]
}

data TooMany { node: Int }

test "an answer's failure is passed on" {
  tree = Tree.new([none, 0], [(0, 7), (1, 8)])
  expect tree.roll_up(Stack {}, (node, stack) => if stack.items.size > 1 {
    fail TooMany { node }
  }) fails TooMany { node: 0 }
}

test "a failure stops roll_up at once, and leaves the tree usable" {
  tree = Tree.new([none, 0, 0], [(1, 7), (2, 8), (2, 9)])
  var asked = 0
  expect tree.roll_up<Stack, Int, TooMany>(Stack {}, (node, _) => {
    asked += 1
    fail TooMany { node }
  }) fails TooMany { .. }

  expect asked == 1
  expect tree.roll_up(Stack {}, (_, stack) => stack.items.size) == [3, 1, 2]
}

fn refusal(parents: [Int?], items: [(Int, Int)]) -> Text? {
  _ = Tree.new(parents, items) catch e { return "{e}" }
  none
}

expect refusal([none, 5], []) == "node 1 has the parent 5, which isn't a node"
expect refusal([1, 0], []) == "node 0 is its own ancestor"
expect refusal([1, 0], [(9, 7)]) == "node 0 is its own ancestor"
expect refusal([], [(0, 7)]) == "item 0 is held by 0, which isn't a node"

fn is_own_ancestor(parents: [Int?], node: Int) -> Bool {
  var at = node
  for _ in parents {
    at = parents[at] else return false
    if at == node { return true }
  }

  false
}

// A number from -1 to `count`, so that it's usually a node.
fn near_a_node(drawn: u8, count: Int) -> Int { Int(drawn) % (count + 2) - 1 }

test "a refusal names a node or an item that's at fault" (links: List<u8?>, holders: List<u8>) {
  parents = links.map(link => link.map(drawn => near_a_node(drawn, links.size)))
  items = holders.map(drawn => (near_a_node(drawn, links.size), 7))
  _ = Tree.new(parents, items) catch e {
    expect match e {
      :unknown_parent(node, parent) => parents[node] == parent and not 0 <= parent < parents.size
      :own_ancestor(node) => is_own_ancestor(parents, node)
      :unknown_node(item, node) => items[item].0 == node and not 0 <= node < parents.size
    }

    return
  }
}

// Counts how often each of the items 0, 1, 2… has been added.
data AddCounter { adds: List<Int>, most: Int = 0 }

AddCounter is Tally {
  fn add(edit self, item: Int) {
    @adds[item] += 1
    @most = max(@most, @adds[item])
  }

  fn remove(edit self, _item: Int) {}
}

// Each item has to be its own position.
fn most_adds(parents: [Int?], items: [(Int, Int)]) -> Int {
  counter = AddCounter { adds: List.filled(items.size, 0) }
  Tree.new(parents, items).roll_up(counter, (_, tally) => tally.most).max() else 0
}

test "no item is added more than log2(n) + 1 times" (recipe: Recipe) {
  sample = recipe.sample()
  most = most_adds(sample.parents, sample.positions())
  expect most == 0 or 1 << (most - 1) <= recipe.items
}

test "a chain adds an item once, a star or a comb twice, and a balanced tree once a level" {
  (form, expected) = each((Form.chain, 1), (Form.star, 2), (Form.comb, 2), (Form.binary, 10))
  expect most_adds(form.parents(1023), own_numbers(1023)) == expected
}

test "a very deep tree needs no stack, whichever end is listed first" {
  depth = 200_000
  toward_root = each(-1, 1)
  parents = List<Int?>.filled_by(depth, node => {
    if 0 <= node + toward_root < depth { node + toward_root } else { none }
  })

  tree = Tree.new(parents, List.filled_by(depth, node => (Int(node), 7)))
  sizes = tree.roll_up(Stack {}, (_, stack) => stack.items.size)
  expect sizes
    == List.filled_by(depth, node => if toward_root < 0 { depth - node } else { node + 1 })
}

test "the 64-bit positions of a tree with billions of items give the same row" (recipe: Recipe) {
  sample = recipe.sample()
  tree = Tree.new(sample.parents, sample.items)
  (plan, items, row) = arrange<Int, Int>(sample.parents, sample.items)
  expect plan.steps == tree.plan.steps and items == tree.items and row == tree.row.list()
}

test "the 64-bit ranks of a tree with billions of items give the same answers" (recipe: Recipe) {
  sample = recipe.sample()
  tree = Tree.new(sample.parents, sample.items)
  narrow = tree.values_by(value => value)
  ranking = Ranking<Int>.new(tree.items, value => value, Tuning { least_wide: 0 })
  wide = Values { plan: tree.plan, ranking }
  expect narrow.ranking.ranks is :narrow(_) and wide.ranking.ranks is :wide(_)
  expect wide.distinct_counts() == narrow.distinct_counts()
  expect wide.modes() == narrow.modes() and wide.medians() == narrow.medians()
  expect wide.top_values(3) == narrow.top_values(3)
  expect wide.percentiles(1, 3) == narrow.percentiles(1, 3)
  node = recipe.seed % recipe.nodes
  expect wide.exclusives().in_branch(node) == narrow.exclusives().in_branch(node)
}
