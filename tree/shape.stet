// Checks that a list of parents describes a tree, or several, and orders its nodes so that the rest
// of the package can work in loops, with no recursion.

// Why a tree was refused. Nodes and items are named by their positions in the caller's lists.
pub type TreeError =
  | unknown_parent(node: Size, parent: Int)
  | own_ancestor(node: Size)
  | unknown_node(item: Size, node: Int)

TreeError is Shown {
  fn text(self) -> LogLine {
    match self {
      :unknown_parent(node, parent) => "node {node} has the parent {parent}, which isn't a node"
      :own_ancestor(node) => "node {node} is its own ancestor"
      :unknown_node(item, node) => "item {item} is held by {node}, which isn't a node"
    }
  }
}

pub type Shape {
  pub readonly parents: List<Int?>,
  // Every node, each one after its parent.
  pub readonly top_down: List<Int>,
  // Where each node is in `top_down`.
  pub readonly turns: ProofOnly<List<Int>>,
}
  claim is_forest(@parents, @turns) and @top_down.size == @parents.size
  claim every node, turn in @turns { 0 <= turn < @top_down.size and @top_down[turn] == node }
  claim every turn, node in @top_down { 0 <= node < @turns.size and @turns[node] == turn }

// Each parent is a node, and has a lower number than its children, so there's no cycle.
pub spec fn is_forest(parents: [Int?], numbers: [Int]) -> Bool {
  numbers.size == parents.size and every node, link in parents {
    if link is some(parent) {
      0 <= parent < parents.size and numbers[parent] < numbers[node]
    }
  }
}

pub spec fn Shape.has(self, node: Int) -> Bool { 0 <= node < @parents.size }

// Whether `node` is in `top`'s branch.
pub spec fn Shape.is_under(self, node: Int, top: Int) -> Bool {
  decreases if @has(node) { @turns[node] } else { 0 }
  claim if result { @has(node) and @has(top) and @turns[top] <= @turns[node] }

  @has(node) and (node == top or (@parents[node] is some(parent) and @is_under(parent, top)))
}

// The items in `top`'s branch, given pairs of a node and an item that it holds.
pub spec fn Shape.items_under<T: Exact>(self, top: Int, items: [(Int, T)]) -> [T] {
  items.filter(item => @is_under(item.0, top)).map(item => item.1)
}

// The items that aren't in `top`'s branch.
pub spec fn Shape.items_outside<T: Exact>(self, top: Int, items: [(Int, T)]) -> [T] {
  items.filter(item => not @is_under(item.0, top)).map(item => item.1)
}

// Of two branches that share a node, one is inside the other.
pub proof fn Shape.ancestors_are_in_line(self, node: Int, a: Int, b: Int) {
  require @has(node)
  decreases @turns[node]
  claim if @is_under(node, a) and @is_under(node, b) { @is_under(a, b) or @is_under(b, a) }

  if @parents[node] is some(parent) { @ancestors_are_in_line(parent, a, b) }
}

pub proof fn Shape.is_under_parent_too(self, node: Int, child: Int, parent: Int) {
  require @is_under(node, child), @parents[child] == parent
  decreases @turns[node]
  claim @is_under(node, parent)

  if node != child and @parents[node] is some(next) { @is_under_parent_too(next, child, parent) }
}

type Mark = unseen | climbed | listed

pub fn Shape.new(parents: [Int?]) -> Shape fails TreeError {
  claim if succeeds { result.parents == parents }
  claim if fails {
    every numbers: List<Int> { not is_forest(parents, numbers) }
  }

  claim terminates

  for node, link in parents {
    if link is some(parent) and not 0 <= parent < parents.size {
      fail :unknown_parent(node, parent)
    }
  }

  var marks = List.filled(parents.size, Mark.unseen), top_down = List<Int>(), path = List<Int>()
  spec var turns = range_list(0, parents.size)
  for first in 0..parents.size {
    invariant is_listed_so_far(parents, marks, top_down, turns) and path.is_empty()

    // Climb to a root or to a node that's listed already, and list the path on the way back down.
    var next: Int? = first
    while next is some(node) and marks[node] is not :listed {
      invariant is_climb(parents, marks, path, first)
      invariant next == if path.last() is some(last) { parents[last] } else { some(first) }
      invariant every numbers: List<Int> {
        if is_forest(parents, numbers) and next is some(above) {
          every below in path { numbers[above] < numbers[below] }
        }
      }

      decreases marks.count(mark => mark is :unseen)

      if marks[node] is :climbed { fail :own_ancestor(node) }
      marks[node] = :climbed
      path.push(node)
      next = parents[node]
    }

    while path.pop() is some(node) {
      invariant is_climb(parents, marks, path, first) and marks[first] is not :unseen
      invariant if path.last() is some(last) and parents[last] is some(parent) {
        marks[parent] is :listed
      }

      spec turns[node] = top_down.size
      marks[node] = :listed
      top_down.push(node)
    }
  }

  proof pigeonhole_in_range(top_down, node => node, 0, parents.size)
  proof pigeonhole_in_range(turns, turn => turn, 0, top_down.size)
  Shape { parents, top_down, turns: proof_only(turns) }
}

// `top_down` has just the nodes that are marked as listed, each one after its parent.
spec fn is_listed_so_far(parents: [Int?], marks: [Mark], top_down: [Int], turns: [Int]) -> Bool {
  marks.size == parents.size
    and turns.size == parents.size
    and (every turn, node in top_down {
      0 <= node < marks.size and marks[node] is :listed and turns[node] == turn
    })
    and (every node, mark in marks {
      if mark is :listed {
        0 <= turns[node] < top_down.size and top_down[turns[node]] == node
      }
    })
    and every node, link in parents {
      if marks[node] is :listed and link is some(parent) {
        0 <= parent < marks.size and marks[parent] is :listed and turns[parent] < turns[node]
      }
    }
}

// The nodes before `first` are listed, and `path` leads up from it through just the climbed ones.
spec fn is_climb(parents: [Int?], marks: [Mark], path: [Int], first: Int) -> Bool {
  marks.size == parents.size
    and (every node, mark in marks {
      if node < first { mark is :listed }
    })
    and (every node in path { 0 <= node < marks.size and marks[node] is :climbed })
    and (every node, mark in marks {
      if mark is :climbed { path.has(node) }
    })
    and (path.is_empty() or path[0] == first)
    and (every at in 1..path.size { parents[path[at - 1]] == path[at] })
    and path.all_distinct(node => node)
}
