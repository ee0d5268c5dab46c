// Checks that a list of parents describes a tree, or several, and orders its nodes so that the rest
// of the package can work in loops, with no recursion.

// Why a tree was refused. Nodes and items are named by their positions in the caller's lists.
pub type TreeError =
  | unknown_parent(node: Size, parent: Int)
  | own_ancestor(node: Size)
  | unknown_node(item: Size, node: Int)

TreeError is Shown {
  fn text(self) -> LogLine {
    match self {
      :unknown_parent(node, parent) => "node {node} has the parent {parent}, which isn't a node"
      :own_ancestor(node) => "node {node} is its own ancestor"
      :unknown_node(item, node) => "item {item} is held by {node}, which isn't a node"
    }
  }
}

pub type Shape {
  pub readonly parents: List<Int?>,
  // Every node, each one after its parent.
  pub readonly top_down: List<Int>,
}

type Mark = unseen | climbed | listed

pub fn Shape.new(parents: [Int?]) -> Shape fails TreeError {
  for node, link in parents {
    if link is some(parent) and not 0 <= parent < parents.size {
      fail :unknown_parent(node, parent)
    }
  }

  var marks = List.filled(parents.size, Mark.unseen), top_down = List<Int>(), path = List<Int>()
  for first in 0..parents.size {
    // Climb to a root or to a node that's listed already, and list the path on the way back down.
    var next: Int? = first
    while next is some(node) and marks[node] is not :listed {
      if marks[node] is :climbed { fail :own_ancestor(node) }
      marks[node] = :climbed
      path.push(node)
      next = parents[node]
    }

    while path.pop() is some(node) {
      marks[node] = :listed
      top_down.push(node)
    }
  }

  Shape { parents, top_down }
}
