// Puts a tree's items in one row, in which each branch's items are side by side. A branch's span of
// the row has its largest child's span first, then its other children's, and then its own items.
//
// So a branch begins where its largest child does, and a tally of that child becomes a tally of the
// branch just by reading on.
import ./shape { Shape, TreeError }

// The places `start..end` in the row.
pub data Span { start: Int, end: Int }

pub fn Span.size(self) -> Int { @end - @start }

pub type Layout {
  pub readonly shape: Shape,
  // For each item, the node that holds it.
  pub readonly holders: List<Int>,
  // For each node, its child with the most items, which is none for a leaf.
  pub readonly largest: List<Int?>,
  // For each node, where its branch's items are.
  pub readonly spans: List<Span>,
  // For each place, the item that's there.
  pub readonly row: List<Int>,
}

pub fn Layout.new(take shape: Shape, take holders: List<Int>) -> Layout fails TreeError {
  for item, node in holders {
    if not 0 <= node < shape.parents.size { fail :unknown_node(item, node) }
  }

  sizes = branch_sizes(shape, holders)
  largest = largest_children(shape, sizes)
  (spans, free) = place_branches(shape, sizes, largest)
  row = place_items(holders, free)
  Layout { shape, holders, largest, spans, row }
}

// Returns the number of items in each node's branch.
fn branch_sizes(shape: Shape, holders: [Int]) -> List<Int> {
  var sizes = List.filled(shape.parents.size, 0)
  for node in holders { sizes[node] += 1 }
  for node in reverse shape.top_down {
    if shape.parents[node] is some(parent) { sizes[parent] += sizes[node] }
  }

  sizes
}

fn largest_children(shape: Shape, sizes: [Int]) -> List<Int?> {
  var largest = List<Int?>.filled(shape.parents.size, none)
  for node, link in shape.parents {
    parent = link else continue
    if largest[parent] is some(rival) and sizes[rival] >= sizes[node] { continue }
    largest[parent] = node
  }

  largest
}

// Returns each node's span, and the first place in it that its children leave free.
fn place_branches(shape: Shape, sizes: [Int], largest: [Int?]) -> (List<Span>, List<Int>) {
  var spans = List.filled(sizes.size, Span { start: 0, end: 0 })
  var free = List.filled(sizes.size, 0), free_for_roots = 0
  for node in shape.top_down {
    start = match shape.parents[node] {
      none => reserve(edit free_for_roots, sizes[node])
      some(parent) if largest[parent] == node => spans[parent].start
      some(parent) => reserve(edit free[parent], sizes[node])
    }

    spans[node] = Span { start, end: start + sizes[node] }
    free[node] = if largest[node] is some(child) { start + sizes[child] } else { start }
  }

  (spans, free)
}

fn place_items(holders: [Int], take free: List<Int>) -> List<Int> {
  var row = List.filled(holders.size, 0), next = take free
  for item, node in holders { row[reserve(edit next[node], 1)] = item }
  row
}

// Takes `size` places from `free` on, and returns the first of them.
fn reserve(edit free: Int, size: Int) -> Int { replace(edit free, free + size) }
