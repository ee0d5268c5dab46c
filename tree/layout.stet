// Puts a tree's items in one row, in which each branch's items are side by side. A branch's span of
// the row has its largest child's span first, then its other children's, and then its own items.
//
// So a branch begins where its largest child does, and a tally of that child becomes a tally of the
// branch just by reading on.
import ./shape { Shape, TreeError }

part proofs/layout

// The places `start..end` in the row.
pub data Span { start: Size, end: Size }

pub fn Span.size(self) -> Int { @end - @start }

pub spec fn Span.has(self, place: Int) -> Bool { @start <= place < @end }

pub type Layout {
  pub readonly shape: Shape,
  // For each item, the node that holds it.
  pub readonly holders: List<Int>,
  // For each node, its child with the most items, which is none for a leaf.
  pub readonly largest: List<Int?>,
  // For each node, where its branch's items are.
  pub readonly spans: List<Span>,
  // For each place, the item that's there.
  pub readonly row: List<Int>,
}
  claim @spans.size == @shape.parents.size and @largest.size == @spans.size
  claim every span in @spans { 0 <= span.start <= span.end <= @row.size }
  claim every node in @holders { @shape.has(node) }
  // The row has each item once.
  claim @row.size == @holders.size and @row.all_distinct(item => item)
  claim every item in @row { 0 <= item < @holders.size }
  claim every item in 0..@holders.size { @row.has(item) }
  // A span has all of its branch's items, and no others.
  claim every node, span in @spans {
    every place, item in @row { span.has(place) == @shape.is_under(@holders[item], node) }
  }
  // A branch begins with its largest child, and no other child has more than half of it.
  claim every node, link in @largest {
    if link is some(child) {
      @shape.has(child)
        and @shape.parents[child] == node
        and @spans[child].start == @spans[node].start
    }
  }
  claim every node, link in @shape.parents {
    if link is some(parent) {
      @spans[parent].start <= @spans[node].start
        and @spans[node].end <= @spans[parent].end
        and (@largest[parent] == node or 2 * @spans[node].size() <= @spans[parent].size())
    }
  }

pub fn Layout.new(take shape: Shape, take holders: List<Int>) -> Layout fails TreeError {
  claim succeeds == every node in old holders { (old shape).has(node) }
  claim if succeeds {
    identical(result.shape, old shape) and result.holders == old holders
  }

  for item, node in holders {
    if not 0 <= node < shape.parents.size { fail :unknown_node(item, node) }
  }

  sizes = branch_sizes(shape, holders)
  largest = largest_children(shape, sizes)
  (spans, free) = place_branches(shape, sizes, largest, proof_only(holders))
  proof own_places_are_in_just_the_branches_above(shape, spans, free)
  row = place_items(holders, free, proof_only(spans))
  Layout { shape, holders, largest, spans, row }
}

// Returns the number of items in each node's branch.
fn branch_sizes(shape: Shape, holders: [Int]) -> List<Int> {
  proved require every node in holders { shape.has(node) }
  claim sizes_add_up(shape, holders, result)

  var sizes = List.filled(shape.parents.size, 0)
  for item, node in holders {
    invariant sizes.sum() == item
    invariant every other, size in sizes { size == holders[..item].count_of(other) }

    sizes[node] += 1
  }

  // The items that each node has yet to pass on to its parent.
  spec var pending = sizes
  for turn, node in reverse shape.top_down {
    invariant pending.size == sizes.size
    invariant pending.sum() + children_size(shape, sizes, none, turn) == holders.size
    invariant every other, size in sizes {
      size >= 0 and pending[other] == if shape.turns[other] < turn { size } else { 0 }
    }

    // A node's size so far is its own items, and those of the children that are done.
    invariant every other, size in sizes {
      size == holders.count_of(other) + children_size(shape, sizes, other, turn)
    }

    spec pending[node] = 0
    if shape.parents[node] is some(parent) {
      spec pending[parent] += sizes[node]
      sizes[parent] += sizes[node]
    }
  }

  sizes
}

fn largest_children(shape: Shape, sizes: [Int]) -> List<Int?> {
  proved require sizes.size == shape.parents.size
  claim are_largest(shape, sizes, result)

  var largest = List<Int?>.filled(shape.parents.size, none)
  for node, link in shape.parents {
    parent = link else continue
    if largest[parent] is some(rival) and sizes[rival] >= sizes[node] { continue }
    largest[parent] = node
  }

  largest
}

// Returns each node's span, and the first place in it that its children leave free.
fn place_branches(
  shape: Shape,
  sizes: [Int],
  largest: [Int?],
  holders: ProofOnly<List<Int>>,
) -> (List<Span>, List<Int>) {
  proved require sizes_add_up(shape, holders, sizes), are_largest(shape, sizes, largest)
  proved require holders.size <= Size.max_items()
  claim are_nested(shape, result.0, result.1, sizes.size)
  claim every node, span in result.0 {
    span.end == span.start + sizes[node]
      and span.end <= holders.size
      and span.end == result.1[node] + holders.count_of(node)
      and if largest[node] is some(child) { result.0[child].start == span.start }
  }

  var spans = List.filled(sizes.size, Span { start: 0, end: 0 })
  var free = List.filled(sizes.size, 0), free_for_roots = 0
  for turn, node in shape.top_down {
    invariant are_nested(shape, spans, free, turn)
    invariant 0 <= free_for_roots
      and free_for_roots + children_size(shape, sizes, none, turn) == holders.size
    invariant every other, span in spans {
      if shape.turns[other] < turn {
        span.end == span.start + sizes[other]
          and span.end <= free_for_roots
          and span.end - free[other]
            == holders.count_of(other) + room_owed(shape, sizes, largest, other, turn)
      }
    }

    invariant largest_go_first(shape, sizes, largest, spans, free, turn)

    prove if shape.parents[node] is some(parent) {
      free[parent] <= holders.size and sizes[node] <= holders.size
    }

    prove 0 <= sizes[node] <= holders.size and free_for_roots <= holders.size
    prove room_owed(shape, sizes, largest, node, 0) >= 0
    prove if largest[node] is some(child) { 0 <= sizes[child] <= sizes[node] }
    start = match shape.parents[node] {
      none => reserve(edit free_for_roots, sizes[node])
      some(parent) if largest[parent] == node => spans[parent].start
      some(parent) => reserve(edit free[parent], sizes[node])
    }

    spans[node] = Span { start, end: start + sizes[node] }
    free[node] = if largest[node] is some(child) { start + sizes[child] } else { start }
  }

  (spans, free)
}

fn place_items(holders: [Int], take free: List<Int>, spans: ProofOnly<List<Span>>) -> List<Int> {
  spec first_free = old free
  proved require free.size == spans.size, every node in holders { 0 <= node < free.size }
  proved require every node, span in spans {
    0 <= free[node] and span.end == free[node] + holders.count_of(node) and span.end <= holders.size
  }

  proved require own_places_are_apart(spans, free)
  claim result.size == holders.size and result.all_distinct(item => item)
  claim every item in 0..holders.size { result.has(item) }
  claim every place, item in result {
    0 <= item < holders.size and first_free[holders[item]] <= place < spans[holders[item]].end
  }

  var row = List.filled(holders.size, 0), next = take free
  spec var places = List<Int>()
  for item, node in holders {
    invariant places.size == item
    invariant every other, place in next {
      place == first_free[other] + holders[..item].count_of(other)
    }

    invariant every placed, place in places {
      first_free[holders[placed]] <= place < next[holders[placed]]
        and place < spans[holders[placed]].end
        and row[place] == placed
    }

    spec places = places + [next[node]]
    row[reserve(edit next[node], 1)] = item
  }

  // The items have different places, and there are as many places as items, so none is left empty.
  proof pigeonhole_in_range(places, place => place, 0, holders.size)
  row
}

// Takes `size` places from `free` on, and returns the first of them.
inline fn reserve(edit free: Int, size: Int) -> Int { replace(edit free, free + size) }
