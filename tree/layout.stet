// Puts a tree's items in one row, in which each branch's items are side by side. A branch's span of
// the row has its largest child's span first, then its other children's, and then its own items.
//
// So a branch begins where its largest child does, and a tally of that child becomes a tally of the
// branch just by reading on.
import ./shape { Shape }

part proofs/layout

// The places `start..end` in the row.
pub data Span { start: Size, end: Size }

pub fn Span.size(self) -> Int { @end - @start }

pub spec fn Span.has(self, place: Int) -> Bool { @start <= place < @end }

// Whether this is at most half of `whole`, and doesn't have its first place.
pub spec fn Span.is_minor_part_of(self, whole: Span) -> Bool {
  whole.start <= @start
    and @end <= whole.end
    and not @has(whole.start)
    and 2 * (@end - @start) <= whole.end - whole.start
}

pub spec fn Span.is_apart_from(self, other: Span) -> Bool {
  @end <= other.start or other.end <= @start
}

pub type Layout {
  pub readonly shape: Shape,
  // For each node, its child with the most items, which is none for a leaf.
  pub readonly largest: List<Int?>,
  // For each node, where its branch's items are.
  pub readonly spans: List<Span>,
  // The number of items.
  pub readonly place_count: Size,
}
  claim @spans.size == @shape.parents.size and @largest.size == @spans.size
  claim every span in @spans { span.start <= span.end <= @place_count }
  // Siblings share no place, and nor do roots.
  claim every a, first in @spans {
    every b, second in @spans {
      if a != b and @shape.parents[a] == @shape.parents[b] {
        first.end <= second.start or second.end <= first.start
      }
    }
  }
  // A branch begins with its largest child, and no other child has more than half of it.
  claim every node, link in @largest {
    if link is some(child) {
      @shape.has(child)
        and @shape.parents[child] == node
        and @spans[child].start == @spans[node].start
    }
  }
  claim every node, link in @shape.parents {
    if link is some(parent) {
      @spans[parent].start <= @spans[node].start
        and @spans[node].end <= @spans[parent].end
        and (@largest[parent] == node or @spans[node].is_minor_part_of(@spans[parent]))
    }
  }

// Whether a tally that has reached this node is dropped, and not handed on to its parent.
pub spec fn Layout.is_top(self, node: Int) -> Bool {
  @shape.has(node) and not (@shape.parents[node] is some(parent) and @largest[parent] == node)
}

// `counts` says how many items each node holds itself. This also returns the first place for them.
pub fn Layout.new(take shape: Shape, counts: [Int]) -> (Layout, List<Int>) {
  require counts.size == shape.parents.size, every count in counts { count >= 0 }
  require counts.sum() <= Size.max_items()
  claim identical(result.0.shape, old shape) and result.1.size == counts.size
  claim result.0.place_count == counts.sum()
  claim every node, span in result.0.spans {
    span.start <= result.1[node] and span.end == result.1[node] + counts[node]
  }

  // A span has the places of all of its branch's items, and no others.
  claim own_places_are_apart(result.0.spans, result.1)
  claim every node in 0..counts.size {
    every top in 0..counts.size {
      is_in_or_apart(old shape, result.0.spans, result.1, node, top)
    }
  }

  sizes = branch_sizes(shape, counts)
  largest = largest_children(shape, sizes)
  (spans, free) = place_branches(shape, sizes, largest, proof_only(counts))
  proof own_places_are_in_just_the_branches_above(shape, spans, free)
  (Layout { shape, largest, spans, place_count: counts.sum() }, free)
}

// Returns the number of items in each node's branch.
fn branch_sizes(shape: Shape, counts: [Int]) -> List<Int> {
  proved require counts.size == shape.parents.size, every count in counts { count >= 0 }
  claim sizes_add_up(shape, counts, result)

  var sizes = counts.list()

  // The items that each node has yet to pass on to its parent.
  spec var pending = sizes
  for turn, node in reverse shape.top_down {
    invariant pending.size == sizes.size
    invariant pending.sum() + children_size(shape, sizes, none, turn) == counts.sum()
    invariant every other, size in sizes {
      size >= 0 and pending[other] == if shape.turns[other] < turn { size } else { 0 }
    }

    // A node's size so far is its own items, and those of the children that are done.
    invariant every other, size in sizes {
      size == counts[other] + children_size(shape, sizes, other, turn)
    }

    spec pending[node] = 0
    if shape.parents[node] is some(parent) {
      spec pending[parent] += sizes[node]
      sizes[parent] += sizes[node]
    }
  }

  sizes
}

fn largest_children(shape: Shape, sizes: [Int]) -> List<Int?> {
  proved require sizes.size == shape.parents.size
  claim are_largest(shape, sizes, result)

  var largest = List<Int?>.filled(shape.parents.size, none)
  for node, link in shape.parents {
    parent = link else continue
    if largest[parent] is some(rival) and sizes[rival] >= sizes[node] { continue }
    largest[parent] = node
  }

  largest
}

// Returns each node's span, and the first place in it that its children leave free.
fn place_branches(
  shape: Shape,
  sizes: [Int],
  largest: [Int?],
  counts: ProofOnly<List<Int>>,
) -> (List<Span>, List<Int>) {
  proved require sizes_add_up(shape, counts, sizes), are_largest(shape, sizes, largest)
  proved require counts.sum() <= Size.max_items()
  claim are_nested(shape, result.0, result.1, sizes.size)
  claim every node, span in result.0 {
    span.end == span.start + sizes[node]
      and span.end <= counts.sum()
      and span.end == result.1[node] + counts[node]
      and if largest[node] is some(child) { result.0[child].start == span.start }
  }

  var spans = List.filled(sizes.size, Span { start: 0, end: 0 })
  var free = List.filled(sizes.size, 0), free_for_roots = 0
  for turn, node in shape.top_down {
    invariant are_nested(shape, spans, free, turn)
    invariant 0 <= free_for_roots
      and free_for_roots + children_size(shape, sizes, none, turn) == counts.sum()
    invariant every other, span in spans {
      if shape.turns[other] < turn {
        span.end == span.start + sizes[other]
          and span.end <= free_for_roots
          and span.end - free[other]
            == counts[other] + room_owed(shape, sizes, largest, other, turn)
      }
    }

    invariant largest_go_first(shape, sizes, largest, spans, free, turn)

    prove if shape.parents[node] is some(parent) {
      free[parent] <= counts.sum() and sizes[node] <= counts.sum()
    }

    prove 0 <= sizes[node] <= counts.sum() and free_for_roots <= counts.sum()
    prove room_owed(shape, sizes, largest, node, 0) >= 0
    start = match shape.parents[node] {
      none => reserve(edit free_for_roots, sizes[node])
      some(parent) if largest[parent] == node => spans[parent].start
      some(parent) => reserve(edit free[parent], sizes[node])
    }

    spans[node] = Span { start, end: start + sizes[node] }
    free[node] = if largest[node] is some(child) { start + sizes[child] } else { start }
  }

  (spans, free)
}

// Takes `size` places from `free` on, and returns the first of them.
inline fn reserve(edit free: Int, size: Int) -> Int { replace(edit free, free + size) }
