// What each pass of the layout establishes, and why that puts every item in the right spans.
part of layout

// The total size of a node's children, or of the roots, among the nodes from this turn on.
spec fn children_size(shape: Shape, sizes: [Int], parent: Int?, turn: Int) -> Int {
  require sizes.size == shape.parents.size, turn >= 0
  decreases shape.top_down.size - turn
  claim if every size in sizes { size >= 0 } { result >= 0 }

  node = shape.top_down.get(turn) else return 0
  children_size(shape, sizes, parent, turn + 1)
    + if shape.parents[node] == parent { sizes[node] } else { 0 }
}

// A branch has its own items and its children's, and the roots' branches have them all.
spec fn sizes_add_up(shape: Shape, counts: [Int], sizes: [Int]) -> Bool {
  sizes.size == shape.parents.size
    and counts.size == sizes.size
    and (every count in counts { count >= 0 })
    and children_size(shape, sizes, none, 0) == counts.sum()
    and every node, size in sizes {
      size >= 0 and size == counts[node] + children_size(shape, sizes, node, 0)
    }
}

// Each node's largest child is a child of it, and no other child has more items.
spec fn are_largest(shape: Shape, sizes: [Int], largest: [Int?]) -> Bool {
  sizes.size == shape.parents.size
    and largest.size == sizes.size
    and (every node, link in largest {
      if link is some(child) { shape.has(child) and shape.parents[child] == node }
    })
    and every node, link in shape.parents {
      if link is some(parent) {
        largest[parent] is some(child) and sizes[node] <= sizes[child]
      }
    }
}

// The places that a node's smaller children have yet to reserve.
spec fn room_owed(shape: Shape, sizes: [Int], largest: [Int?], node: Int, turn: Int) -> Int {
  require are_largest(shape, sizes, largest), shape.has(node), turn >= 0
  decreases shape.top_down.size - turn
  claim if every size in sizes { size >= 0 } { result >= 0 }
  claim result
    == children_size(shape, sizes, node, turn)
      - if largest[node] is some(first) and shape.turns[first] >= turn { sizes[first] } else { 0 }

  child = shape.top_down.get(turn) else return 0
  room_owed(shape, sizes, largest, node, turn + 1)
    + if shape.parents[child] == node and largest[node] != child { sizes[child] } else { 0 }
}

// Among the nodes before this turn, the start of each span is kept for the largest child.
spec fn largest_go_first(
  shape: Shape,
  sizes: [Int],
  largest: [Int?],
  spans: [Span],
  free: [Int],
  turn: Int,
) -> Bool {
  require are_largest(shape, sizes, largest), spans.size == sizes.size, free.size == sizes.size

  every node, link in shape.parents {
    if link is some(parent) and shape.turns[parent] < turn and largest[parent] is some(first) {
      kept_end = spans[parent].start + sizes[first]
      kept_end <= free[parent]
        and if shape.turns[node] < turn {
          if node == first {
            spans[node].start == spans[parent].start
          } else {
            kept_end <= spans[node].start
          }
        }
    }
  }
}

// Among the nodes before this turn, a child's span is inside its parent's, before the free places,
// and apart from its siblings'. The roots count as siblings.
spec fn are_nested(shape: Shape, spans: [Span], free: [Int], turn: Int) -> Bool {
  spans.size == shape.parents.size
    and free.size == spans.size
    and (every node, span in spans {
      if shape.turns[node] < turn {
        0 <= span.start <= free[node] <= span.end
          and if shape.parents[node] is some(parent) {
            spans[parent].start <= span.start and span.end <= free[parent]
          }
      }
    })
    and every a in 0..spans.size {
      every b in 0..spans.size {
        if shape.turns[a] < shape.turns[b] < turn and shape.parents[a] == shape.parents[b] {
          spans[a].end <= spans[b].start or spans[b].end <= spans[a].start
        }
      }
    }
}

// A node's own places are `free[node]..spans[node].end`, and no two nodes share one.
spec fn own_places_are_apart(spans: [Span], free: [Int]) -> Bool {
  free.size == spans.size and every a in 0..spans.size {
    every b in 0..spans.size {
      a == b or min(spans[a].end, spans[b].end) <= max(free[a], free[b])
    }
  }
}

proof fn own_places_are_in_just_the_branches_above(shape: Shape, spans: [Span], free: [Int]) {
  require are_nested(shape, spans, free, spans.size)
  claim every node in 0..spans.size {
    every top in 0..spans.size { is_in_or_apart(shape, spans, free, node, top) }
  }

  claim own_places_are_apart(spans, free)

  prove every node in 0..spans.size {
    every top in 0..spans.size { is_in_or_apart(shape, spans, free, node, top) }
  } by {
    span_is_in_ancestors(shape, spans, free, node, top)
    only_ancestors_have_own_place(shape, spans, free, node, top, max(free[node], spans[top].start))
  }
}

// `top`'s span has all of a node's own places if the node is under it, and otherwise none of them.
spec fn is_in_or_apart(shape: Shape, spans: [Span], free: [Int], node: Int, top: Int) -> Bool {
  require free.size == spans.size, 0 <= node < spans.size, 0 <= top < spans.size

  if shape.is_under(node, top) {
    spans[top].start <= free[node] and spans[node].end <= spans[top].end
  } else {
    min(spans[node].end, spans[top].end) <= max(free[node], spans[top].start)
  }
}

proof fn span_is_in_ancestors(shape: Shape, spans: [Span], free: [Int], node: Int, top: Int) {
  require are_nested(shape, spans, free, spans.size), shape.has(node)
  decreases shape.turns[node]
  claim if node != top and shape.is_under(node, top) {
    spans[top].start <= spans[node].start and spans[node].end <= free[top]
  }

  if shape.parents[node] is some(parent) { span_is_in_ancestors(shape, spans, free, parent, top) }
}

proof fn only_ancestors_have_own_place(
  shape: Shape,
  spans: [Span],
  free: [Int],
  node: Int,
  top: Int,
  place: Int,
) {
  require are_nested(shape, spans, free, spans.size), shape.has(node), shape.has(top)
  decreases shape.turns[top]
  claim if free[node] <= place < spans[node].end and spans[top].has(place) {
    shape.is_under(node, top)
  }

  if shape.parents[top] is some(parent) {
    only_ancestors_have_own_place(shape, spans, free, node, parent, place)
  }

  climb_meets(shape, spans, free, node, top, place)
}

// A climb from below `top`'s parent meets `top` or a sibling, and no sibling shares a place with
// it.
proof fn climb_meets(shape: Shape, spans: [Span], free: [Int], node: Int, top: Int, place: Int) {
  require are_nested(shape, spans, free, spans.size), shape.has(node), shape.has(top)
  decreases shape.turns[node]
  claim if spans[node].has(place)
      and spans[top].has(place)
      and (if shape.parents[top] is some(above) { node != above and shape.is_under(node, above) }) {
    shape.is_under(node, top)
  }

  if shape.parents[node] is some(parent) { climb_meets(shape, spans, free, parent, top, place) }
}

// A span is inside its ancestors', and a minor part of them if its node is a top.
proof fn Layout.spans_nest(self, node: Int, above: Int) {
  require @shape.is_under(node, above)
  decreases @shape.turns[node]
  claim @spans[above].start <= @spans[node].start and @spans[node].end <= @spans[above].end
  claim if node != above and @is_top(node) { @spans[node].is_minor_part_of(@spans[above]) }

  if node != above and @shape.parents[node] is some(parent) { @spans_nest(parent, above) }
}

// Of two branches that share a place, one is inside the other.
proof fn Layout.overlaps_are_in_line(self, a: Int, b: Int) {
  require @shape.has(a), @shape.has(b)
  decreases @shape.turns[a] + @shape.turns[b]
  claim @spans[a].is_apart_from(@spans[b]) or @shape.is_under(a, b) or @shape.is_under(b, a)

  if @shape.parents[a] is some(parent) { @overlaps_are_in_line(parent, b) }
  if @shape.parents[b] is some(parent) { @overlaps_are_in_line(a, parent) }
}

// How a top's span can lie against another node's.
pub proof fn Layout.top_is_nested(self, top: Int, node: Int) {
  require @is_top(top), @shape.has(node), node != top
  claim @spans[top].is_apart_from(@spans[node])
    or @spans[top].is_minor_part_of(@spans[node])
    or (@spans[top].start <= @spans[node].start
      and @spans[node].end <= @spans[top].end
      and (not @is_top(node) or @spans[node].is_minor_part_of(@spans[top])))

  @overlaps_are_in_line(top, node)
  if @shape.is_under(top, node) { @spans_nest(top, node) }
  if @shape.is_under(node, top) { @spans_nest(node, top) }
}
