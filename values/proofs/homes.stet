// Why the smallest branch whose step completes a rank is in just the branches that confine it.
part of homes

// A rank's extent runs from its first occurrence to its last, and is none if it has none.
spec fn are_extents(ranks: [Int], extents: [Span?]) -> Bool {
  (every place, rank in ranks {
    0 <= rank < extents.size and extents[rank] is some(extent) and extent.has(place)
  })
    and every rank, found in extents {
      if found is some(extent) {
        extent.start < extent.end <= ranks.size
          and ranks[extent.start] == rank
          and ranks[extent.end - 1] == rank
      }
    }
}

spec fn completes(step: Step, extent: Span) -> Bool {
  step.span.start <= extent.start and step.adds(extent.end - 1)
}

// The home's step completes the extent, and has the smallest branch of those that have so far. They
// are the first `done` steps, and the next one if the extent ends by `place`.
spec fn is_home_so_far(plan: Plan, extent: Span, home: Int?, done: Int, place: Int) -> Bool {
  (if home is some(node) {
    any step in plan.steps { step.node == node and completes(step, extent) }
  })
    and every at, step in plan.steps {
      if (at < done or (at == done and extent.end <= place)) and completes(step, extent) {
        home is some(node)
          and plan.layout.shape.has(node)
          and plan.layout.spans[node].size() <= step.span.size()
      }
    }
}

spec fn are_homes_so_far(
  plan: Plan,
  extents: [Span?],
  homes: [Int?],
  done: Int,
  place: Int,
) -> Bool {
  homes.size == extents.size and every rank, home in homes {
    if extents[rank] is some(extent) {
      is_home_so_far(plan, extent, home, done, place)
    } else {
      home is none
    }
  }
}

// If a branch has the whole extent, then its step completes it, or its largest child has it too.
proof fn home_is_lowest(plan: Plan, extent: Span, home: Int?, top: Int) {
  require is_home_so_far(plan, extent, home, plan.steps.size, 0), plan.layout.shape.has(top)
  require plan.layout.spans[top].start <= extent.start < extent.end <= plan.layout.spans[top].end
  decreases plan.layout.spans.size - plan.layout.shape.turns[top]
  claim home is some(node) and plan.layout.shape.is_under(node, top)

  layout = plan.layout
  if layout.largest[top] is some(child) and extent.end <= layout.spans[child].end {
    home_is_lowest(plan, extent, home, child)
    if home is some(node) { layout.shape.is_under_parent_too(node, child, top) }
  } else if plan.steps.find_where(step => step.node == top) is some(high) {
    if home is some(node)
        and plan.steps.find_where(step => step.node == node and completes(step, extent))
          is some(low) {
      smaller_adder_is_lower(layout, plan.steps[low], plan.steps[high], extent.end - 1)
    }
  }
}

proof fn home_is_right(
  plan: Plan,
  ranks: [Int],
  extents: [Span?],
  homes: [Int?],
  rank: Int,
  top: Int,
) {
  require are_extents(ranks, extents), are_homes_so_far(plan, extents, homes, plan.steps.size, 0)
  require 0 <= rank < homes.size, plan.layout.shape.has(top)
  claim is_confined(ranks, rank, plan.layout.spans[top])
    == (homes[rank] is some(node) and plan.layout.shape.is_under(node, top))

  if homes[rank] is some(node) { plan.layout.spans_nest(node, top) }
  if extents[rank] is some(extent) and is_confined(ranks, rank, plan.layout.spans[top]) {
    home_is_lowest(plan, extent, homes[rank], top)
  }
}
