// Why a plan visits every node once, and adds each item only a logarithmic number of times.
part of plan

// The steps climb from each leaf among the first `count` nodes. Only the last climb may be
// unfinished.
spec fn are_climbs(layout: Layout, steps: [Step], count: Int) -> Bool {
  (every step in steps { is_step(layout, step) })
    and steps.all_distinct(step => step.node)
    and (every at, step in steps {
      if layout.largest[step.node] is some(child) {
        at > 0 and steps[at - 1].node == child
      } else {
        step.node < count
      }
    })
    and (every at in 1..steps.size {
      if heir(layout, steps[at - 1].node) is some(parent) { steps[at].node == parent }
    })
    and every node, child in layout.largest {
      if node < count and child is none {
        any step in steps { step.node == node }
      }
    }
}

spec fn ends_at_a_top(layout: Layout, steps: [Step]) -> Bool {
  if steps.last() is some(last) {
    layout.shape.has(last.node) and heir(layout, last.node) is none
  }
}

proof fn a_climb_reaches(layout: Layout, steps: [Step], node: Int) {
  require are_climbs(layout, steps, layout.spans.size),
    ends_at_a_top(layout, steps),
    layout.shape.has(node)
  decreases layout.spans.size - layout.shape.turns[node]
  claim any step in steps { step.node == node }

  if layout.largest[node] is some(child) { a_climb_reaches(layout, steps, child) }
}

// A place that's new to a step is in a smaller child, or isn't in any child.
proof fn new_places_come_from_half(layout: Layout, step: Step, node: Int, place: Int) {
  require is_step(layout, step),
    layout.shape.has(node),
    step.adds(place),
    layout.spans[node].has(place)
  decreases layout.shape.turns[node]
  claim if node != step.node and layout.shape.is_under(node, step.node) {
    2 * layout.spans[node].size() <= step.span.size()
  }

  if layout.shape.parents[node] is some(parent) {
    new_places_come_from_half(layout, step, parent, place)
  }
}

// Of two steps that add the same place, one has at least twice the other's items.
proof fn sizes_double(layout: Layout, a: Step, b: Step, place: Int) {
  require is_step(layout, a), is_step(layout, b)
  claim if a.node != b.node and a.adds(place) and b.adds(place) {
    2 * a.span.size() <= b.span.size() or 2 * b.span.size() <= a.span.size()
  }

  if a.adds(place) and b.adds(place) {
    layout.shape.ancestors_are_in_line(layout.holders[layout.row[place]], a.node, b.node)
    new_places_come_from_half(layout, a, b.node, place)
    new_places_come_from_half(layout, b, a.node, place)
  }
}

// Of two steps that add the same place, the one with fewer items is in the other's branch.
pub proof fn smaller_adder_is_lower(layout: Layout, low: Step, high: Step, place: Int) {
  require is_step(layout, low), is_step(layout, high), low.adds(place), high.adds(place)
  require low.span.size() <= high.span.size()
  claim layout.shape.is_under(low.node, high.node)

  layout.shape.ancestors_are_in_line(layout.holders[layout.row[place]], low.node, high.node)
  new_places_come_from_half(layout, low, high.node, place)
}

// The number of steps that add a place, of those whose branches have at most `limit` items.
spec fn adds_up_to(steps: [Step], place: Int, limit: Int) -> Int {
  steps.count(step => step.adds(place) and step.span.size() <= limit)
}

// Halving the limit leaves out one step at most.
proof fn adds_are_few_up_to(layout: Layout, steps: [Step], place: Int, limit: Int) {
  require every step in steps { is_step(layout, step) },
    steps.all_distinct(step => step.node),
    limit >= 0
  decreases limit
  claim 1 << adds_up_to(steps, place, limit) <= max(2 * limit, 1)

  if limit == 0 { return }

  adds_are_few_up_to(layout, steps, place, limit / 2)
  if steps.find_where(step => step.adds(place) and limit / 2 < step.span.size() <= limit)
      is some(at) {
    prove every other, step in steps {
      other == at or not (step.adds(place) and limit / 2 < step.span.size() <= limit)
    } by {
      sizes_double(layout, step, steps[at], place)
    }
  }
}

proof fn adds_are_few(layout: Layout, steps: [Step], place: Int) {
  require every step in steps { is_step(layout, step) }, steps.all_distinct(step => step.node)
  claim 1 << steps.count(step => step.adds(place)) <= max(2 * layout.row.size, 1)

  adds_are_few_up_to(layout, steps, place, layout.row.size)
}
