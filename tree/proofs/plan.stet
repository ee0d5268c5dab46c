// Why a plan visits every node once, and adds each item only a logarithmic number of times.
part of plan

// Each top is there once, with its start, and in order of those.
spec fn are_climb_ends(layout: Layout, tops: [(Int, Int)]) -> Bool {
  (every top in tops { layout.is_top(top.1) and top.0 == layout.spans[top.1].start })
    and tops.all_distinct(top => top.1)
    and tops.sorted((a, b) => a.0 < b.0)
    and every node in 0..layout.spans.size {
      if layout.is_top(node) {
        any top in tops { top.1 == node }
      }
    }
}

// Where the climb through a node ends.
spec fn top_of(layout: Layout, node: Int) -> Int {
  require layout.shape.has(node)
  decreases layout.shape.turns[node]

  if layout.shape.parents[node] is some(parent) and layout.largest[parent] == node {
    top_of(layout, parent)
  } else {
    node
  }
}

spec fn is_on_climb(layout: Layout, top: Int, node: Int) -> Bool {
  layout.shape.has(node)
    and layout.shape.has(top)
    and top_of(layout, node) == top
    and layout.spans[node].start == layout.spans[top].start
}

spec fn is_step(layout: Layout, top: Int, climb: Int, step: Step) -> Bool {
  is_on_climb(layout, top, step.node)
    and step.climb == climb
    and step.end == layout.spans[step.node].end
}

// Of two nodes on one climb, whether `low` comes first.
spec fn is_below(layout: Layout, low: Int, high: Int) -> Bool {
  require layout.shape.has(low), layout.shape.has(high)

  layout.shape.turns[low] > layout.shape.turns[high]
    and layout.spans[low].end <= layout.spans[high].end
}

// The steps `first..end` lead from a leaf up to `top`, through largest children.
spec fn is_chain(
  layout: Layout,
  top: Int,
  climb: Int,
  steps: [Step],
  first: Int,
  end: Int,
) -> Bool {
  0 <= first < end <= steps.size
    and steps[end - 1].node == top
    and (every at in first..end { is_step(layout, top, climb, steps[at]) })
    and (every at in first..end {
      if layout.largest[steps[at].node] is some(child) {
        at > first and steps[at - 1].node == child
      }
    })
    and every high in first..end {
      every low in first..high { is_below(layout, steps[low].node, steps[high].node) }
    }
}

// The steps are those of the climbs to the first few tops, one after another.
spec fn climb_to(layout: Layout, tops: [(Int, Int)], climbs: [Climb], steps: [Step]) -> Bool {
  climbs.size <= tops.size
    and steps_before(climbs, climbs.size) == steps.size
    and (every at, climb in climbs {
      climb.start == tops[at].0
        and climb.first_step == steps_before(climbs, at)
        and is_chain(layout, tops[at].1, at, steps, climb.first_step, climb.end_step)
    })
    and (every at, step in steps {
      0 <= step.climb < climbs.size
        and climbs[step.climb].first_step <= at < climbs[step.climb].end_step
    })
    and steps.sorted((a, b) => a.climb < b.climb)
}

spec fn is_planned(layout: Layout, tops: [(Int, Int)], climbs: [Climb], steps: [Step]) -> Bool {
  are_climb_ends(layout, tops)
    and climb_to(layout, tops, climbs, steps)
    and climbs.size == tops.size
}

proof fn a_climb_reaches(
  layout: Layout,
  tops: [(Int, Int)],
  climbs: [Climb],
  steps: [Step],
  node: Int,
) {
  require is_planned(layout, tops, climbs, steps), layout.shape.has(node)
  decreases layout.shape.turns[node]
  claim any step in steps { step.node == node }

  if layout.shape.parents[node] is some(parent) and layout.largest[parent] == node {
    a_climb_reaches(layout, tops, climbs, steps, parent)
  } else if tops.find_where(top => top.1 == node) is some(at) {}
}

proof fn each_node_has_one_step(
  layout: Layout,
  tops: [(Int, Int)],
  climbs: [Climb],
  steps: [Step],
) {
  require is_planned(layout, tops, climbs, steps)
  claim steps.size == layout.spans.size and steps.all_distinct(step => step.node)
  claim every step in steps {
    layout.shape.has(step.node)
      and layout.spans[step.node].start == climbs[step.climb].start
      and layout.spans[step.node].end == step.end
  }

  claim every node in 0..layout.spans.size {
    any step in steps { step.node == node }
  }

  prove every node in 0..layout.spans.size {
    any step in steps { step.node == node }
  } by {
    a_climb_reaches(layout, tops, climbs, steps, node)
  }

  prove every step in steps { is_step(layout, tops[step.climb].1, step.climb, step) }
  prove steps.all_distinct(step => step.node)

  pigeonhole_in_range(steps, step => step.node, 0, layout.spans.size)
  pigeonhole(range_list(0, layout.spans.size), node => node, steps.map(step => step.node))
}

proof fn climbs_are_in_order(layout: Layout, tops: [(Int, Int)], climbs: [Climb], steps: [Step]) {
  require is_planned(layout, tops, climbs, steps)
  claim are_climbs(climbs, steps, layout.place_count)

  prove every step in steps { is_step(layout, tops[step.climb].1, step.climb, step) }
}

proof fn climbs_nest(layout: Layout, tops: [(Int, Int)], climbs: [Climb], steps: [Step]) {
  require is_planned(layout, tops, climbs, steps)
  claim are_nested(climbs, steps)

  prove every step in steps { is_step(layout, tops[step.climb].1, step.climb, step) }
  prove every step in steps { step.end <= layout.spans[tops[step.climb].1].end }
  prove every step in steps {
    every later in steps {
      if step.climb < later.climb {
        climbs[later.climb].start >= step.end or later.end <= step.end
      }
    }
  } by {
    if step.climb < later.climb {
      layout.top_is_nested(tops[later.climb].1, step.node)
      layout.top_is_nested(tops[later.climb].1, tops[step.climb].1)
    }
  }
}

// Each climb that has a place is at most half as long as the one before that had it.
proof fn climbs_are_few(
  layout: Layout,
  tops: [(Int, Int)],
  climbs: [Climb],
  steps: [Step],
  place: Int,
  first: Int,
  limit: Int,
) {
  require is_planned(layout, tops, climbs, steps), 0 <= first <= climbs.size
  require every at in first..tops.size {
    if layout.spans[tops[at].1].has(place) { layout.spans[tops[at].1].size() <= limit }
  }

  decreases climbs.size - first
  claim 1 << climbs_with(place, climbs[first..], steps) <= max(2 * limit, 1)

  if first == climbs.size { return }
  if climbs[first].has(place, steps) {
    prove every at in first + 1..tops.size {
      if layout.spans[tops[at].1].has(place) { layout.spans[tops[at].1].size() <= limit / 2 }
    } by {
      layout.top_is_nested(tops[at].1, tops[first].1)
    }

    climbs_are_few(layout, tops, climbs, steps, place, first + 1, limit / 2)
  } else {
    climbs_are_few(layout, tops, climbs, steps, place, first + 1, limit)
  }
}

pub proof fn Plan.steps_are_in_order(self, low: Int, high: Int) {
  require 0 <= low <= high <= @climbs.size
  decreases high - low
  claim 0 <= steps_before(@climbs, low) <= steps_before(@climbs, high) <= @steps.size

  if low < high { @steps_are_in_order(low + 1, high) }
}

pub proof fn Plan.starts_are_in_order(self, low: Int, high: Int) {
  require 0 <= low < high < @climbs.size
  claim @climbs[low].start <= @climbs[high].start

  prove @steps[@climbs[low].first_step].climb == low
    and @steps[@climbs[high].first_step].climb == high
}

proof fn climbs_agree(
  climbs: [Climb],
  steps: [Step],
  place: Int,
  others: [Climb],
  other_steps: [Step],
  other_place: Int,
) {
  require climbs.size == others.size
  require every at, climb in climbs {
    climb.has(place, steps) == others[at].has(other_place, other_steps)
  }

  decreases climbs.size
  claim climbs_with(place, climbs, steps) == climbs_with(other_place, others, other_steps)

  last = climbs.size - 1
  if last >= 0 {
    climbs_agree(climbs[..last], steps, place, others[..last], other_steps, other_place)
  }
}
