// Plans how a tally can visit every branch. It starts empty at a leaf, and climbs for as long as
// it's in a largest child, taking in the rest of each branch as it goes.
//
// An item is added once for its own node, and again each time that its branch is a smaller child.
// The parent then has at least twice the items, so that can happen only log2(n) times.
import ./layout { Layout, Span }
import ./selection { Selection }

part proofs/plan

// One visit, at which the tally has been given the places from its climb's start to `end`.
pub data Step { node: Int, climb: Int, end: Int }

// The steps `first_step..end_step`, which share a tally, and whose branches all begin at `start`.
pub data Climb { start: Int, first_step: Int, end_step: Int }

pub type Plan {
  // In order of their starts. So each comes before those that hang from it, whose items are then
  // likely to be in the cache.
  pub readonly climbs: List<Climb>,
  // Climb by climb, from the leaf up.
  pub readonly steps: List<Step>,
  // For each node, its position in `steps`.
  pub readonly step_of: List<Int>,
  // The number of items in the row, and in the tree, which has more if some were left out.
  pub readonly place_count: Size,
  pub readonly item_count: ProofOnly<Int>,
}
  // Each node has one step.
  claim @step_of.size == @steps.size
  claim every node, at in @step_of { 0 <= at < @steps.size and @steps[at].node == node }
  claim every at, step in @steps { 0 <= step.node < @steps.size and @step_of[step.node] == at }
  claim are_climbs(@climbs, @steps, @place_count)
  claim are_nested(@climbs, @steps)
  // None of the n items is in more than log2(n) + 1 climbs.
  claim every place in 0..@place_count {
    1 << climbs_with(place, @climbs, @steps) <= 2 * @item_count
  }

// The number of steps in the first `count` climbs.
pub spec fn steps_before(climbs: [Climb], count: Int) -> Int {
  if 0 < count <= climbs.size { climbs[count - 1].end_step } else { 0 }
}

// Each step is in one climb, and adds to what the step before it held.
pub spec fn are_climbs(climbs: [Climb], steps: [Step], place_count: Int) -> Bool {
  steps_before(climbs, climbs.size) == steps.size
    and (every at, climb in climbs {
      climb.first_step == steps_before(climbs, at)
        and 0 <= climb.first_step < climb.end_step <= steps.size
        and every step in climb.first_step..climb.end_step { steps[step].climb == at }
    })
    and (every at, step in steps {
      0 <= step.climb < climbs.size
        and climbs[step.climb].first_step <= at < climbs[step.climb].end_step
        and 0 <= climbs[step.climb].start <= step.end <= place_count
    })
    and every later in 0..steps.size {
      every at in 0..later {
        steps[at].climb < steps[later].climb
          or (steps[at].climb == steps[later].climb and steps[at].end <= steps[later].end)
      }
    }
}

// A later climb starts no sooner, and if it starts inside a branch then it stays inside it.
pub spec fn are_nested(climbs: [Climb], steps: [Step]) -> Bool {
  require every step in steps { 0 <= step.climb < climbs.size }

  every step in steps {
    every later in steps {
      if step.climb < later.climb {
        climbs[step.climb].start <= climbs[later.climb].start
          and (climbs[later.climb].start >= step.end or later.end <= step.end)
      }
    }
  }
}

// Whether this is one of the places that a climb adds.
pub spec fn Climb.has(self, place: Int, steps: [Step]) -> Bool {
  steps.get(@end_step - 1) is some(last) and @start <= place < last.end
}

pub spec fn climbs_with(place: Int, climbs: [Climb], steps: [Step]) -> Int {
  climbs.count(climb => climb.has(place, steps))
}

// How many turns ahead a jump in memory is prefetched.
const prefetch_distance = 8

pub fn Plan.new(layout: Layout) -> Plan {
  claim terminates
  claim never panics

  // At a node's step, the tally holds just its span.
  claim result.step_of.size == layout.spans.size and result.place_count == layout.place_count
  claim result.item_count == layout.place_count
  claim every node, span in layout.spans { result.span(node) == span }

  tops = find_climb_ends(layout)
  var steps = List<Step>(), climbs = List<Climb>()
  steps.reserve_exact(layout.spans.size)
  climbs.reserve_exact(tops.size)
  for climb, (start, top) in tops {
    invariant climbs.size == climb and climb_to(layout, tops, climbs, steps)

    if tops.get(climb + prefetch_distance) is some((_, soon)) {
      layout.spans.prefetch(soon)
      layout.largest.prefetch(soon)
    }

    first_step = steps.size
    add_steps(layout, top, climb, edit steps)
    climbs.push(Climb { start, first_step, end_step: steps.size })
  }

  proof each_node_has_one_step(layout, tops, climbs, steps)
  proof climbs_are_in_order(layout, tops, climbs, steps)
  proof climbs_nest(layout, tops, climbs, steps)
  prove every place in 0..layout.place_count {
    1 << climbs_with(place, climbs, steps) <= 2 * layout.place_count
  } by {
    climbs_are_few(layout, tops, climbs, steps, place, 0, layout.place_count)
  }

  var step_of = List.filled(steps.size, 0)
  for at, step in steps {
    invariant every done in 0..at { step_of[steps[done].node] == done }

    step_of[step.node] = at
  }

  place_count = layout.place_count
  Plan { climbs, steps, step_of, place_count, item_count: proof_only(place_count) }
}

// The same climbs, over a row that has only the places that are kept.
pub fn Plan.keeping(self, kept: Selection) -> Plan {
  require kept.counts.size == @place_count + 1
  claim result.place_count == kept.places.size and result.item_count == @item_count
  claim result.step_of == @step_of
  claim every at, step in @steps {
    result.steps[at] == Step { ..step, end: kept.counts[step.end] }
      and result.climbs[step.climb].start == kept.counts[@climbs[step.climb].start]
  }

  climbs = @climbs.map(climb => Climb { ..climb, start: kept.counts[climb.start] })
  steps = @steps.map(step => Step { ..step, end: kept.counts[step.end] })

  // A place that's kept is in the same climbs as before.
  prove every place in 0..kept.places.size {
    1 << climbs_with(place, climbs, steps) <= 2 * @item_count
  } by {
    was = kept.places[place]
    climbs_agree(climbs, steps, place, @climbs, @steps, was)
  }

  Plan { climbs, steps, step_of: @step_of, place_count: kept.places.size, item_count: @item_count }
}

// Returns each climb's start and the node that it ends at, in order of their starts.
fn find_climb_ends(layout: Layout) -> List<(Int, Int)> {
  claim are_climb_ends(layout, result)

  var tops = List<(Int, Int)>()
  for node, link in layout.shape.parents {
    invariant tops.all_distinct(top => top.1)
    invariant every top in tops {
      top.1 < node and layout.is_top(top.1) and top.0 == layout.spans[top.1].start
    }

    if link is some(parent) and layout.largest[parent] == node { continue }
    tops.push((layout.spans[node].start, node))
  }

  tops.sort_by_int(top => top.0)
  tops
}

// Adds the steps of the climb that ends at `top`.
inline fn add_steps(layout: Layout, top: Int, climb: Int, edit steps: List<Step>) {
  spec before = old steps

  proved require layout.is_top(top)
  claim before.size < steps.size and every at, step in before { steps[at] == step }
  claim is_chain(layout, top, climb, steps, before.size, steps.size)

  first = steps.size
  var next: Int? = top
  while next is some(node) {
    invariant every at in first..steps.size { is_step(layout, top, climb, steps[at]) }
    invariant next
      == if steps.size == first { some(top) } else { layout.largest[steps[steps.size - 1].node] }
    invariant steps.size == first or steps[first].node == top
    invariant every at in first..steps.size {
      (at + 1 == steps.size or layout.largest[steps[at].node] == steps[at + 1].node)
        and if next is some(below) { is_below(layout, below, steps[at].node) }
    }

    invariant every low in first..steps.size {
      every high in first..low { is_below(layout, steps[low].node, steps[high].node) }
    }

    decreases if next is some(below) { layout.spans.size - layout.shape.turns[below] } else { 0 }

    steps.push(Step { node, climb, end: layout.spans[node].end })
    next = layout.largest[node]
  }

  spec downward = steps
  steps[first..].reverse()
  prove every at in first..steps.size { steps[at] == downward[first + steps.size - 1 - at] }
}

pub fn Plan.steps_in(self, climb: Climb) -> [Step] { @steps[climb.first_step..climb.end_step] }

// The places that a climb adds, which are those of the branch that it ends at.
pub fn Plan.reach(self, climb: Climb) -> Span {
  Span { start: climb.start, end: @steps[climb.end_step - 1].end }
}

// The part of a row that a tally holds at this step.
pub spec fn Plan.held_at<X: Exact>(self, at: Int, row: [X]) -> [X] {
  require 0 <= at < @steps.size, row.size == @place_count

  row[@climbs[@steps[at].climb].start..@steps[at].end]
}

// The rest of the row.
pub spec fn Plan.left_at<X: Exact>(self, at: Int, row: [X]) -> [X] {
  require 0 <= at < @steps.size, row.size == @place_count

  row[..@climbs[@steps[at].climb].start] + row[@steps[at].end..]
}

// The places of a node's branch.
pub fn Plan.span(self, node: Int) -> Span {
  step = @steps[@step_of[node]]
  Span { start: @climbs[step.climb].start, end: step.end }
}

// More jobs than this wouldn't share the work out any better.
const most_jobs = 32

// Divides the climbs into jobs that each add at least `least_work` places, unless it's the last.
// Returns each job's first climb, and then the number of climbs.
pub fn Plan.jobs(self, least_work: Int) -> List<Int> {
  claim never panics
  claim result.first() == 0 and result.last() == @climbs.size
  claim result.strictly_sorted((a, b) => a < b)

  var total: i128 = 0
  for climb in @climbs { total += @work(climb) }

  share = max(total / most_jobs, least_work)
  var firsts: List<Int> = [0], work: i128 = 0
  for at, climb in @climbs {
    invariant (every first in firsts { first <= at }) and (at < @climbs.size or firsts.last() == at)

    work += @work(climb)
    if work >= share or at == @climbs.size - 1 {
      firsts.push(at + 1)
      work = 0
    }
  }

  firsts
}

// A step costs about as much as adding a place does.
inline fn Plan.work(self, climb: Climb) -> Int { @reach(climb).size() + @steps_in(climb).size }
