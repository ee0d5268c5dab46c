// Plans how a tally can visit every branch. It starts empty at a leaf, and climbs for as long as
// it's in a largest child, taking in the rest of each branch as it goes.
//
// An item is added once for its own node, and again each time that its branch is a smaller child.
// The parent then has at least twice the items, so that can happen only log2(n) times.
import ./layout { Layout, Span }

// One visit, at which the tally has been given the places from its climb's start to `end`.
pub data Step { node: Int, climb: Int, end: Int }

// The steps `first_step..end_step`, which share a tally, and whose branches all begin at `start`.
pub data Climb { start: Int, first_step: Int, end_step: Int }

pub type Plan {
  // In order of their starts. So each comes before those that hang from it, whose items are then
  // likely to be in the cache.
  pub readonly climbs: List<Climb>,
  // Climb by climb, from the leaf up.
  pub readonly steps: List<Step>,
  // For each node, its position in `steps`.
  pub readonly step_of: List<Int>,
  // The number of items.
  pub readonly place_count: Size,
}
  // Each node has one step.
  tested claim @step_of.size == @steps.size
    and every node, at in @step_of { 0 <= at < @steps.size and @steps[at].node == node }
  // Each step is in one climb, and adds to what the step before it held.
  tested claim (@climbs.last()?.end_step else 0) == @steps.size and every at, climb in @climbs {
    climb.first_step == (if at == 0 { 0 } else { @climbs[at - 1].end_step })
      and 0 <= climb.first_step < climb.end_step <= @steps.size
      and @steps[climb.first_step..climb.end_step].all(step => step.climb == at)
      and 0 <= climb.start <= @steps[climb.first_step].end
      and @steps[climb.first_step..climb.end_step].is_sorted_by(step => step.end)
  }
  tested claim @climbs.is_sorted_by(climb => climb.start)
  // A later climb that starts inside a branch stays inside it.
  tested claim every at, climb in @climbs {
    every step in @steps[climb.first_step..climb.end_step] {
      every later in @climbs[at + 1..] {
        later.start >= step.end or @steps[later.end_step - 1].end <= step.end
      }
    }
  }
  tested claim (@steps.map(step => step.end).max() else 0) == @place_count

// How many turns ahead a jump in memory is prefetched.
const lead = 8

pub fn Plan.new(layout: Layout) -> Plan {
  // At a node's step, the tally holds just its span.
  tested claim result.step_of.size == layout.spans.size
  tested claim every node, span in layout.spans { result.span(node) == span }

  // None of the n items is added more than log2(n) + 1 times.
  tested claim every place in 0..result.place_count {
    1 << result.climbs.count(climb => result.reach(climb).has(place)) <= 2 * result.place_count
  }

  // Each climb's start, and the node that it ends at.
  var tops = List<(Int, Int)>()
  for node, link in layout.shape.parents {
    if link is some(parent) and layout.largest[parent] == node { continue }
    tops.push((layout.spans[node].start, node))
  }

  tops.sort_by_int(top => top.0)

  var steps = List<Step>()
  steps.reserve_exact(layout.spans.size)
  climbs = List.filled_by(tops.size, climb => {
    if tops.get(climb + lead) is some((_, soon)) {
      layout.spans.prefetch(soon)
      layout.largest.prefetch(soon)
    }

    (start, top) = tops[climb]
    first_step = steps.size
    var next: Int? = top
    while next is some(node) {
      steps.push(Step { node, climb, end: layout.spans[node].end })
      next = layout.largest[node]
    }

    steps[first_step..].reverse()
    Climb { start, first_step, end_step: steps.size }
  })

  var step_of = List.filled(steps.size, 0), place_count = 0
  for at, step in steps {
    step_of[step.node] = at
    place_count = max(place_count, step.end)
  }

  Plan { climbs, steps, step_of, place_count }
}

pub fn Plan.steps_in(self, climb: Climb) -> [Step] { @steps[climb.first_step..climb.end_step] }

// The places that a climb adds, which are those of the branch that it ends at.
pub fn Plan.reach(self, climb: Climb) -> Span {
  Span { start: climb.start, end: @steps[climb.end_step - 1].end }
}

// The places of a node's branch.
pub fn Plan.span(self, node: Int) -> Span {
  step = @steps[@step_of[node]]
  Span { start: @climbs[step.climb].start, end: step.end }
}

// More jobs than this wouldn't share the work out any better.
const most_jobs = 32

// Divides the climbs into jobs that each add at least `least_work` places, unless it's the last.
pub fn Plan.jobs(self, least_work: Int) -> List<[Climb]> {
  share = max(@climbs.sum(climb => @work(climb)) / most_jobs, least_work)
  var jobs = List<[Climb]>(), first = 0, work = 0
  for at, climb in @climbs {
    work += @work(climb)
    if work >= share or at == @climbs.size - 1 {
      jobs.push(@climbs[first..=at])
      (first, work) = (at + 1, 0)
    }
  }

  jobs
}

// A step costs about as much as adding a place does.
fn Plan.work(self, climb: Climb) -> Int { @reach(climb).size() + @steps_in(climb).size }
