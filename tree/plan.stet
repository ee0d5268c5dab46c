// Plans how one tally can visit every branch. It starts empty at a leaf, and climbs for as long as
// it's in a largest child, taking in the rest of each branch as it goes.
//
// An item is added once for its own node, and again each time that its branch is a smaller child.
// The parent then has at least twice the items, so that can happen only log2(n) times.
import ./layout { Layout, Span }

part proofs/plan

// One visit. The tally still holds the places `span.start..first_new` from the step before, and
// needs `first_new..span.end` added.
pub data Step { node: Int, span: Span, first_new: Int }

// Whether the step keeps nothing, so that the tally has to be emptied first.
pub fn Step.starts_afresh(self) -> Bool { @first_new == @span.start }

pub spec fn Step.adds(self, place: Int) -> Bool { @first_new <= place < @span.end }

pub type Plan { pub readonly layout: Layout, pub readonly steps: List<Step> }
  claim every step in @steps {
    is_step(@layout, step) and step.span.start <= step.first_new <= step.span.end
  }
  // Each node has one step.
  claim @steps.all_distinct(step => step.node)
  claim every node in 0..@layout.spans.size {
    any step in @steps { step.node == node }
  }
  // What a step keeps is just what the step before it held.
  claim every at, step in @steps {
    step.starts_afresh()
      or (at > 0
        and @steps[at - 1].span.start == step.span.start
        and @steps[at - 1].span.end == step.first_new)
  }
  // None of the n items is added more than log2(n) + 1 times.
  claim every place in 0..@layout.row.size {
    1 << @steps.count(step => step.adds(place)) <= 2 * @layout.row.size
  }

// A node's step adds all of its branch but its largest child.
pub spec fn is_step(layout: Layout, step: Step) -> Bool {
  layout.shape.has(step.node)
    and step.span == layout.spans[step.node]
    and step.first_new
      == if layout.largest[step.node] is some(child) {
        layout.spans[child].end
      } else {
        step.span.start
      }
}

pub fn Plan.new(take layout: Layout) -> Plan {
  claim identical(result.layout, old layout)

  var steps = List<Step>()
  for node, child in layout.largest {
    if child is none { climb(layout, node, edit steps) }
  }

  prove every node in 0..layout.spans.size {
    any step in steps { step.node == node }
  } by {
    a_climb_reaches(layout, steps, node)
  }

  prove every place in 0..layout.row.size {
    1 << steps.count(step => step.adds(place)) <= 2 * layout.row.size
  } by {
    adds_are_few(layout, steps, place)
  }

  Plan { layout, steps }
}

fn climb(layout: Layout, leaf: Int, edit steps: List<Step>) {
  proved require layout.shape.has(leaf), layout.largest[leaf] is none
  proved require are_climbs(layout, steps, leaf), ends_at_a_top(layout, steps)
  claim are_climbs(layout, steps, leaf + 1) and ends_at_a_top(layout, steps)

  var last = Step { node: leaf, span: layout.spans[leaf], first_new: layout.spans[leaf].start }
  steps.push(last)
  while heir(layout, last.node) is some(node) {
    invariant are_climbs(layout, steps, leaf + 1) and steps.last() == last
    decreases layout.shape.turns[last.node]

    last = Step { node, span: layout.spans[node], first_new: last.span.end }
    steps.push(last)
  }
}

// Returns the node that takes over this one's tally, which is its parent if it's the largest child.
fn heir(layout: Layout, node: Int) -> Int? {
  parent = try layout.shape.parents[node]
  if layout.largest[parent] == node { parent } else { none }
}
