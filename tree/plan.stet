// Plans how one tally can visit every branch. It starts empty at a leaf, and climbs for as long as
// it's in a largest child, taking in the rest of each branch as it goes.
//
// An item is added once for its own node, and again each time that its branch is a smaller child.
// The parent then has at least twice the items, so that can happen only log2(n) times.
import ./layout { Layout, Span }

// One visit. The tally still holds the places `span.start..first_new` from the step before, and
// needs `first_new..span.end` added.
pub data Step { node: Int, span: Span, first_new: Int }

// Whether the step keeps nothing, so that the tally has to be emptied first.
pub fn Step.starts_afresh(self) -> Bool { @first_new == @span.start }

pub type Plan { pub readonly layout: Layout, pub readonly steps: List<Step> }

pub fn Plan.new(take layout: Layout) -> Plan {
  var steps = List<Step>()
  for node, child in layout.largest {
    if child is none { climb(layout, node, edit steps) }
  }

  Plan { layout, steps }
}

fn climb(layout: Layout, leaf: Int, edit steps: List<Step>) {
  var node = leaf, first_new = layout.spans[leaf].start
  loop {
    span = layout.spans[node]
    steps.push(Step { node, span, first_new })
    parent = layout.shape.parents[node] else return
    if layout.largest[parent] != node { return }
    (node, first_new) = (parent, span.end)
  }
}
