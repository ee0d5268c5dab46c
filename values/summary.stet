// Takes one of the package's own tallies through a plan.
import ../tree/plan { Plan }

// A tally of ranks. A plan only ever empties a tally completely, so unlike a user's tally, this
// needn't be able to remove a single item. That's what keeps the mode and the median cheap.
pub trait Summary {
  type Answer: Owned + Copy

  add(edit self, rank: Int)
  clear(edit self)
  answer(self) -> Self.Answer
}

// Returns an answer for each node. `ranks` has the rank at each place of the plan's row.
pub fn summarize<S: Summary>(plan: Plan, ranks: [Int], take empty: S) -> List<S.Answer> {
  var summary = take empty
  var answers = List.filled(plan.layout.spans.size, summary.answer())
  for step in plan.steps {
    if step.starts_afresh() { summary.clear() }
    for place in step.first_new..step.span.end { summary.add(ranks[place]) }
    answers[step.node] = summary.answer()
  }

  answers
}
