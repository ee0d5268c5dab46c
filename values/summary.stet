// Takes one of the package's own tallies through a plan.
import ../tree/plan { Plan }

// A tally of ranks. A plan only ever empties a tally completely, so unlike a user's tally, this
// needn't be able to remove a single item. That's what keeps the mode and the median cheap.
pub trait Summary {
  type Answer: Owned + Copy

  // The ranks that have been added since it was last cleared.
  spec held(self) -> [Int]
  spec has_room_for(self, rank: Int) -> Bool
  spec is_right(ranks: [Int], answer: Self.Answer) -> Bool

  add(edit self, rank: Int)
    proved require @has_room_for(rank)
    claim @held() == (old self).held() + [rank]
    claim every other: Int { @has_room_for(other) == (old self).has_room_for(other) }

  clear(edit self)
    claim @held().is_empty()
    claim every other: Int { @has_room_for(other) == (old self).has_room_for(other) }

  answer(self) -> Self.Answer
    claim Self.is_right(@held(), result)
}

// Returns an answer for each node. `ranks` has the rank at each place of the plan's row.
pub fn summarize<S: Summary>(plan: Plan, ranks: [Int], take empty: S) -> List<S.Answer> {
  proved require ranks.size == plan.layout.row.size
  proved require empty.held().is_empty(), every rank in ranks { empty.has_room_for(rank) }
  claim result.size == plan.layout.spans.size
  claim every node, span in plan.layout.spans {
    S.is_right(ranks[span.start..span.end], result[node])
  }

  var summary = take empty
  var answers = List.filled(plan.layout.spans.size, summary.answer())
  for at, step in plan.steps {
    invariant every rank in ranks { summary.has_room_for(rank) }
    invariant if at == 0 {
      summary.held().is_empty()
    } else {
      summary.held() == ranks[plan.steps[at - 1].span.start..plan.steps[at - 1].span.end]
    }

    invariant every done in plan.steps[..at] {
      S.is_right(ranks[done.span.start..done.span.end], answers[done.node])
    }

    if step.starts_afresh() { summary.clear() }
    for place in step.first_new..step.span.end {
      invariant every rank in ranks { summary.has_room_for(rank) }
      invariant summary.held() == ranks[step.span.start..place]

      summary.add(ranks[place])
    }

    answers[step.node] = summary.answer()
  }

  answers
}
