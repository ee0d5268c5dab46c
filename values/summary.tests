import ../tree/layout { Layout }
import ../tree/samples { Recipe }
import ../tree/shape { Shape }
import ./halves { Halves }
import ./leader { Leader }
import ./variety { Variety }

// What a new tally answers for each step's branch.
fn afresh<S: Summary>(plan: Plan, ranks: [S.Rank], rank_count: Size) -> List<S.Answer> {
  plan.steps.map(step => {
    span = plan.span(step.node)
    var summary = S.empty(rank_count)
    summary.add(ranks[span.start..span.end])
  })
}

test "a reused tally answers as a new one would, however the jobs are divided" (
  recipe: Recipe,
  least_work: u8,
) {
  sample = recipe.sample()
  plan = Plan.new(Layout.new(Shape.new(sample.parents), sample.own_counts()).0)
  ranks = sample.items.map(item => u32((item.1 + 50) / 10))
  count = recipe.values
  expect summarize<Variety<u32>>(plan, ranks, count, least_work)
    == afresh<Variety<u32>>(plan, ranks, count)
  expect summarize<Leader<u32>>(plan, ranks, count, least_work)
    == afresh<Leader<u32>>(plan, ranks, count)
  expect summarize<Halves<u32>>(plan, ranks, count, least_work)
    == afresh<Halves<u32>>(plan, ranks, count)
}
