import ./samples { Recipe }
import ./shape { Shape }

test "a parent keeps its largest child's tally, and the other child starts afresh" {
  plan = Plan.new(Layout.new(Shape.new([none, 0, 0]), [0, 1, 2, 2]))
  added = plan.steps.map(step => (step.node, step.first_new, step.span.end))
  expect added == [(1, 2, 3), (2, 0, 2), (0, 2, 4)]
}

test "each node has one step, which keeps all of the last tally or none" (recipe: Recipe) {
  sample = recipe.sample()
  steps = Plan.new(Layout.new(Shape.new(sample.parents), sample.items.map(item => item.0))).steps
  expect steps.map(step => step.node).sorted() == List.filled_by(recipe.nodes, node => Int(node))
  for at, step in steps {
    kept = Span { start: step.span.start, end: step.first_new }
    expect step.starts_afresh() or steps[at - 1].span == kept
  }
}
