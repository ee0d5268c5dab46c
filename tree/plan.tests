import ./samples { Recipe }
import ./shape { Shape }

fn plan_of(recipe: Recipe) -> Plan {
  sample = recipe.sample()
  Plan.new(Layout.new(Shape.new(sample.parents), sample.own_counts()).0)
}

test "a parent keeps its largest child's tally, and the other child starts afresh" {
  plan = Plan.new(Layout.new(Shape.new([none, 0, 0]), [1, 1, 2]).0)
  expect plan.steps.map(step => (step.node, step.end)) == [(2, 2), (0, 4), (1, 3)]
  expect plan.climbs.map(climb => (climb.start, climb.first_step, climb.end_step))
    == [(0, 0, 2), (2, 2, 3)]
}

test "each node has one step, which keeps all of the last tally or none" (recipe: Recipe) {
  plan = plan_of(recipe)
  nodes = plan.climbs.flat_map(climb => plan.steps_in(climb).map(step => step.node))
  expect nodes.sorted() == List.filled_by(recipe.nodes, node => Int(node))
  expect plan.climbs.is_sorted_by(climb => climb.start)
  for climb in plan.climbs {
    expect ([climb.start].list() + plan.steps_in(climb).map(step => step.end)).is_sorted()
  }
}

test "a plan for some of the places has just those in each branch" (recipe: Recipe, mask: u64) {
  plan = plan_of(recipe)
  weights = List.filled_by(plan.place_count, place => Int((mask >> place) & 1))
  kept = Selection.new(weights)
  shorter = plan.keeping(kept)
  for node in 0..recipe.nodes {
    (whole, span) = (plan.span(node), shorter.span(node))
    places = List.filled_by(whole.size(), at => whole.start + at)
    expect kept.places[span.start..span.end] == places.filter(place => weights[place] > 0)
  }
}

test "the jobs have each climb once, in order" (recipe: Recipe, least_work: u8) {
  plan = plan_of(recipe)
  jobs = plan.jobs(least_work)
  expect jobs.first() == 0 and jobs.last() == plan.climbs.size
  for job in 1..jobs.size { expect jobs[job - 1] < jobs[job] }
}
