// Compares every query with a fresh count on values that aren't small Ints, and on trees that are
// large enough to be worked on in chunks and jobs.
import random
import rollups { Median, Mode, Tree, Unordered, Values }
import ../test/helpers/forms { Form }
import ../tree/samples { Recipe, Renumbering, Sample }

// All that the queries say of one branch.
data Report<V> {
  distinct: Int = 0,
  mode: Mode<V>? = none,
  median: Median<V>? = none,
  exclusive: List<V> = [],
  top_five: List<Mode<V>> = [],
  two_thirds: V? = none,
}

fn reports<V: Owned + Copy + Ordered>(sample: Sample, value_of: fn(Int) -> V) -> List<Report<V>> {
  reports_of(Tree.new(sample.parents, sample.items).values_by(value_of))
}

fn reports_of<V: Owned + Copy + Ordered>(values: Values<V>) -> List<Report<V>> {
  (distinct, modes, medians) = (values.distinct_counts(), values.modes(), values.medians())
  exclusives = values.exclusives()
  (tops, percentiles) = (values.top_values(5), values.percentiles(2, 3))
  List.filled_by(distinct.size, node => Report {
    distinct: distinct[node],
    mode: modes[node],
    median: medians[node],
    exclusive: exclusives.in_branch(node),
    top_five: tops[node],
    two_thirds: percentiles[node],
  })
}

// The plain version, which only sorts and compares.
fn fresh_report<V: Owned + Copy + Ordered>(
  sample: Sample,
  top: Int,
  value_of: fn(Int) -> V,
) -> Report<V> {
  is_inside = List.filled_by(sample.parents.size, node => sample.is_under(node, top))
  var inside = List<V>(), outside = List<V>()
  for (node, item) in sample.items {
    if is_inside[node] { inside.push(value_of(item)) } else { outside.push(value_of(item)) }
  }

  inside.sort()
  outside.sort()
  var report = Report<V> {}, count = 0
  for at, value in inside {
    count += 1
    if inside.get(at + 1) == value { continue }

    report.distinct += 1
    report.top_five.push(Mode { value, count })
    if report.two_thirds is none and 3 * (at + 1) >= 2 * inside.size {
      report.two_thirds = some(value)
    }

    if count > (report.mode?.count else 0) { report.mode = Mode { value, count } }
    if outside.get(outside.partition_point(other => other < value)) != value {
      report.exclusive.push(value)
    }

    count = 0
  }

  // The sort is stable, so of two values that tie, the lesser stays first.
  report.top_five.sort_by(mode => -mode.count)
  report.top_five.truncate(5)
  if not inside.is_empty() {
    report.median = Median { low: inside[(inside.size - 1) / 2], high: inside[inside.size / 2] }
  }

  report
}

fn fresh_reports<V: Owned + Copy + Ordered>(
  sample: Sample,
  value_of: fn(Int) -> V,
) -> List<Report<V>> {
  List.filled_by(sample.parents.size, node => fresh_report(sample, node, value_of))
}

// Chooses one of a few values for each of a sample's items, which are multiples of 10.
fn pick<V: Copy>(palette: [V], item: Int) -> V { palette[(item / 10).floor_mod(palette.size)] }

// Floats whose order isn't that of their bits, or that are easily mistaken for each other.
fn odd_floats() -> List<F64> {
  [0.0, -0.0, 1.0, 1.0 + F64.epsilon(), -1.5, F64.from_bits(1), F64.infinity(), -F64.infinity()]
}

test "any Ints give a fresh count" (recipe: Recipe, drawn: List<Int>) {
  (sample, palette) = (recipe.sample(), drawn + [Int.min_value(), Int.max_value()].list())
  expect reports(sample, item => pick(palette, item))
    == fresh_reports(sample, item => pick(palette, item))
}

test "floats give a fresh count" (recipe: Recipe, drawn: List<F64>) {
  (sample, palette) = (recipe.sample(), odd_floats() + drawn.filter(number => not number.is_nan()))
  expect reports(sample, item => pick(palette, item))
    == fresh_reports(sample, item => pick(palette, item))
}

test "texts give a fresh count" (recipe: Recipe, drawn: List<Text>) {
  alike: List<Text> = ["", "a", "a\0", "é", "a long shared prefix 1", "a long shared prefix 2"]
  (sample, palette) = (recipe.sample(), alike + drawn)
  expect reports(sample, item => pick(palette, item))
    == fresh_reports(sample, item => pick(palette, item))
}

test "values may be shared" {
  tree = Tree<Text>.new([none, 0, 0], [(1, "pear"), (1, "fig"), (2, "pear"), (2, "apple")])
  fruits = tree.values_by(name => Frozen.of(name))
  expect fruits.distinct_counts() == [3, 2, 2]
  expect fruits.modes().filter_map(found => found.map(mode => "{mode.value} {mode.count}"))
    == ["pear 2", "fig 1", "apple 1"]
  expect fruits.medians().filter_map(found => found.map(median => "{median.low} {median.high}"))
    == ["fig pear", "fig pear", "apple pear"]
  exclusives = fruits.exclusives()
  expect List.filled_by(3, node => exclusives.in_branch(node).map(name => name.value))
    == [["apple", "fig", "pear"], ["fig"], ["apple"]]
}

fn pair_of(item: Int) -> (F64, Text) { (pick(odd_floats(), item), "{item % 3}") }

test "pairs give a fresh count" (recipe: Recipe) {
  sample = recipe.sample()
  expect reports(sample, pair_of) == fresh_reports(sample, pair_of)
}

data Release { major: i8, notes: List<Bool>, weight: F64 }

Release is Ordered

fn release_of(item: Int) -> Release {
  notes = List.filled(item.floor_mod(3), item > 100)
  Release { major: i8(item % 4), notes, weight: pick(odd_floats()[..3], item / 3) }
}

test "a caller's own ordered type gives a fresh count" (recipe: Recipe) {
  sample = recipe.sample()
  expect reports(sample, release_of) == fresh_reports(sample, release_of)
}

test "a NaN in a caller's own type is refused, at an item that has one" (recipe: Recipe, bad: u8) {
  sample = recipe.sample()
  item = Int(bad) % max(recipe.items, 1)
  items = List.filled_by(recipe.items, at => {
    (node, number) = sample.items[at]
    (node, Release { ..release_of(number), weight: if at == item { 0.0 / 0.0 } else { 1.0 } })
  })

  tree = Tree.new(sample.parents, items)
  if not items.is_empty() {
    expect tree.values_by(release => release) fails Unordered { item }
  }
}

test "the order in which nodes and items are listed changes no answer" (recipe: Recipe, seed: u32) {
  sample = recipe.sample()
  var rng = random.new(seed)
  renumbering = Renumbering.new(recipe.nodes, edit rng)
  relisted = Sample {
    parents: renumbering.parents(sample.parents),
    items: renumbering.items(sample.items, edit rng),
  }

  expect renumbering.undo(reports(relisted, pair_of)) == reports(sample, pair_of)
}

// Some values are common, and others only occur near one node, so that they're exclusive.
fn large_sample(form: Form, nodes: Int, items: Int, seed: u32) -> Sample {
  var rng = random.new(seed)
  variety = [3, 100, 5_000, 1_000_000][rng.below(4)]
  Sample {
    parents: form.parents(nodes, seed),
    items: List.filled_by(items, _ => {
      node = Int(rng.below(1 + rng.below(nodes)))
      (node, 10 * if rng.below(4) == 0 { -(node + rng.below(3)) } else { rng.below(variety) })
    }),
  }
}

fn float_pair_of(item: Int) -> (F64, Int) { (pick(odd_floats()[..3], item), item / 100) }

test "large trees give a fresh count" (form: Form, seed: u32) {
  set_time_limit(120s)
  var rng = random.new(~seed)
  (nodes, items) = [(300, 3_000), (5_000, 9_000), (40, 40_000)][rng.below(3)]
  sample = large_sample(form, nodes, items, seed)
  found = reports(sample, float_pair_of)
  for node in [0, 1, 2, rng.below(20), rng.below(nodes)] {
    expect found[node] == fresh_report(sample, node, float_pair_of)
  }
}

// Some items in each weigh 0, and in the last most do.
fn small_weights(count: Int, seed: u32) -> List<Int> {
  var rng = random.new(seed)
  (least, most) = [(0, 1), (0, 3), (0, 12), (-20, 5)][rng.below(4)]
  List.filled_by(count, _ => max(rng.between(least, most), 0))
}

fn weighted_reports<V: Owned + Copy + Ordered>(
  sample: Sample,
  weights: [Int],
  value_of: fn(Int) -> V,
) -> List<Report<V>> {
  items =
    List.filled_by(weights.size, at => (sample.items[at].0, (sample.items[at].1, weights[at])))
  reports_of(
    Tree.new(sample.parents, items).weighted_values_by(item => value_of(item.0), item => item.1)
  )
}

fn repeated(sample: Sample, weights: [Int]) -> Sample {
  var items = List<(Int, Int)>()
  for at, item in sample.items { items.grow_by(weights[at], item) }
  Sample { parents: sample.parents, items }
}

test "weights give a fresh count of the items repeated" (recipe: Recipe, seed: u32) {
  (sample, weights) = (recipe.sample(), small_weights(recipe.items, seed))
  plain = repeated(sample, weights)
  expect weighted_reports(sample, weights, item => item) == fresh_reports(plain, item => item)
  expect weighted_reports(sample, weights, pair_of) == fresh_reports(plain, pair_of)
  expect weighted_reports(sample, weights, release_of) == fresh_reports(plain, release_of)
}

test "large weighted trees give a fresh count of the items repeated" (form: Form, seed: u32) {
  set_time_limit(120s)
  var rng = random.new(~seed)
  (nodes, items) = [(300, 3_000), (5_000, 9_000), (40, 40_000)][rng.below(3)]
  (sample, weights) = (large_sample(form, nodes, items, seed), small_weights(items, seed))
  found = weighted_reports(sample, weights, float_pair_of)
  plain = repeated(sample, weights)
  for node in [0, 2, rng.below(nodes)] {
    expect found[node] == fresh_report(plain, node, float_pair_of)
  }
}
