// Compares every query with a fresh count on values that aren't small Ints, and on trees that are
// large enough to be worked on in chunks and jobs.
import random
import rollups { Median, Mode, Tree, Unordered }
import ../tree/samples { Form, Recipe, Sample }

// All that the queries say of one branch.
data Report<V> { distinct: Int, mode: Mode<V>?, median: Median<V>?, exclusive: List<V> }

fn reports<V: Owned + Copy + Ordered>(sample: Sample, value_of: fn(Int) -> V) -> List<Report<V>> {
  values = Tree.new(sample.parents, sample.items).values_by(value_of)
  (distinct, modes, medians) = (values.distinct_counts(), values.modes(), values.medians())
  exclusives = values.exclusives()
  List.filled_by(sample.parents.size, node => {
    exclusive = exclusives.in_branch(node)
    Report { distinct: distinct[node], mode: modes[node], median: medians[node], exclusive }
  })
}

// The plain version, which only sorts and compares.
fn fresh_report<V: Owned + Copy + Ordered>(
  sample: Sample,
  top: Int,
  value_of: fn(Int) -> V,
) -> Report<V> {
  is_inside = List.filled_by(sample.parents.size, node => sample.is_under(node, top))
  var inside = List<V>(), outside = List<V>()
  for (node, item) in sample.items {
    if is_inside[node] { inside.push(value_of(item)) } else { outside.push(value_of(item)) }
  }

  inside.sort()
  outside.sort()
  var report = Report<V> { distinct: 0, mode: none, median: none, exclusive: [] }, count = 0
  for at, value in inside {
    count += 1
    if inside.get(at + 1) == value { continue }

    report.distinct += 1
    if count > (report.mode?.count else 0) { report.mode = Mode { value, count } }
    if outside.get(outside.partition_point(other => other < value)) != value {
      report.exclusive.push(value)
    }

    count = 0
  }

  if not inside.is_empty() {
    report.median = Median { low: inside[(inside.size - 1) / 2], high: inside[inside.size / 2] }
  }

  report
}

fn fresh_reports<V: Owned + Copy + Ordered>(
  sample: Sample,
  value_of: fn(Int) -> V,
) -> List<Report<V>> {
  List.filled_by(sample.parents.size, node => fresh_report(sample, node, value_of))
}

// Chooses one of a few values for each of a sample's items, which are multiples of 10.
fn pick<V: Copy>(palette: [V], item: Int) -> V { palette[(item / 10).floor_mod(palette.size)] }

// Floats whose order isn't that of their bits, or that are easily mistaken for each other.
fn odd_floats() -> List<F64> {
  [0.0, -0.0, 1.0, 1.0 + F64.epsilon(), -1.5, F64.from_bits(1), F64.infinity(), -F64.infinity()]
}

test "any Ints give a fresh count" (recipe: Recipe, drawn: List<Int>) {
  (sample, palette) = (recipe.sample(), drawn + [Int.min_value(), Int.max_value()].list())
  expect reports(sample, item => pick(palette, item))
    == fresh_reports(sample, item => pick(palette, item))
}

test "floats give a fresh count" (recipe: Recipe, drawn: List<F64>) {
  (sample, palette) = (recipe.sample(), odd_floats() + drawn.filter(number => not number.is_nan()))
  expect reports(sample, item => pick(palette, item))
    == fresh_reports(sample, item => pick(palette, item))
}

test "texts give a fresh count" (recipe: Recipe, drawn: List<Text>) {
  alike: List<Text> = ["", "a", "a\0", "é", "a long shared prefix 1", "a long shared prefix 2"]
  (sample, palette) = (recipe.sample(), alike + drawn)
  expect reports(sample, item => pick(palette, item))
    == fresh_reports(sample, item => pick(palette, item))
}

fn pair_of(item: Int) -> (F64, Text) { (pick(odd_floats(), item), "{item % 3}") }

test "pairs give a fresh count" (recipe: Recipe) {
  sample = recipe.sample()
  expect reports(sample, pair_of) == fresh_reports(sample, pair_of)
}

data Release { major: i8, notes: List<Bool>, weight: F64 }

Release is Ordered

fn release_of(item: Int) -> Release {
  notes = List.filled(item.floor_mod(3), item > 100)
  Release { major: i8(item % 4), notes, weight: pick(odd_floats()[..3], item / 3) }
}

test "a caller's own ordered type gives a fresh count" (recipe: Recipe) {
  sample = recipe.sample()
  expect reports(sample, release_of) == fresh_reports(sample, release_of)
}

test "a NaN in a caller's own type is refused, at an item that has one" (recipe: Recipe, bad: u8) {
  sample = recipe.sample()
  item = Int(bad) % max(recipe.items, 1)
  items = List.filled_by(recipe.items, at => {
    (node, number) = sample.items[at]
    (node, Release { ..release_of(number), weight: if at == item { 0.0 / 0.0 } else { 1.0 } })
  })

  tree = Tree.new(sample.parents, items)
  if not items.is_empty() {
    expect tree.values_by(release => release) fails Unordered { item }
  }
}

test "the order in which nodes and items are listed changes no answer" (recipe: Recipe, seed: u32) {
  sample = recipe.sample()
  var rng = random.new(seed), numbers = List.filled_by(recipe.nodes, node => Int(node))
  rng.shuffle(edit numbers)
  var relisted = Sample {
    parents: sample.parents,
    items: sample.items.map(((node, item)) => (numbers[node], item)),
  }

  rng.shuffle(edit relisted.items)
  for node, link in sample.parents {
    relisted.parents[numbers[node]] = link.map(parent => numbers[parent])
  }

  answers = reports(relisted, pair_of)
  expect numbers.map(node => answers[node]) == reports(sample, pair_of)
}

// Some values are common, and others only occur near one node, so that they're exclusive.
fn large_sample(form: Form, nodes: Int, items: Int, seed: u32) -> Sample {
  var rng = random.new(seed)
  variety = [3, 100, 5_000, 1_000_000][rng.below(4)]
  Sample {
    parents: form.parents(nodes, seed),
    items: List.filled_by(items, _ => {
      node = Int(rng.below(1 + rng.below(nodes)))
      (node, 10 * if rng.below(4) == 0 { -(node + rng.below(3)) } else { rng.below(variety) })
    }),
  }
}

fn float_pair_of(item: Int) -> (F64, Int) { (pick(odd_floats()[..3], item), item / 100) }

test "large trees give a fresh count" (form: Form, seed: u32) {
  set_time_limit(120s)
  var rng = random.new(~seed)
  (nodes, items) = [(300, 3_000), (5_000, 9_000), (40, 40_000)][rng.below(3)]
  sample = large_sample(form, nodes, items, seed)
  found = reports(sample, float_pair_of)
  for node in [0, 1, 2, rng.below(20), rng.below(nodes)] {
    expect found[node] == fresh_report(sample, node, float_pair_of)
  }
}
