// Compares each query, as a user calls it, with a fresh count of each branch.
import random
import rollups { BadFraction, Median, Mode, NegativeK, Tree, Unordered, Values }
import ../tree/samples { Recipe, Renumbering, Sample }
import ./odd_values { pair_of }
import ./reports { reports }

fn values_of(sample: Sample) -> Values<Int> {
  Tree.new(sample.parents, sample.items).values_by(value => value)
}

test "a value that two children share is counted once" {
  tree = Tree<Text>.new([none, 0, 0, 0], [(1, "ann"), (1, "bo"), (2, "bo"), (2, "cy"), (2, "bo")])
  expect tree.values_by(name => name).distinct_counts() == [3, 2, 2, 0]
}

test "distinct counts equal a fresh count" (recipe: Recipe) {
  sample = recipe.sample()
  expect values_of(sample).distinct_counts()
    == List.filled_by(recipe.nodes, node => Int(Set.of(sample.values_under(node)).size))
}

test "floats can be values, and the two zeros are one value" {
  tree = Tree.new([none], [(0, 0.0), (0, F64.infinity()), (0, -0.0), (0, -1.5), (0, 0.0)])
  expect tree.values_by(number => number).distinct_counts() == [3]
}

test "adding 0.0 to each value gives a zero with no sign" {
  tree = Tree.new([none, 0, 0], [(1, -0.0), (1, each(0.0, -0.0)), (2, each(0.0, -0.0))])
  expect tree.values_by(x => x + 0.0).modes().map(mode => mode?.value.bits()) == [0, 0, 0]
}

test "a NaN is refused, even inside a value" {
  tree = Tree.new([none, 0], [(0, 0.0 / 0.0), (1, 1.0)])
  expect tree.values_by(number => number) fails Unordered { item: 0 }
  expect tree.values_by(number => (1, number)) fails Unordered { item: 0 }
}

test "a branch's mode may be the mode of none of its children" {
  items = [(1, 1), (1, 1), (1, 1), (1, 9), (1, 9), (2, 2), (2, 2), (2, 2), (2, 9), (2, 9)]
  modes = values_of(Sample { parents: [none, 0, 0, 0], items }).modes()
  expect modes.map(mode => mode?.value) == [9, 1, 2, none]
  expect modes.map(mode => mode?.count) == [4, 3, 3, none]
}

test "a tie goes to the least value, wherever it is" {
  (first, second) = each(("fig", "pear"), ("pear", "fig"))
  tree = Tree<Text>.new([none, 0, 0], [(each(0..3), first), (each(0..3), second)])
  expect tree.values_by(name => name).modes()[0] == Mode<Text> { value: "fig", count: 1 }
}

fn fresh_mode(values: [Int]) -> Mode<Int>? {
  count = try values.map(value => values.count(other => other == value)).max()
  value = try values.filter(candidate => values.count(other => other == candidate) == count).min()
  Mode { value, count }
}

test "modes equal a fresh count" (recipe: Recipe) {
  sample = recipe.sample()
  expect values_of(sample).modes()
    == List.filled_by(recipe.nodes, node => fresh_mode(sample.values_under(node)))
}

fn fresh_top(values: [Int], k: Int) -> List<Mode<Int>> {
  var top =
    Set.of(values).map(value => Mode { value, count: values.count(other => other == value) })
  top.sort_by(mode => (-mode.count, mode.value))
  top.truncate(min(k, top.size))
  top
}

test "top values equal a fresh count, and begin with the mode" (recipe: Recipe) {
  sample = recipe.sample()
  values = values_of(sample)
  for k in [0, 1, 2, 3, 7, Int.max_value()] {
    top = values.top_values(k)
    expect top == List.filled_by(recipe.nodes, node => fresh_top(sample.values_under(node), k))
    if k > 0 {
      expect top.map(list => list.get(0).map(mode => copy mode)) == values.modes()
    }
  }
}

test "a value that was cut from a child's top values can come back" {
  items = [(1, 1), (1, 1), (1, 2), (1, 2), (1, 3), (0, 3), (0, 3)]
  top = values_of(Sample { parents: [none, 0], items }).top_values(2)
  expect top.map(list => list.map(mode => mode.value)) == [[3, 1], [1, 2]]
}

test "a negative k is refused, even with no nodes" {
  values = values_of(Sample { parents: List.filled(each(0, 1), none), items: [] })
  k = each(-1, Int.min_value())
  expect values.top_values(k) fails NegativeK { k }
}

expect "{NegativeK { k: -1 }}" == "can't list the top -1 values, since that's a negative number"

test "a median counts repeats, and has two values if the count is even" {
  items = [(1, 9), (1, 1), (1, 1), (2, 8), (2, 4), (0, 7)]
  medians = values_of(Sample { parents: [none, 0, 0, 0], items }).medians()
  expect medians.map(median => median?.low) == [4, 1, 4, none]
  expect medians.map(median => median?.high) == [7, 1, 8, none]
}

fn fresh_median(sorted: [Int]) -> Median<Int>? {
  if sorted.is_empty() { return none }
  Median { low: sorted[(sorted.size - 1) / 2], high: sorted[sorted.size / 2] }
}

test "medians equal a fresh count" (recipe: Recipe) {
  sample = recipe.sample()
  expect values_of(sample).medians()
    == List.filled_by(recipe.nodes, node => fresh_median(sample.values_under(node)))
}

fn fresh_percentile(sorted: [Int], numerator: Int, denominator: Int) -> Int? {
  sorted
    .filter(value => {
      i128(sorted.count(other => other <= value)) * denominator >= i128(sorted.size) * numerator
    })
    .min()
}

test "percentiles equal a fresh count" (recipe: Recipe, a: u8, b: u8) {
  sample = recipe.sample()
  values = values_of(sample)
  most = Int.max_value()
  drawn = (Int(min(a, b)), max(Int(max(a, b)), 1))
  for (part, whole) in [(0, 1), (1, 1), (2, 6), (1, most), (most - 1, most), drawn] {
    expect values.percentiles(part, whole) == List.filled_by(
      recipe.nodes,
      node => fresh_percentile(sample.values_under(node), part, whole),
    )
  }

  expect values.percentiles(1, 2) == values.medians().map(median => median?.low)
}

test "each percentile of 1 to n is exact, where a float would round up" {
  count = each(1, 2, 16, 17, 100, 256, 257, 4097)
  values = values_of(Sample { parents: [none], items: List.filled_by(count, at => (0, at + 1)) })
  for part in [1, min(7, count), count.ceil_div(2), count] {
    expect values.percentiles(part, count) == [part]
  }
}

test "a fraction that isn't from 0 to 1, or has no denominator, is refused, even with no nodes" {
  values = values_of(Sample { parents: List.filled(each(0, 1), none), items: [] })
  (numerator, denominator) = each((3, 2), (-1, 2), (0, 0), (-1, -2), (0, -1), (1, 0))
  expect values.percentiles(numerator, denominator) fails BadFraction { numerator, denominator }
}

expect "{BadFraction { numerator: 3, denominator: 2 }}" == "the fraction 3/2 isn't between 0 and 1"

expect "{BadFraction { numerator: -1, denominator: -2 }}"
  == "the fraction -1/-2 has a denominator below 1"

test "a value is exclusive to the branches that have all of its occurrences" {
  items = [(1, 30), (1, 20), (2, 20), (2, 10), (0, 10), (2, 40), (3, 40)]
  exclusives = values_of(Sample { parents: [none, 0, 0, none], items }).exclusives()
  expect exclusives.in_branch(0) == [10, 20, 30]
  expect exclusives.in_branch(1) == [30]
  expect exclusives.counts() == [3, 1, 0, 0]
}

fn fresh_exclusives(sample: Sample, top: Int) -> List<Int> {
  outside = sample.items.filter(((node, _)) => not sample.is_under(node, top)).map(item => item.1)
  Set.of(sample.values_under(top)).difference(Set.of(outside)).keys().sorted()
}

test "exclusive values equal a fresh search" (recipe: Recipe) {
  sample = recipe.sample()
  exclusives = values_of(sample).exclusives()
  fresh = List.filled_by(recipe.nodes, node => fresh_exclusives(sample, node))
  expect List.filled_by(recipe.nodes, node => exclusives.in_branch(node)) == fresh
  expect exclusives.counts() == fresh.map(values => Int(values.size))
}

test "the order in which nodes and items are listed changes no answer" (recipe: Recipe, seed: u32) {
  sample = recipe.sample()
  var rng = random.new(seed)
  renumbering = Renumbering.new(recipe.nodes, edit rng)
  relisted = Sample {
    parents: renumbering.parents(sample.parents),
    items: renumbering.items(sample.items, edit rng),
  }

  expect renumbering.undo(reports(relisted, pair_of)) == reports(sample, pair_of)
}

test "a tree with no nodes has no answers" {
  values = values_of(Sample { parents: [], items: [] })
  expect values.distinct_counts() == [] and values.exclusives().counts() == []
  expect values.modes() == [] and values.medians() == []
  expect values.top_values(3) == [] and values.percentiles(1, 2) == []
}

shared type Counter { count: Int }

fn modes_by<T: Owned + Copy, V: Owned + Copy + Ordered>(
  tree: Tree<T>,
  value_of: fn(T) -> V,
) -> List<Mode<V>?> {
  tree.values_by(value_of).modes()
}

test "an item may be tied to its thread, a closure may have effects, and a caller may be generic" {
  tree = Tree.new([none], [(0, Counter { count: 7 }), (0, Counter { count: 7 })])
  var calls = 0
  modes = modes_by(tree, counter => {
    calls += 1
    counter.count
  })

  expect modes == [Mode { value: 7, count: 2 }] and calls == 2
}
