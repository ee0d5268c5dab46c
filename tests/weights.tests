// Checks that an item of weight w counts as w copies of itself, and which weights are refused.
import random
import rollups { Median, Mode, Tally, Tree, Unordered, Values, WeightError }
import ../tree/samples { Recipe, Sample }
import ./odd_values { pair_of, release_of }
import ./reports { fresh_reports, repeated, small_weights, weighted_reports }

data Sale { customer: Text, amount: Int }

// Node 0 is the root, 1 and 2 are its children, and 3 is a child of 2.
fn sales() -> Tree<Sale> {
  rows = [
    (1, "Ann", 10),
    (1, "Ann", 10),
    (1, "Bo", 50),
    (2, "Cy", 70),
    (2, "Bo", 20),
    (2, "Ann", 0),
    (3, "Di", 0),
  ]

  Tree.new(
    [none, 0, 0, 2],
    rows.map(((node, customer, amount)) => (node, Sale { customer, amount })),
  )
}

fn by_amount(tree: Tree<Sale>) -> Values<Text> {
  tree.weighted_values_by(sale => sale.customer, sale => sale.amount)
}

fn listed(top: [List<Mode<Text>>]) -> List<Text> {
  top.map(modes => modes.map(mode => "{mode.value} {mode.count}").join(", "))
}

test "top customers and percentiles go by the amounts" {
  customers = by_amount(sales())
  expect listed(customers.top_values(2)) == ["Bo 70, Cy 70", "Bo 50, Ann 20", "Cy 70, Bo 20", ""]
  expect listed(customers.top_values(1))[0] == "Bo 70"
  expect customers.percentiles(1, 8) == ["Ann", "Ann", "Bo", none]
}

test "the other queries go by the amounts too, and leave out an amount of 0" {
  customers = by_amount(sales())
  expect customers.distinct_counts() == [3, 2, 2, 0]
  expect customers.modes().map(mode => mode?.value) == ["Bo", "Bo", "Cy", none]
  expect customers.modes().map(mode => mode?.count) == [70, 50, 70, none]
  expect customers.medians().map(median => median?.low) == ["Bo", "Bo", "Cy", none]
  expect customers.medians().map(median => median?.high) == ["Bo", "Bo", "Cy", none]
  exclusives = customers.exclusives()
  expect List.filled_by(4, node => exclusives.in_branch(node).join(" "))
    == ["Ann Bo Cy", "Ann", "Cy", ""]
}

data Counter { count: Int = 0 }

Counter is Tally {
  fn add(edit self, _sale: Sale) { @count += 1 }
  fn remove(edit self, _sale: Sale) { @count -= 1 }
}

test "a tree that has been weighed still counts each item once without weights" {
  tree = sales()
  _ = by_amount(tree)
  customers = tree.values_by(sale => sale.customer)
  expect listed(customers.top_values(3))
    == ["Ann 3, Bo 2, Cy 1", "Ann 2, Bo 1", "Ann 1, Bo 1, Cy 1", "Di 1"]
  expect listed(customers.top_values(Int.max_value()))[0] == "Ann 3, Bo 2, Cy 1, Di 1"
  expect customers.top_values(0) == [[], [], [], []]
  expect tree.roll_up(Counter {}, (_, tally) => tally.count) == [7, 3, 4, 1]
}

test "if nothing weighs anything every branch is empty, but a tally still sees each item" {
  tree = Tree.new(
    [none, 0],
    [(0, Sale { customer: "Ann", amount: 0 }), (1, Sale { customer: "Bo", amount: 0 })],
  )

  named = tree.labelled_weighted_values_by(
    sale => sale.customer,
    sale => sale.amount,
    sale => sale.customer,
  )

  customers = named.values
  expect customers.distinct_counts() == [0, 0]
  expect customers.modes() == [none, none] and customers.medians() == [none, none]
  expect customers.percentiles(0, 1) == [none, none]
  expect List.filled_by(2, node => customers.exclusives().in_branch(node)) == [[], []]
  expect named.top_values(5) == [[], []]
  expect tree.roll_up(Counter {}, (_, tally) => tally.count) == [2, 1]
}

// Each item is a node, a value and a weight.
fn weighed(parents: [Int?], items: [(Int, Int, Int)]) -> Values<Int> {
  Tree.new(parents, items.map(((node, value, weight)) => (node, (value, weight))))
    .weighted_values_by(item => item.0, item => item.1)
}

test "a percentile is the least value that reaches the fraction" {
  values = weighed([none], [(0, 10, 50), (0, 20, 40), (0, 30, 9), (0, 40, 1)])
  fractions = [(0, 1), (1, 2), (51, 100), (9, 10), (99, 100), (999, 1000), (1, 1)]
  expect fractions.flat_map(((part, whole)) => values.percentiles(part, whole))
    == [10, 10, 20, 20, 30, 40, 40]
  expect values.medians() == [Median { low: 10, high: 20 }]
}

test "an item under another root stops a value from being exclusive, unless it weighs 0" {
  (weight, sevens) = each((0, [7].list()), (1, List<Int>()))
  exclusives = weighed([none, none, 0], [(2, 7, 3), (1, 7, weight), (1, 8, 1)]).exclusives()
  expect List.filled_by(3, node => exclusives.in_branch(node)) == [sevens, [8], sevens]
}

test "weights give a fresh count of the items repeated" (recipe: Recipe, seed: u32) {
  (sample, weights) = (recipe.sample(), small_weights(recipe.items, seed))
  plain = repeated(sample, weights)
  expect weighted_reports(sample, weights, item => item) == fresh_reports(plain, item => item)
  expect weighted_reports(sample, weights, pair_of) == fresh_reports(plain, pair_of)
  expect weighted_reports(sample, weights, release_of) == fresh_reports(plain, release_of)
}

const half = 1 << 62

test "weights may add up to the largest integer, and are compared exactly" {
  values = weighed([none], [(0, 1, half), (0, 2, half - 1)])
  expect values.modes() == [Mode { value: 1, count: half }]
  expect values.medians() == [Median { low: 1, high: 1 }]
  expect values.percentiles(999, 1000) == [2]
  expect values.percentiles(half, Int.max_value()) == [1]
  expect values.percentiles(half + 1, Int.max_value()) == [2]
  expect weighed([none], [(0, 1, Int.max_value())]).top_values(2)
    == [[Mode { value: 1, count: Int.max_value() }]]
}

// Each value in a branch with its total weight there, least value first.
fn totals_under(sample: Sample, weights: [Int], top: Int) -> List<Mode<Int>> {
  var totals = Map<Int, Int>()
  for at, (node, value) in sample.items {
    if weights[at] > 0 and sample.is_under(node, top) {
      totals.get_or_insert(value, 0) += weights[at]
    }
  }

  totals.keys().sorted().map(value => Mode { value, count: totals[value] })
}

fn plain_percentile(totals: [Mode<Int>], part: Int, whole: Int) -> Int? {
  var so_far = 0
  for total in totals {
    so_far += total.count
    if i128(so_far) * whole >= i128(totals.sum(each => each.count)) * part { return total.value }
  }

  none
}

test "weights too large to repeat are added up exactly" (recipe: Recipe, seed: u32) {
  sample = recipe.sample()
  var rng = random.new(seed), left = Int.max_value(), weights = List<Int>()
  for at in 0..recipe.items {
    weights.push(
      if at == recipe.items - 1 { left } else { rng.between(0, left >> rng.between(1, 8)) }
    )
    left -= weights[at]
  }

  values = weighed(
    sample.parents,
    List.filled_by(recipe.items, at => (sample.items[at].0, sample.items[at].1, weights[at])),
  )
  totals = List.filled_by(recipe.nodes, node => totals_under(sample, weights, node))
  expect values.top_values(Int.max_value())
    == totals.map(list => list.sorted_by(total => -total.count))

  // The first two fractions are just at and just past the root's least value.
  least = totals[sample.parents.find(none) else 0].first()?.count else 0
  for part in [least, min(least, Int.max_value() - 1) + 1, rng.between(1, Int.max_value())] {
    expect values.percentiles(part, Int.max_value())
      == totals.map(list => plain_percentile(list, part, Int.max_value()))
  }
}

test "weights that add up to more are refused, even under two roots" {
  expect weighed([none, none], [(0, 1, half), (each(0, 1), 2, half)]) fails :too_heavy
}

test "a negative weight is refused, at its position in the caller's list" {
  expect weighed([none, 0, 1], [(2, 7, -1), (0, 7, 5), (1, 7, 3)]) fails :negative(0, -1)
  expect weighed([none, 0, 1], [(2, 7, 5), (0, 7, -1), (1, 7, 3)]) fails :negative(1, -1)
  expect weighed([none], [(0, 7, half), (0, 7, half), (0, 7, -half)]) fails :negative(2, _)
}

expect "{WeightError.negative(0, -1)}" == "item 0 has the weight -1, which is negative"
expect "{WeightError.too_heavy}" == "the items' weights add up to more than 9223372036854775807"

test "a NaN that weighs 0 is never asked for" {
  tree = Tree.new([none], [(0, (1.5, 1)), (0, (0.0 / 0.0, 0)), (0, (2.5, 1))])
  var asked = 0
  values = tree.weighted_values_by(
    item => {
      asked += 1
      item.0
    },
    item => item.1,
  )

  expect values.distinct_counts() == [2] and asked == 2
  expect values.medians() == [Median { low: 1.5, high: 2.5 }]
}

test "a NaN that weighs something is refused, at its position in the caller's list" {
  tree = Tree.new([none, 0], [(0, (1.5, 0)), (0, (0.0 / 0.0, 1)), (each(0, 1), (2.5, 1))])
  expect tree.weighted_values_by(item => item.0, item => item.1) fails Unordered { item: 1 }
}

test "each weight is asked for once, and each value once unless it weighs 0" (recipe: Recipe) {
  sample = recipe.sample()
  tree = Tree.new(sample.parents, sample.positions())
  var valued = List<Int>(), asked = List<Int>()
  _ = tree.weighted_values_by(
    item => {
      valued.push(item)
      item
    },
    item => {
      asked.push(item)
      item % 3
    },
  )

  all = List.filled_by(recipe.items, at => Int(at))
  expect asked.sorted() == all and valued.sorted() == all.filter(item => item % 3 != 0)
}
