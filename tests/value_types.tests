// Compares every query with a fresh count, on values that aren't small Ints.
import rollups { Tree, Unordered }
import ../tree/samples { Recipe }
import ./odd_values { Release, odd_floats, pair_of, pick, release_of }
import ./reports { fresh_reports, reports }

test "any Ints give a fresh count" (recipe: Recipe, drawn: List<Int>) {
  (sample, palette) = (recipe.sample(), drawn + [Int.min_value(), Int.max_value()].list())
  expect reports(sample, item => pick(palette, item))
    == fresh_reports(sample, item => pick(palette, item))
}

test "floats give a fresh count" (recipe: Recipe, drawn: List<F64>) {
  (sample, palette) = (recipe.sample(), odd_floats() + drawn.filter(number => not number.is_nan()))
  expect reports(sample, item => pick(palette, item))
    == fresh_reports(sample, item => pick(palette, item))
}

test "texts give a fresh count" (recipe: Recipe, drawn: List<Text>) {
  alike: List<Text> = ["", "a", "a\0", "é", "a long shared prefix 1", "a long shared prefix 2"]
  (sample, palette) = (recipe.sample(), alike + drawn)
  expect reports(sample, item => pick(palette, item))
    == fresh_reports(sample, item => pick(palette, item))
}

test "values may be shared" {
  tree = Tree<Text>.new([none, 0, 0], [(1, "pear"), (1, "fig"), (2, "pear"), (2, "apple")])
  fruits = tree.values_by(name => Frozen.of(name))
  expect fruits.distinct_counts() == [3, 2, 2]
  expect fruits.modes().filter_map(found => found.map(mode => "{mode.value} {mode.count}"))
    == ["pear 2", "fig 1", "apple 1"]
  expect fruits.medians().filter_map(found => found.map(median => "{median.low} {median.high}"))
    == ["fig pear", "fig pear", "apple pear"]
  exclusives = fruits.exclusives()
  expect List.filled_by(3, node => exclusives.in_branch(node).map(name => name.value))
    == [["apple", "fig", "pear"], ["fig"], ["apple"]]
}

test "pairs give a fresh count" (recipe: Recipe) {
  sample = recipe.sample()
  expect reports(sample, pair_of) == fresh_reports(sample, pair_of)
}

test "a caller's own ordered type gives a fresh count" (recipe: Recipe) {
  sample = recipe.sample()
  expect reports(sample, release_of) == fresh_reports(sample, release_of)
}

test "a NaN in a caller's own type is refused, at an item that has one" (recipe: Recipe, bad: u8) {
  sample = recipe.sample()
  item = Int(bad) % max(recipe.items, 1)
  items = List.filled_by(recipe.items, at => {
    (node, number) = sample.items[at]
    (node, Release { ..release_of(number), weight: if at == item { 0.0 / 0.0 } else { 1.0 } })
  })

  tree = Tree.new(sample.parents, items)
  if not items.is_empty() {
    expect tree.values_by(release => release) fails Unordered { item }
  }
}
