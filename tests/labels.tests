// Checks which label each top value gets, and that labels change nothing else.
import random
import rollups { LabelledMode, LabelledValues, Mode, NegativeK, Tree, Unordered }
import ../tree/samples { Recipe, Sample }

data Sale { account: Int, name: Text, amount: Int }

// Each row is a node, an account, a name and an amount.
fn tree_of(parents: [Int?], rows: [(Int, Int, Str, Int)]) -> Tree<Sale> {
  Tree.new(
    parents,
    rows.map(((node, account, name, amount)) => (node, Sale { account, name, amount })),
  )
}

// Node 0 is the root, 1 and 2 are its children, and 3 is a child of 2.
fn sales() -> Tree<Sale> {
  tree_of(
    [none, 0, 0, 2],
    [
      (1, 7, "Zed", 10),
      (1, 7, "Zed", 10),
      (1, 3, "Bo", 50),
      (2, 9, "Ann", 70),
      (2, 3, "Bo", 20),
      (3, 5, "Di", 0),
    ],
  )
}

fn by_sales(tree: Tree<Sale>) -> LabelledValues<Int> {
  tree.labelled_values_by(sale => sale.account, sale => sale.name)
}

fn listed(tops: [List<LabelledMode<Int>>]) -> List<Text> {
  tops.map(top => top.map(mode => "{mode.value} {mode.label} {mode.count}").join(", "))
}

test "each top account has its name, and ties still go by the account" {
  expect listed(by_sales(sales()).top_values(3))
    == ["3 Bo 2, 7 Zed 2, 5 Di 1", "7 Zed 2, 3 Bo 1", "3 Bo 1, 5 Di 1, 9 Ann 1", "5 Di 1"]
}

test "two values may have the same label, and a label may be empty" {
  tree =
    tree_of([none], [(0, 1, "Smith", 1), (0, 2, "Smith", 1), (0, 2, "Smith", 1), (0, 4, "", 1)])
  expect by_sales(tree).top_values(5)[0].map(mode => (mode.value, mode.label.value, mode.count))
    == [(2, "Smith", 2), (1, "Smith", 1), (4, "", 1)]
}

test "a value gets its least label in the branch, and never one from outside" {
  tree = tree_of(
    [none, 0, 0, none],
    [(1, 7, "Zed", 1), (1, 7, "Z. Li", 1), (2, 7, "zed", 1), (0, 7, "ZED", 1), (3, 7, "", 1)],
  )

  expect listed(by_sales(tree).top_values(1)) == ["7 Z. Li 4", "7 Z. Li 2", "7 zed 1", "7  1"]
}

test "a k of 0 lists nothing, a negative k is refused, and no nodes give no lists" {
  expect by_sales(sales()).top_values(0) == [[], [], [], []]
  expect by_sales(sales()).top_values(-1) fails NegativeK { k: -1 }
  expect by_sales(tree_of([], [])).top_values(2) == []
  expect by_sales(tree_of([], [])).top_values(-1) fails NegativeK { k: -1 }
}

test "a NaN is refused as it is without labels, before any label is asked for" {
  tree = Tree.new([none, 0], [(0, 0.0 / 0.0), (1, 1.0)])
  expect tree.labelled_values_by(
    number => number,
    _ => panic("a label was asked for"),
  ) fails Unordered { item: 0 }
}

test "the other queries can be asked of labelled values" {
  expect by_sales(sales()).values.distinct_counts() == [4, 2, 3, 1]
}

// Gives the sample's items names that have nothing to do with their accounts.
fn named(sample: Sample, names: [Text], seed: u32) -> List<(Int, Sale)> {
  var rng = random.new(seed)
  sample.items.map(((node, account)) => {
    (node, Sale { account, name: names[rng.below(names.size)], amount: 1 })
  })
}

// The plain version, which uses none of the package's code.
fn fresh_top(sample: Sample, items: [(Int, Sale)], top: Int, k: Int) -> List<LabelledMode<Int>> {
  is_inside = List.filled_by(sample.parents.size, node => sample.is_under(node, top))
  var found = Map<Int, LabelledMode<Int>>()
  for (node, sale) in items {
    if not is_inside[node] { continue }
    label = Frozen.of(sale.name)
    edit mode =
      found.get_or_insert(sale.account, LabelledMode { value: sale.account, label, count: 0 })
    mode.count += sale.amount
    if sale.name < mode.label.value { mode.label = label }
  }

  copy found.values().sorted_by(mode => (-mode.count, mode.value)).first_items(min(k, found.size))
}

fn unlabelled(tops: [List<LabelledMode<Int>>]) -> List<List<Mode<Int>>> {
  tops.map(top => top.map(mode => Mode { value: mode.value, count: mode.count }))
}

// Texts that are easily mistaken for each other, or lost.
const odd_names: List<Text> = ["", " ", "Ann", "ann", "Ann ", "Ann\0", "é", "e\u{301}", "a\nb"]

test "labelled top values equal a fresh count, and the plain ones" (
  recipe: Recipe,
  names: List<Text>,
  seed: u32,
) {
  sample = recipe.sample()
  items = named(sample, odd_names + names, seed)
  tree = Tree.new(sample.parents, items)
  for k in [0, 1, 2, 7, Int.max_value()] {
    tops = by_sales(tree).top_values(k)
    expect tops == List.filled_by(recipe.nodes, node => fresh_top(sample, items, node, k))
    expect unlabelled(tops) == tree.values_by(sale => sale.account).top_values(k)
  }
}

test "the order in which nodes and items are listed changes no label" (recipe: Recipe, seed: u32) {
  sample = recipe.sample()
  items = named(sample, odd_names, seed)
  var rng = random.new(~seed), numbers = List.filled_by(recipe.nodes, node => Int(node))
  rng.shuffle(edit numbers)
  var parents = copy sample.parents, relisted = items.map(((node, sale)) => (numbers[node], sale))
  rng.shuffle(edit relisted)
  for node, link in sample.parents { parents[numbers[node]] = link.map(parent => numbers[parent]) }

  tops = by_sales(Tree.new(parents, relisted)).top_values(3)
  expect numbers.map(node => tops[node]) == by_sales(Tree.new(sample.parents, items)).top_values(3)
}

test "each label is asked for once, however many queries follow" (recipe: Recipe) {
  sample = recipe.sample()
  tree = Tree.new(sample.parents, List.filled_by(recipe.items, at => (sample.items[at].0, Int(at))))
  var asked = List<Int>()
  values = tree.labelled_values_by(
    item => item % 5,
    item => {
      asked.push(item)
      "{item}"
    },
  )

  _ = (values.top_values(2), values.top_values(9))
  expect asked.sorted() == List.filled_by(recipe.items, at => Int(at))
}
