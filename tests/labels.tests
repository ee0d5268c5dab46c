// Checks which label each top value gets, and that labels change nothing else.
import random
import rollups { LabelledMode, LabelledValues, Mode, NegativeK, Tree, Unordered }
import ../test/helpers/forms { Form }
import ../tree/samples { Recipe, Renumbering, Sample }

data Sale { account: Int, name: Text, amount: Int }

// Each row is a node, an account, a name and an amount.
fn tree_of(parents: [Int?], rows: [(Int, Int, Str, Int)]) -> Tree<Sale> {
  Tree.new(
    parents,
    rows.map(((node, account, name, amount)) => (node, Sale { account, name, amount })),
  )
}

// Node 0 is the root, 1 and 2 are its children, and 3 is a child of 2.
fn sales(third_amount: Int = 50) -> Tree<Sale> {
  tree_of(
    [none, 0, 0, 2],
    [
      (1, 7, "Zed", 10),
      (1, 7, "Zed", 10),
      (1, 3, "Bo", third_amount),
      (2, 9, "Ann", 70),
      (2, 3, "Bo", 20),
      (3, 5, "Di", 0),
    ],
  )
}

fn by_sales(tree: Tree<Sale>) -> LabelledValues<Int> {
  tree.labelled_values_by(sale => sale.account, sale => sale.name)
}

fn by_amount(tree: Tree<Sale>) -> LabelledValues<Int> {
  tree.labelled_weighted_values_by(sale => sale.account, sale => sale.amount, sale => sale.name)
}

fn listed(tops: [List<LabelledMode<Int>>]) -> List<Text> {
  tops.map(top => top.map(mode => "{mode.value} {mode.label} {mode.count}").join(", "))
}

test "each top account has its name, and ties still go by the account" {
  expect listed(by_sales(sales()).top_values(3))
    == ["3 Bo 2, 7 Zed 2, 5 Di 1", "7 Zed 2, 3 Bo 1", "3 Bo 1, 5 Di 1, 9 Ann 1", "5 Di 1"]
}

test "top accounts by amount have their names, and a sale of 0 isn't asked for one" {
  accounts = sales().labelled_weighted_values_by(
    sale => sale.account,
    sale => sale.amount,
    sale => if sale.amount == 0 { panic("its label was asked for") } else { sale.name },
  )

  expect listed(accounts.top_values(2))
    == ["3 Bo 70, 9 Ann 70", "3 Bo 50, 7 Zed 20", "9 Ann 70, 3 Bo 20", ""]
  expect listed(accounts.top_values(1))[0] == "3 Bo 70"
}

test "an item that weighs 0 gives no label, and a light one's counts as a heavy one's does" {
  tree = tree_of([none], [(0, 7, "Al", 0), (0, 7, "Bo", 1), (0, 7, "Cy", Int.max_value() - 1)])
  expect listed(by_amount(tree).top_values(1)) == ["7 Bo {Int.max_value()}"]
}

test "two values may have the same label, and a label may be empty" {
  tree =
    tree_of([none], [(0, 1, "Smith", 1), (0, 2, "Smith", 1), (0, 2, "Smith", 1), (0, 4, "", 1)])
  expect by_sales(tree).top_values(5)[0].map(mode => (mode.value, mode.label.value, mode.count))
    == [(2, "Smith", 2), (1, "Smith", 1), (4, "", 1)]
}

test "a value gets its least label in the branch, and never one from outside" {
  tree = tree_of(
    [none, 0, 0, none],
    [(1, 7, "Zed", 1), (1, 7, "Z. Li", 1), (2, 7, "zed", 1), (0, 7, "ZED", 1), (3, 7, "", 1)],
  )

  expect listed(by_sales(tree).top_values(1)) == ["7 Z. Li 4", "7 Z. Li 2", "7 zed 1", "7  1"]
}

test "one sale with no name doesn't hide its customer's name" {
  tree =
    tree_of([none, 0, 0], [(1, 7, "Ann", 1), (1, 7, "Ann", 1), (2, 7, "Ann", 1), (2, 7, "", 1)])
  accounts = each(by_sales(tree), by_amount(tree))
  expect listed(accounts.top_values(5)) == ["7 Ann 4", "7 Ann 2", "7 Ann 2"]
}

test "a label is empty only if all that count in the branch are, in either order of the items" {
  var rows: List<(Int, Int, Str, Int)> = [
    (1, 7, "Zed", 10),
    (2, 7, "", 500),
    (2, 7, "Abe", 0),
    (3, 7, "", 5),
    (0, 7, "", 1),
    (3, 3, "Bo", 20),
    (3, 3, "", 20),
    (1, 3, "Al", 1),
  ]

  if each(false, true) { rows.reverse() }
  tree = tree_of([none, 0, 0, 2], rows)
  expect listed(by_amount(tree).top_values(5))
    == ["7 Zed 516, 3 Al 41", "7 Zed 10, 3 Al 1", "7  505, 3 Bo 40", "3 Bo 40, 7  5"]
  expect listed(by_sales(tree).top_values(5))
    == ["7 Abe 5, 3 Al 3", "3 Al 1, 7 Zed 1", "7 Abe 3, 3 Bo 2", "3 Bo 2, 7  1"]
}

test "a space is a label like any other, and a capital comes before a small letter" {
  rows = [(1, ""), (1, "ann"), (1, "Ann"), (2, ""), (2, " "), (2, "Bo"), (3, "")]
  tree = tree_of([none], rows.map(((account, name)) => (0, account, name, 1)))
  expect by_sales(tree).top_values(5)[0].map(mode => (mode.value, mode.label.value, mode.count))
    == [(1, "Ann", 3), (2, " ", 3), (3, "", 1)]
}

test "a placeholder beats a long label, unless it's passed as an empty one" {
  long = "A".repeat(200)
  tree =
    tree_of([none, 0, 0], [(0, 7, "Bo", 1), (1, 7, "(test)", 1), (2, 7, long, 1), (2, 7, long, 1)])
  expect listed(by_sales(tree).top_values(1)) == ["7 (test) 4", "7 (test) 1", "7 {long} 2"]

  blanked = tree.labelled_values_by(
    sale => sale.account,
    sale => if sale.name == "(test)" { "" } else { sale.name },
  )

  expect listed(blanked.top_values(1)) == ["7 {long} 4", "7  1", "7 {long} 2"]
}

test "a k of 0 lists nothing, a negative k is refused, and no nodes give no lists" {
  accounts = each(by_sales(sales()), by_amount(sales()))
  expect accounts.top_values(0) == [[], [], [], []]
  expect accounts.top_values(-1) fails NegativeK { k: -1 }

  nothing = each(by_sales(tree_of([], [])), by_amount(tree_of([], [])))
  expect nothing.top_values(2) == []
  expect nothing.top_values(-1) fails NegativeK { k: -1 }
}

test "bad weights are refused as they are without labels" {
  expect by_amount(sales(third_amount: -50)) fails :negative(2, -50)
  expect by_amount(sales(third_amount: Int.max_value())) fails :too_heavy
}

test "a NaN is refused as it is without labels, before any label is asked for" {
  tree = Tree.new([none, 0], [(0, 0.0 / 0.0), (1, 1.0)])
  expect tree.labelled_values_by(
    number => number,
    _ => panic("a label was asked for"),
  ) fails Unordered { item: 0 }
  expect tree.labelled_weighted_values_by(
    number => number,
    _ => 1,
    _ => panic("it was asked for"),
  ) fails Unordered { item: 0 }
}

// The second item is a NaN. Returns why they're refused, and notes what was asked for.
fn refusal(third_weight: Int, edit values_asked: Int, edit labels_asked: Int) -> Text? {
  tree = Tree.new([none], [(0, (1.5, 1)), (0, (0.0 / 0.0, 1)), (0, (2.5, third_weight))])
  _ = tree.labelled_weighted_values_by(
    item => {
      values_asked += 1
      item.0
    },
    item => item.1,
    _ => {
      labels_asked += 1
      "Ann"
    },
  ) catch e {
    return "{e}"
  }

  none
}

test "a bad weight is refused ahead of a NaN, before any value or label is asked for" {
  var values_asked = 0, labels_asked = 0
  expect refusal(-4, edit values_asked, edit labels_asked)
    == "item 2 has the weight -4, which is negative"
  expect values_asked == 0 and labels_asked == 0
}

test "with good weights the NaN is refused, before any label is asked for" {
  var values_asked = 0, labels_asked = 0
  expect refusal(4, edit values_asked, edit labels_asked)
    == "the value of item 1 can't be put in order"
  expect labels_asked == 0
}

test "the other queries can be asked of labelled values" {
  expect by_sales(sales()).values.distinct_counts() == [4, 2, 3, 1]
  expect by_amount(sales()).values.distinct_counts() == [3, 2, 2, 0]
}

// Gives the sample's items names that have nothing to do with their accounts, and amounts from 0
// up.
fn named(sample: Sample, names: [Text], seed: u32) -> List<(Int, Sale)> {
  var rng = random.new(seed)
  sample.items.map(((node, account)) => {
    (node, Sale { account, name: names[rng.below(names.size)], amount: rng.below(4) })
  })
}

// The plain version, which uses none of the package's code.
fn fresh_top(
  sample: Sample,
  items: [(Int, Sale)],
  top: Int,
  k: Int,
  weight_of: fn(Sale) -> Int,
) -> List<LabelledMode<Int>> {
  is_inside = List.filled_by(sample.parents.size, node => sample.is_under(node, top))
  var found = Map<Int, LabelledMode<Int>>()
  for (node, sale) in items {
    if not is_inside[node] or weight_of(sale) == 0 { continue }
    label = Frozen.of(sale.name)
    edit mode =
      found.get_or_insert(sale.account, LabelledMode { value: sale.account, label, count: 0 })
    mode.count += weight_of(sale)
    if sale.name != "" and (mode.label.value == "" or sale.name < mode.label.value) {
      mode.label = label
    }
  }

  copy found.values().sorted_by(mode => (-mode.count, mode.value)).first_items(min(k, found.size))
}

fn unlabelled(tops: [List<LabelledMode<Int>>]) -> List<List<Mode<Int>>> {
  tops.map(top => top.map(mode => Mode { value: mode.value, count: mode.count }))
}

// Texts that are easily mistaken for each other, or lost.
const odd_names: List<Text> =
  ["", " ", "Ann", "ann", "Ann ", "Ann\0", "é", "e\u{301}", "a\nb"] + long_names

// These are on both sides of the size where repeats are looked for, and start with each other.
const long_names: List<Text> = List.filled_by(4, extra => "A".repeat(127 + extra))

test "labelled top values equal a fresh count, and the plain ones" (
  recipe: Recipe,
  names: List<Text>,
  seed: u32,
) {
  sample = recipe.sample()
  items = named(sample, odd_names + names, seed)
  tree = Tree.new(sample.parents, items)
  for k in [0, 1, 2, 7, Int.max_value()] {
    tops = by_sales(tree).top_values(k)
    expect tops == List.filled_by(recipe.nodes, node => fresh_top(sample, items, node, k, _ => 1))
    expect unlabelled(tops) == tree.values_by(sale => sale.account).top_values(k)

    weighted = by_amount(tree).top_values(k)
    expect weighted == List.filled_by(
      recipe.nodes,
      node => fresh_top(sample, items, node, k, sale => sale.amount),
    )
    expect unlabelled(weighted)
      == tree.weighted_values_by(sale => sale.account, sale => sale.amount).top_values(k)
  }
}

// These have enough labels to be sorted in chunks, and enough work to be divided into jobs.
test "large trees give a fresh count's labels" (form: Form, seed: u32) {
  set_time_limit(120s)
  var rng = random.new(~seed)
  (nodes, variety) = [(40, 3), (5_000, 100), (300, 5_000)][rng.below(3)]
  sample = Sample {
    parents: form.parents(nodes, seed),
    items: List.filled_by(40_000, _ => (Int(rng.below(nodes)), Int(rng.below(variety)))),
  }

  names = List.filled_by(20_000, number => "customer {number}") + List<Text>.filled(200, "")
  items = named(sample, names, seed)
  tops = by_amount(Tree.new(sample.parents, items)).top_values(5)
  for node in [0, 2, rng.below(nodes)] {
    expect tops[node] == fresh_top(sample, items, node, 5, sale => sale.amount)
  }
}

test "the order in which nodes and items are listed changes no label" (recipe: Recipe, seed: u32) {
  sample = recipe.sample()
  items = named(sample, odd_names, seed)
  var rng = random.new(~seed)
  renumbering = Renumbering.new(recipe.nodes, edit rng)
  tree = Tree.new(sample.parents, items)
  other = Tree.new(renumbering.parents(sample.parents), renumbering.items(items, edit rng))
  expect renumbering.undo(by_sales(other).top_values(3)) == by_sales(tree).top_values(3)
  expect renumbering.undo(by_amount(other).top_values(3)) == by_amount(tree).top_values(3)
}

test "each label is asked for once, however many queries follow" (recipe: Recipe) {
  sample = recipe.sample()
  tree = Tree.new(sample.parents, sample.positions())
  var asked = List<Int>()
  values = tree.labelled_values_by(
    item => item % 5,
    item => {
      asked.push(item)
      "{item}"
    },
  )

  _ = (values.top_values(2), values.top_values(9))
  expect asked.sorted() == List.filled_by(recipe.items, at => Int(at))
}

test "with weights, an item's value and label are asked for once unless it weighs 0" (
  recipe: Recipe,
) {
  sample = recipe.sample()
  tree = Tree.new(sample.parents, sample.positions())
  var valued = List<Int>(), weighed = List<Int>(), labelled = List<Int>()
  values = tree.labelled_weighted_values_by(
    item => {
      valued.push(item)
      item % 5
    },
    item => {
      weighed.push(item)
      item % 3
    },
    item => {
      labelled.push(item)
      "{item}"
    },
  )

  _ = (values.top_values(2), values.top_values(9))
  all = List.filled_by(recipe.items, at => Int(at))
  expect weighed.sorted() == all and valued.sorted() == all.filter(item => item % 3 != 0)
  expect labelled.sorted() == valued.sorted()
}
