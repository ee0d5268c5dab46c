// Runs every query on large trees of extreme shapes, prints how long each takes, and compares some
// branches with a fresh count. An argument sets the number of nodes, which each hold one item.
import random
import rollups { LabelledMode, Median, Mode, Tally, Tree }
import ./helpers/counts { occurrences }
import ./helpers/forms { Form, own_numbers }

data WrongAnswer { form: Form, query: Text, node: Int }

data Total { sum: Int = 0, adds: Int = 0 }

Total is Tally {
  fn add(edit self, item: Int) {
    @sum += item
    @adds += 1
  }

  fn remove(edit self, item: Int) { @sum -= item }
}

// Each parent has to come before its children.
fn sorted_values_under(top: Int, parents: [Int?], items: [(Int, Int)]) -> List<Int> {
  var is_inside = List<Bool>()
  for node, link in parents {
    is_inside.push(node == top or (link is some(parent) and is_inside[parent]))
  }

  items.filter(item => is_inside[item.0]).map(item => item.1).sorted()
}

fn rows(top: [LabelledMode<Int>]) -> List<(Int, Text, Int)> {
  top.map(mode => (mode.value, mode.label.value, mode.count))
}

fn timed<R: Owned, E>(label: Str, work: fn() -> R fails E) -> R fails E {
  start = Clock.monotonic()
  answer = work()
  Console.print("  {label}: {(Clock.monotonic() - start).ms()} ms")
  answer
}

fn try_form(form: Form, nodes: Int) {
  var rng = random.new(1)
  parents = form.parents(nodes)
  items = List.filled_by(nodes, node => (Int(node), Int(rng.below(nodes))))

  Console.print("{form.name} of {nodes.with_commas()} nodes")
  tree = timed("tree", () => Tree.new(parents, items))
  values = timed("values", () => tree.values_by(value => value))
  distinct = timed("distinct counts", () => values.distinct_counts())
  modes = timed("modes", () => values.modes())
  medians = timed("medians", () => values.medians())
  exclusives = timed("exclusives", () => values.exclusives())
  tops = timed("top 5", () => values.top_values(5))
  percentiles = timed("percentiles", () => values.percentiles(99, 100))
  named =
    timed("labelled values", () => tree.labelled_values_by(value => value, value => "c{value}"))
  named_tops = timed("labelled top 5", () => named.top_values(5))
  totals = timed("own tally", () => tree.roll_up(Total {}, (_, total) => total))

  everywhere = occurrences(items.map(item => item.1))
  for node in [0, min(2, nodes - 1), nodes / 1000, nodes - 1] {
    inside = sorted_values_under(node, parents, items)
    counts = occurrences(inside).entry_list()
    commonest = counts.min_by(entry => (-entry.value, entry.key)) else panic("a node has an item")
    median = Median { low: inside[(inside.size - 1) / 2], high: inside[inside.size / 2] }
    only_here = counts.filter(entry => everywhere[entry.key] == entry.value).map(entry => entry.key)
    top_five = counts
      .sorted_by(entry => (-entry.value, entry.key))
      .first_items(5)
      .map(entry => Mode { value: entry.key, count: entry.value })
    checks = [
      ("distinct counts", distinct[node] == counts.size),
      ("modes", modes[node] == Mode { value: commonest.key, count: commonest.value }),
      ("medians", medians[node] == median),
      ("exclusives", exclusives.in_branch(node) == only_here),
      ("top 5", tops[node] == top_five),
      (
        "labelled top 5",
        rows(named_tops[node]) == top_five.map(mode => (mode.value, "c{mode.value}", mode.count)),
      ),
      ("percentiles", percentiles[node] == inside[(99 * inside.size - 1) / 100]),
      ("own tally", totals[node].sum == inside.sum()),
    ]

    for (query, is_right) in checks {
      if not is_right { fail WrongAnswer { form, query, node } }
    }
  }

  most_adds = F64(nodes) * (F64(nodes).log2() + 1.0)
  if totals.find_where(total => F64(total.adds) > most_adds) is some(node) {
    fail WrongAnswer { form, query: "number of adds", node }
  }
}

// In a chain of a million nodes, node i holds the value i with the weight 1,000,000 - i.
fn try_weights() {
  nodes = 1_000_000
  tree = Tree.new(Form.chain.parents(nodes), own_numbers(nodes))

  Console.print("weighted chain of {nodes.with_commas()} nodes")
  values = timed("values", () => tree.weighted_values_by(item => item, item => nodes - item))
  tops = timed("top 3", () => values.top_values(3))
  percentiles = timed("percentiles", () => values.percentiles(9, 10))
  modes = timed("modes", () => values.modes())
  medians = timed("medians", () => values.medians())

  for (node, top, percentile, middle) in [
    (0, [(0, 1_000_000), (1, 999_999), (2, 999_998)].list(), 683_772, 292_893),
    (999_998, [(999_998, 2), (999_999, 1)].list(), 999_999, 999_998),
  ] {
    checks = [
      ("weighted top 3", tops[node].map(mode => (mode.value, mode.count)) == top),
      ("weighted percentiles", percentiles[node] == percentile),
      ("weighted modes", modes[node] == tops[node][0]),
      ("weighted medians", medians[node] == Median { low: middle, high: middle }),
    ]

    for (query, is_right) in checks {
      if not is_right { fail WrongAnswer { form: :chain, query, node } }
    }
  }
}

// In the same chain, each node has a value and a label of its own, and then all have the same.
fn try_labels() {
  nodes = 1_000_000
  tree = Tree.new(Form.chain.parents(nodes), own_numbers(nodes))

  Console.print("labelled chain of {nodes.with_commas()} nodes")
  different = timed("different values", () => {
    tree.labelled_weighted_values_by(item => item, item => nodes - item, item => "c{item}")
  })

  for node, top in timed("top 2", () => different.top_values(2)) {
    expected =
      List.filled_by(min(2, nodes - node), at => { (node + at, "c{node + at}", nodes - node - at) })

    if rows(top) != expected {
      fail WrongAnswer { form: :chain, query: "different labels", node }
    }
  }

  same = timed("one value", () => tree.labelled_values_by(_ => 7, _ => "Zed"))
  for node, top in timed("top 2", () => same.top_values(2)) {
    if rows(top) != [(7, "Zed", nodes - node)] {
      fail WrongAnswer { form: :chain, query: "one label", node }
    }
  }
}

fn main() -> u8 {
  nodes = match Env.args() {
    [] => 1_000_000
    [arg] if arg.to_int() is some(count) and count > 0 => count
    else => {
      Log.line("usage: large [NODES]")
      return 2
    }
  }

  for form in Form.all { try_form(form, nodes) }
  try_weights()
  try_labels()
  0
}
