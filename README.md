# rollups

The number of different customers in a division can't be found by adding up its departments. Given a tree whose nodes hold items, this Stet package answers such questions for every branch at once. It keeps the tally of each node's largest child and pours the rest in, so none of the n items is added more than log2(n) + 1 times.

Add it to a program with `stet add DIR acme/rollups`, where DIR is this folder and `acme` is any scope that you like.

```stet
import acme/rollups { Tree }

fn main() {
  // Node 0 is a division, and 1 and 2 are its departments. Each pair is a node and an item.
  tree = Tree<Text>.new([none, 0, 0], [(1, "Ann"), (1, "Bo"), (2, "Bo"), (2, "Cy")])
  customers = tree.values_by(name => name)

  Console.print("{customers.distinct_counts()}")  // [3, 2, 2]
  Console.print("{customers.modes()[0]?.value else "nobody"}")  // Bo
  Console.print("{customers.exclusives().in_branch(2)}")  // ["Cy"]
}
```

A node is named by its position in the list of parents, and its *branch* is the node and all that's below it. A query answers for every node, in that order, so call it once and keep the result. [demo/main.stet](demo/main.stet) uses them all.

| Call | What it returns | Time |
|-|-|-|
| `Tree.new(parents, items)` | A tree, or several. It fails with a `TreeError` for a cycle or an unknown node. | nodes + n |
| `tree.values_by(item => value)` | The values to ask about, of any ordered type. It fails with `Unordered` for a NaN. | n log n |
| `tree.weighted_values_by(item => value, item => weight)` | The same, where an item counts as often as its weight. It also fails with a `WeightError` for a negative weight, or a total that's too large for an Int. | nodes + n log n |
| `tree.labelled_values_by(item => value, item => label)` | As `values_by`, with a text for each item, to show beside a top value. The other queries are asked of its `values`. | n log n |
| `tree.labelled_weighted_values_by(item => value, item => weight, item => label)` | The same, with weights as in `weighted_values_by`. | nodes + n log n |
| `values.distinct_counts()` | How many different values each branch has. | nodes + n log n |
| `values.modes()` | Each branch's most common `value` and its `count`, or none if it's empty. The least value wins a tie. | nodes + n log n |
| `values.top_values(k)` | Each branch's k most common values, each a `value` and its `count`, commonest first. The least value wins a tie, also at the cut. It fails with `NegativeK` if k is negative. | nodes + (listed + n log n) log k |
| `labelled.top_values(k)` | The same top values, each a `value`, a `label` and a `count`. | nodes + (listed + n log n) log k |
| `values.medians()` | Each branch's two middle values, `low` and `high`, or none if it's empty. They're equal if the count is odd. | nodes + n log² n |
| `values.percentiles(99, 100)` | The least of each branch's values that, with the smaller ones, makes up at least that fraction of it, or none if it's empty. It fails with `BadFraction` for a fraction below 0 or above 1, or a denominator below 1. | (nodes + n log n) log n |
| `values.exclusives()` | The values that occur only inside each branch. Read them with `in_branch(node)`, least first, or `counts()`. | nodes + n log n |
| `tree.roll_up(empty, (node, tally) => answer)` | Each branch's answer from a tally of your own. | nodes + n log n |

*Listed* is the number of values in all the lists that are returned, so a huge k costs only that. With weights, medians take as long as percentiles do.

Memory is linear, plus what's listed, and a tree keeps its own copy of the items. But each node's answer has its own copy of each value in it, so wrap a large one in `Frozen.of`, which shares it. With a million nodes and items, each call without labels takes about 0.01 to 0.3 s, as [test/large.stet](test/large.stet) prints. The report in [bench/sales_report.stet](bench/sales_report.stet), on 5 million sales and 100,000 nodes, takes 1 to 2 s on four cores.

Large trees are worked on with all cores, and the answers don't depend on how many there are. Your closures and your tally only run on the calling thread. Values are compared on any thread, so they can't be of a `shared` type.

## Weights

An item of weight w counts as w copies of itself in every built-in query, so a `count` is a total weight, and a median is the middle by weight. A weight is a whole number, zero or more, and large ones cost no more than small ones.

An item of weight 0 is left out, and its value is never asked for. So one tree can report on any month, or any other part of its items.

```stet
import acme/rollups { Tree }

data Sale { customer: Text, month: Int, dollars: Int }

fn main() {
  tree = Tree.new([none, 0, 0], [
    (1, Sale { customer: "Ann", month: 1, dollars: 20 }),
    (1, Sale { customer: "Bo", month: 1, dollars: 50 }),
    (2, Sale { customer: "Ann", month: 1, dollars: 40 }),
    (2, Sale { customer: "Cy", month: 2, dollars: 900 }),
  ])

  january = tree.weighted_values_by(
    sale => sale.customer,
    sale => if sale.month == 1 { sale.dollars } else { 0 },
  )

  biggest = january.top_values(5)
  Console.print("{biggest[0].map(top => (top.value, top.count))}")  // [("Ann", 60), ("Bo", 50)]

  // Each row is a latency, and how many times it was seen.
  rows = Tree.new([none], [(0, (10, 50)), (0, (20, 40)), (0, (30, 9)), (0, (40, 1))])
  latencies = rows.weighted_values_by(row => row.0, row => row.1)
  Console.print("{latencies.percentiles(99, 100)}")  // [some(30)]
}
```

## Labels

A value that tells customers apart, such as an account number, is seldom what a report should show. Give each item a label too, and each top value comes with one.

```stet
import acme/rollups { Tree }

data Sale { account: Int, name: Text, dollars: Int }

fn main() {
  tree = Tree.new([none, 0, 0], [
    (1, Sale { account: 4711, name: "Ann Lee", dollars: 20 }),
    (1, Sale { account: 90210, name: "Bo", dollars: 50 }),
    (2, Sale { account: 4711, name: "A. Lee", dollars: 40 }),
  ])

  accounts = tree.labelled_weighted_values_by(
    sale => sale.account,
    sale => sale.dollars,
    sale => sale.name,
  )

  for top in accounts.top_values(5) {
    Console.print(top.map(mode => "{mode.label} ${mode.count}").join(", "))
  }
  // A. Lee $60, Bo $50
  // Bo $50, Ann Lee $20
  // A. Lee $40

  Console.print("{accounts.values.distinct_counts()}")  // [2, 2, 1]
}
```

Labels are only for show, so they don't change which values are listed, their counts or their order. Any text will do. Each item's label is asked for once, and never if the item weighs 0.

A label always comes from an item in that branch. If a value's items there have different labels, it gets the least that isn't empty, so the order of your items doesn't matter. It gets the empty label only if all of them have it. Items that weigh 0 are left out. That rule has limits:

- Labels are compared byte by byte, so "Zed" comes before "ann".
- Empty means no bytes at all. A space or "(test)" is a label like any other, and both come before "Ann". So pass a placeholder as an empty label, as in `sale => if sale.name == "(test)" { "" } else { sale.name }`.
- A heavier item's label has no advantage.
- Two branches may show one value under different labels, as 4711 is above.

A label of more than 128 bytes takes no more memory for being on many items. Beyond what short labels take, such labels need about four times the total size of the different ones while they're sorted. Repeats of a shorter label aren't looked for, since that's slower, so a few hundred thousand copies may be held at once, plus three for each different label. The tree's own copy of the items is extra, so keep a shared description out of the item, and have your closure look it up.

A `label` is a `Frozen<Text>`, so a long one isn't copied for each node that lists it. Print it or pass it as you would a text, and write `label.value` to compare it. With a million nodes and items, labels add about 0.2 s to choosing the values, and the top five take 0.3 to 0.7 s, which is about twice as long as without them.

## A tally of your own

Say how to add and remove one item. Weights don't apply here, so each item counts once. One tally serves every branch, so `remove` has to undo `add` exactly. Items are removed newest first, so a tally that can't do that by subtracting, such as a maximum, can pop a stack. They're added in no particular order.

```stet
import acme/rollups { Tally, Tree }

type Highest { peaks: List<Int> = [] }

Highest is Tally {
  fn add(edit self, bid: Int) { @peaks.push(max(bid, @peaks.last() else bid)) }
  fn remove(edit self, _bid: Int) { _ = @peaks.pop() }
}

fn main() {
  tree = Tree.new([none, 0, 0], [(1, 40), (2, 75), (2, 60)])
  highest = tree.roll_up(Highest {}, (_, tally) => tally.peaks.last())
  Console.print("{highest}")  // [some(75), some(40), some(75)]
}
```

### A sum of floats

**Don't sum floats with `@sum += x` in `add` and `@sum -= x` in `remove`.** Subtracting a float doesn't undo adding it, and what's left over stays in the tally for the next branch. So one branch gets another's numbers, and nothing reports an error:

- After 0.1 and 0.2 are added and removed, a branch with no items gets 2.8e-17. Large numbers leave large errors.
- Infinity minus infinity is NaN. So after one infinity or NaN is removed, every later answer is NaN, even for a branch that holds only 1 and 2.

Use this instead. Each branch gets the exact sum of its own numbers, rounded once, whatever order they're added in.

```stet
import acme/rollups { Tally, Tree }
import math

// An ExactSum never rounds, so subtracting does undo adding. That isn't so for an infinity or a
// NaN, so their running sums go on a stack.
type Sum { finite: math.ExactSum = math.ExactSum.new(), others: List<F64> = [] }

fn Sum.value(self) -> F64 { @others.last() else @finite.value() }

Sum is Tally {
  fn add(edit self, x: F64) {
    if x.is_finite() { @finite.add(x) } else { @others.push(x + (@others.last() else 0.0)) }
  }

  fn remove(edit self, x: F64) {
    if x.is_finite() { @finite.add(-x) } else { _ = @others.pop() }
  }
}

fn main() {
  tree = Tree.new([none, 0, 0], [(1, 1.0), (1, 2.0), (2, F64.infinity())])
  Console.print("{tree.roll_up(Sum {}, (_, sum) => sum.value())}")  // [Infinity, 3, Infinity]

  two_roots = Tree.new([none, none], [(1, 0.1), (1, 0.2)])
  Console.print("{two_roots.roll_up(Sum {}, (_, sum) => sum.value())}")  // [0, 0.30000000000000004]
}
```

## What's proved

These are proved for the types and closures that this project tries, and not for every one that you could pass. [Where the proofs stop](#where-the-proofs-stop) lists them.

- **What's refused.** `Tree.new` fails exactly when the parents have a cycle, or a parent or an item names a node that doesn't exist. `values_by` fails exactly when a value is or contains a NaN. `weighted_values_by` fails with a `WeightError` exactly when a weight is negative or their total passes the largest Int. Otherwise it fails exactly when an item that weighs something has a NaN. `top_values` and `percentiles` fail for just the arguments that the table says.
- **Branches.** A branch has each item that's held at or below its node, once, and no others.
- **Answers.** Each branch's distinct count, mode, top values, median and percentile equal a fresh count of its values, each repeated as often as its item weighs. A tie for the mode or among the top values goes to the least value.
- **Exclusive values.** A value is listed for a branch exactly when it occurs there and nowhere else. Each is listed once, least first, and `counts()` says how many there are.
- **Labels.** Labels change neither what's refused, nor the top values, their counts or their order. Each label is that of an item in the branch that has the value and weighs something. It's empty only if all such items' labels are, and otherwise it's the least of theirs that isn't empty.
- **For Int values,** it's also proved that the order in which you list the items can't change a built-in answer or a label, with weights or without. The first top value is the mode, and the percentiles 0/1, 1/2 and 1/1 are the least value, the median's low one and the greatest.
- **Your own tally.** When `roll_up` asks for a node's answer, the items that it has added and not removed are just that branch's. It returns that answer at the node's position, and only ever removes the newest item that's held.
- **The bound.** `roll_up` adds none of the n items more than log2(n) + 1 times, even if it fails. The built-in queries keep a record of their adds, and the same bound is proved of that record, over all cores and whatever the items weigh. That it has every add is only tested. `exclusives` uses no tally, and no limit on its work is proved.
- **Ending.** Building a tree, choosing its values, weights and labels, and every query always end, and never panic or overflow the stack, however deep or large the tree. The exception is `in_branch` of a node that doesn't exist, which panics. For `roll_up`, this is proved with just one tally, a stack of Ints.

### Where the proofs stop

- **Types.** The values are Int, Text, F64, a pair of a Text and an Int, a record of an Int and an F64, and one of an F64 and a list of Texts ([proved.stet](proved.stet)).
- **Closures and tallies.** The closures that choose a value, a weight or a label return the item or one of its fields. The tallies are stacks of Ints and of Texts. Your own types, closures and tallies run through the same code, and you don't have to prove anything to use them. But nothing checks that they end or never panic, or that your `remove` undoes `add`.
- **Zero.** The proofs count 0.0 and -0.0 as one value. Which of them you get can depend on the order of the items, and a branch that holds only 0.0 may answer -0.0. If you care about the sign, add 0.0 to each value, as in `tree.values_by(x => x + 0.0)`, and you'll always get 0.0.
- **Stet itself.** The proofs take its sorts, maps and parallel loops to do what they say, and memory not to run out.

### Relying on them in your own claims

- If a claim of yours relies on these, your release proves them again for your types and closures. That works for Int, Text, F64 and the record with a list, which together take about a quarter of an hour the first time ([slow/claiming_caller.sh](slow/claiming_caller.sh)). For values that are Frozen or hold a list of floats, the prover doesn't find the proof.
- The claims about what your closures return, and so about what's refused, only apply to closures that have no effects.
- Code under `must not panic` or `must terminate` can't call this package, since those lines don't go by its claims about ending. Write `claim never panics` and `claim terminates` on your own function.

## What's only tested

- Other types of values and items, and other closures and tallies. The answers are compared with a fresh count, on generated trees of up to 5,000 nodes or 40,000 items, and on a million sales on real threads. Weights too large to repeat are compared with exact totals.
- Which node or item an error names, and what its message says.
- That your closures are asked for each item's weight, value and label once, and never for the value or the label of an item that weighs 0.
- That `roll_up` passes on a failure.
- That work and memory grow little faster than the tree, for seven shapes of tree, also with labels, of which one is very long, and don't grow with the weights ([test/growth.sh](test/growth.sh)).
- That a long label takes no more memory for being on many items, in seven spreads of the repeats, with weights and without ([test/label_memory.sh](test/label_memory.sh)).
- That the examples above print what they say, and that their sum of floats is each branch's exact one ([test/readme.sh](test/readme.sh)).
- That a program can be released without proving this package again ([test/caller.sh](test/caller.sh)).

The times in the table aren't proved.
