# rollups

The number of different customers in a division can't be found by adding up its departments. Given a tree whose nodes hold items, this Stet package answers such questions for every branch at once. It keeps the tally of each node's largest child and pours the rest in, so none of the n items is added more than log2(n) + 1 times.

Add it to a program with `stet add DIR acme/rollups`, where DIR is this folder and `acme` is any scope that you like.

```stet
import acme/rollups { Tree }

fn main() {
  // Node 0 is a division, and 1 and 2 are its departments. Each pair is a node and an item.
  tree = Tree<Text>.new([none, 0, 0], [(1, "Ann"), (1, "Bo"), (2, "Bo"), (2, "Cy")])
  customers = tree.values_by(name => name)

  Console.print("{customers.distinct_counts()}")  // [3, 2, 2]
  Console.print("{customers.modes()[0]?.value else "nobody"}")  // Bo
  Console.print("{customers.exclusives().in_branch(2)}")  // ["Cy"]
}
```

A node is named by its position in the list of parents, and its *branch* is the node and all that's below it. A query answers for every node, in that order, so call it once and keep the result. [demo/main.stet](demo/main.stet) uses them all.

| Call | What it returns | Time |
|-|-|-|
| `Tree.new(parents, items)` | A tree, or several. It fails with a `TreeError` for a cycle or an unknown node. | nodes + n |
| `tree.values_by(item => value)` | The values to ask about, of any ordered type. It fails with `Unordered` for a NaN. | n log n |
| `tree.weighted_values_by(item => value, item => weight)` | The same, where an item counts as often as its weight. It also fails with a `WeightError` for a negative weight, or a total that's too large for an Int. | nodes + n log n |
| `tree.labelled_values_by(item => value, item => label)` | As `values_by`, with a text for each item, to show beside a top value. The other queries are asked of its `values`. | n log n |
| `tree.labelled_weighted_values_by(item => value, item => weight, item => label)` | The same, with weights as in `weighted_values_by`. | nodes + n log n |
| `values.distinct_counts()` | How many different values each branch has. | nodes + n log n |
| `values.modes()` | Each branch's most common `value` and its `count`, or none if it's empty. The least value wins a tie. | nodes + n log n |
| `values.top_values(k)` | Each branch's k most common values, each a `value` and its `count`, commonest first. The least value wins a tie, also at the cut. It fails with `NegativeK` if k is negative. | nodes + (listed + n log n) log k |
| `labelled.top_values(k)` | The same top values, each a `value`, a `label` and a `count`. | nodes + (listed + n log n) log k |
| `values.medians()` | Each branch's two middle values, `low` and `high`, or none if it's empty. They're equal if the count is odd. | nodes + n log² n |
| `values.percentiles(99, 100)` | The least of each branch's values that, with the smaller ones, makes up at least that fraction of it, or none if it's empty. It fails with `BadFraction` for a fraction below 0 or above 1, or a denominator below 1. | (nodes + n log n) log n |
| `values.exclusives()` | The values that occur only inside each branch. Read them with `in_branch(node)`, least first, or `counts()`. | nodes + n log n |
| `tree.roll_up(empty, (node, tally) => answer)` | Each branch's answer from a tally of your own. | nodes + n log n |

*Listed* is the number of values in all the lists that are returned, so a huge k costs only that. With weights, medians take as long as percentiles do.

Memory is linear, plus what's listed, and a tree keeps its own copy of the items. But each node's answer has its own copy of each value in it, so wrap a large one in `Frozen.of`, which shares it. With a million nodes and items, each call without labels takes about 0.01 to 0.3 s, as [test/large.stet](test/large.stet) prints. The report in [bench/sales_report.stet](bench/sales_report.stet), on 5 million sales and 100,000 nodes, takes 1 to 2 s on four cores.

Large trees are worked on with all cores, and the answers don't depend on how many there are. Your closures and your tally only run on the calling thread. Values are compared on any thread, so they can't be of a `shared` type.

## Weights

An item of weight w counts as w copies of itself in every built-in query, so a `count` is a total weight, and a median is the middle by weight. A weight is a whole number, zero or more, and large ones cost no more than small ones.

An item of weight 0 is left out, and its value is never asked for. So one tree can report on any month, or any other part of its items.

```stet
import acme/rollups { Tree }

data Sale { customer: Text, month: Int, dollars: Int }

fn main() {
  tree = Tree.new([none, 0, 0], [
    (1, Sale { customer: "Ann", month: 1, dollars: 20 }),
    (1, Sale { customer: "Bo", month: 1, dollars: 50 }),
    (2, Sale { customer: "Ann", month: 1, dollars: 40 }),
    (2, Sale { customer: "Cy", month: 2, dollars: 900 }),
  ])

  january = tree.weighted_values_by(
    sale => sale.customer,
    sale => if sale.month == 1 { sale.dollars } else { 0 },
  )

  biggest = january.top_values(5)
  Console.print("{biggest[0].map(top => (top.value, top.count))}")  // [("Ann", 60), ("Bo", 50)]

  // Each row is a latency, and how many times it was seen.
  rows = Tree.new([none], [(0, (10, 50)), (0, (20, 40)), (0, (30, 9)), (0, (40, 1))])
  latencies = rows.weighted_values_by(row => row.0, row => row.1)
  Console.print("{latencies.percentiles(99, 100)}")  // [some(30)]
}
```

## Labels

A value that tells customers apart, such as an account number, is seldom what a report should show. Give each item a label too, and each top value comes with one.

```stet
import acme/rollups { Tree }

data Sale { account: Int, name: Text, dollars: Int }

fn main() {
  tree = Tree.new([none, 0, 0], [
    (1, Sale { account: 4711, name: "Ann Lee", dollars: 20 }),
    (1, Sale { account: 90210, name: "Bo", dollars: 50 }),
    (2, Sale { account: 4711, name: "A. Lee", dollars: 40 }),
  ])

  accounts = tree.labelled_weighted_values_by(
    sale => sale.account,
    sale => sale.dollars,
    sale => sale.name,
  )

  for top in accounts.top_values(5) {
    Console.print(top.map(mode => "{mode.label} ${mode.count}").join(", "))
  }
  // A. Lee $60, Bo $50
  // Bo $50, Ann Lee $20
  // A. Lee $40

  Console.print("{accounts.values.distinct_counts()}")  // [2, 2, 1]
}
```

Labels are only for show, so they don't change which values are listed, their counts or their order. Any text will do. Each item's label is asked for once, and never if the item weighs 0.

A label always comes from an item in that branch. If a value's items there have different labels, it gets the least, compared byte by byte, so the order of your items doesn't matter. An empty label is the least of all.

A `label` is a `Frozen<Text>`, so a long one isn't copied for each node that lists it. Print it or pass it as you would a text, and write `label.value` to compare it. With a million nodes and items, labels add about 0.2 s to choosing the values, and the top five take 0.3 to 0.7 s, which is about twice as long as without them.

## A tally of your own

Say how to add and remove one item. Weights don't apply here, so each item counts once. One tally serves every branch, so `remove` has to undo `add` exactly. Items are removed newest first, so a tally that can't do that by subtracting, such as a maximum or a sum of floats, can pop a stack. They're added in no particular order.

```stet
import acme/rollups { Tally, Tree }

type Highest { peaks: List<Int> = [] }

Highest is Tally {
  fn add(edit self, bid: Int) { @peaks.push(max(bid, @peaks.last() else bid)) }
  fn remove(edit self, _bid: Int) { _ = @peaks.pop() }
}

fn main() {
  tree = Tree.new([none, 0, 0], [(1, 40), (2, 75), (2, 60)])
  highest = tree.roll_up(Highest {}, (_, tally) => tally.peaks.last())
  Console.print("{highest}")  // [some(75), some(40), some(75)]
}
```

## What's proved

- **What's refused.** `Tree.new` fails exactly when the parents have a cycle, or a parent or an item names a node that doesn't exist. `values_by` fails exactly when a value is or contains a NaN. `weighted_values_by` fails with a `WeightError` exactly when a weight is negative or their total passes the largest Int, and otherwise only for a NaN that weighs something, which it always refuses. `top_values` and `percentiles` fail for just the arguments that the table says.
- **Branches.** A branch has each item that's held at or below its node, once, and no others.
- **Answers.** Each branch's distinct count, mode, top values, median and percentile equal a fresh count of its values, each repeated as often as its item weighs. A tie for the mode or among the top values goes to the least value. A value is listed as exclusive to a branch exactly when it occurs there and nowhere else, once and in order, and `counts()` says how many are. For Ints, a claim follows your own two lists through all six queries, and another does so with weights, so the order in which you list the items can't change an answer. For Ints it's also proved that the first top value is the mode, and that the percentiles 0/1, 1/2 and 1/1 are the least value, the median's low one and the greatest.
- **Labels.** The two labelled calls refuse just what the plain ones do, and choose the same values. Labelled `top_values` fails just for a negative k, and its values, counts and order equal the same fresh count. Each label is that of an item in the branch that has the value and weighs something, and no such item has a lesser one. For Ints, one claim follows your own two lists to the labels, so the order of the items can't change them, and another compares the top values with labels and without.
- **Your own tally.** When `roll_up` asks for a node's answer, the items that it has added and not removed are just that branch's. It returns that answer at the node's position, and only ever removes the newest item that's held.
- **The bound.** By the time that `roll_up` returns or fails, it has added none of the n items more than log2(n) + 1 times. Nor have `distinct_counts`, `modes`, `top_values` with labels or without, `medians` and `percentiles`, over all their cores and whatever the items weigh. These claims count the calls that the code makes, and not those that it plans.
- **Ending.** `Tree.new`, the six built-in queries, labelled `top_values`, `counts`, and `in_branch` of a node that exists always end, and never panic or overflow the stack, however deep or large the tree. That's also proved of `values_by` when the items are the values, of `weighted_values_by` when they're pairs of a value and a weight, of the two labelled calls when the items hold their values, weights and labels, and of `roll_up` with a tally that keeps a stack of Ints.

### Where the proofs stop

- Generic code is proved for the types that this project gives it. For values, those are Int, Text, F64, a pair of a Text and an Int, a record of an Int and an F64, and one of an F64 and a list of Texts ([proved.stet](proved.stet)). Your program doesn't have to prove anything to use other types.
- If a claim of yours relies on these, your release proves them again for your types, which takes several minutes the first time. That works for Int, Text, F64 and the record with a list ([slow/claiming_caller.sh](slow/claiming_caller.sh)). For values that are Frozen or hold a list of floats, the prover doesn't find the proof.
- Code under `must not panic` or `must terminate` can't call this package, since those lines don't go by its claims about ending. Write `claim never panics` and `claim terminates` on your own function.
- What `values_by`, `weighted_values_by` and their labelled forms refuse, and that they keep each item's value, weight and label, is proved for closures that have no effects.
- Your tally and your closures are yours. Nothing checks that `remove` undoes `add`, or that they end.
- Each of the five queries that have a tally, and labelled `top_values`, is proved to call `summarize` in [values/summary.stet](values/summary.stet) just once, and the bound is proved of the adds that it records. That it records every add is only tested. `exclusives` has no tally, and no limit on its work is proved.
- The proofs take Stet's own sorts and parallel loops to do what they say, and memory not to run out.

## What's only tested

- Other types of values and items, and closures that have effects. The answers are compared with a fresh count, on generated trees of up to 5,000 nodes or 40,000 items, and on a million sales on real threads. Weights too large to repeat are compared with exact totals.
- Which node or item an error names, and what its message says.
- That your closures are asked for each item's weight, value and label once, and never for the value or the label of an item that weighs 0.
- That `roll_up` passes on a failure.
- That work and memory grow little faster than the tree, for seven shapes of tree, also with labels, of which one is very long, and don't grow with the weights ([test/growth.sh](test/growth.sh)).
- That a program can be released without proving this package again ([test/caller.sh](test/caller.sh)).

The times in the table aren't proved. `in_branch` checks at run time that its node exists, and panics if it doesn't.
