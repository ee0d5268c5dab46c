# rollups

The number of different customers in a division can't be found by adding up its departments, since one customer may buy from several. Nor can its most common product or its median sale. Given a tree whose nodes hold items, this Stet package answers such questions for every branch at once. A *branch* is a node and all that's below it.

It stays fast on large, deep and lopsided trees, because it keeps the tally of each node's largest child and adds the rest to that, instead of counting each branch from the start.

## Getting started

Add the package to your program with `stet add DIR acme/rollups`, where DIR is this folder and `acme` is any scope that you like. Then put this in src/main.stet, and run it with `stet run src/main.stet`.

```stet
import acme/rollups { Tree }

fn main() {
  // Node 0 is a division, and 1 and 2 are its departments. Each pair is a node and an item.
  tree = Tree<Text>.new([none, 0, 0], [(1, "Ann"), (1, "Bo"), (2, "Bo"), (2, "Cy")])
  customers = tree.values_by(name => name)

  Console.print("{customers.distinct_counts()}")  // [3, 2, 2]
  Console.print("{customers.modes()[0]?.value else "nobody"}")  // Bo
  Console.print("{customers.exclusives().in_branch(2)}")  // ["Cy"]
}
```

Most jobs take those three steps.

1. **Build the tree** with `Tree.new`. A node is named by its position in the first list, which gives each node's parent, or `none` for a root. There may be several roots. The second list says which node holds each item.
2. **Choose a value** for each item with `values_by`, such as a sale's customer or its amount. It can be of any type that has an order.
3. **Ask a query.** It answers for every node, in the order of the nodes, so call it once and keep the result.

These are the queries.

- `distinct_counts()` says how many different values each branch has.
- `modes()` gives each branch's most common `value` and its `count`. The least value wins a tie.
- `top_values(k)` lists each branch's k most common values, commonest first, each as a `value` and its `count`. The least value wins a tie, also for the last place in the list.
- `medians()` gives each branch's two middle values, `low` and `high`. They're equal if the branch has an odd number of items.
- `percentiles(99, 100)` gives the least of each branch's values that, with the smaller ones, makes up at least that fraction of the branch.
- `exclusives()` finds the values that occur inside a branch and nowhere else. Its `in_branch(node)` lists them, least first, and its `counts()` says how many each branch has.

A branch with no items has `none` for its mode, its median and its percentile.

For a longer example, run `stet run demo/main.stet` in this folder, which prints a small company's sales report. The next sections add [weights](#weights), [labels](#labels) and [a tally of your own](#a-tally-of-your-own). After them come [what's proved](#whats-proved), [what's only tested](#whats-only-tested) and [the fine print](#the-fine-print).

## Weights

To count a sale by its dollars, choose the values with `weighted_values_by`, which also asks for each item's weight. An item of weight w counts as w copies of itself in every built-in query, so a `count` is a total weight, and a median is the middle by weight. A weight is a whole number, zero or more, and large ones cost no more than small ones.

An item of weight 0 is left out, and its value is never asked for. So one tree can report on any month, or any other part of its items.

```stet
import acme/rollups { Tree }

data Sale { customer: Text, month: Int, dollars: Int }

fn main() {
  tree = Tree.new([none, 0, 0], [
    (1, Sale { customer: "Ann", month: 1, dollars: 20 }),
    (1, Sale { customer: "Bo", month: 1, dollars: 50 }),
    (2, Sale { customer: "Ann", month: 1, dollars: 40 }),
    (2, Sale { customer: "Cy", month: 2, dollars: 900 }),
  ])

  january = tree.weighted_values_by(
    sale => sale.customer,
    sale => if sale.month == 1 { sale.dollars } else { 0 },
  )

  biggest = january.top_values(5)
  Console.print("{biggest[0].map(top => (top.value, top.count))}")  // [("Ann", 60), ("Bo", 50)]

  // Each row is a latency, and how many times it was seen.
  rows = Tree.new([none], [(0, (10, 50)), (0, (20, 40)), (0, (30, 9)), (0, (40, 1))])
  latencies = rows.weighted_values_by(row => row.0, row => row.1)
  Console.print("{latencies.percentiles(99, 100)}")  // [some(30)]
}
```

## Labels

A value that tells customers apart, such as an account number, is seldom what a report should show. Give each item a label too, and each top value comes with one.

```stet
import acme/rollups { Tree }

data Sale { account: Int, name: Text, dollars: Int }

fn main() {
  tree = Tree.new([none, 0, 0], [
    (1, Sale { account: 4711, name: "Ann Lee", dollars: 20 }),
    (1, Sale { account: 90210, name: "Bo", dollars: 50 }),
    (2, Sale { account: 4711, name: "A. Lee", dollars: 40 }),
  ])

  accounts = tree.labelled_weighted_values_by(
    sale => sale.account,
    sale => sale.dollars,
    sale => sale.name,
  )

  for top in accounts.top_values(5) {
    Console.print(top.map(mode => "{mode.label} ${mode.count}").join(", "))
  }
  // A. Lee $60, Bo $50
  // Bo $50, Ann Lee $20
  // A. Lee $40

  Console.print("{accounts.values.distinct_counts()}")  // [2, 2, 1]
}
```

Labels are only for show, so they don't change which values are listed, their counts or their order. Any text will do. Each item's label is asked for once, and never if the item weighs 0.

A label always comes from an item in that branch that has the value and weighs something. If those items have different labels, the value gets the least that isn't empty, so the order of your items doesn't matter. It gets the empty label only if all of them have it. [The fine print](#which-label-is-shown) has that rule's limits.

Without weights, call `labelled_values_by(item => value, item => label)`. Either way, the other queries are asked of the result's `values`. A `label` is a `Frozen<Text>`, so a long one isn't copied for each node that lists it. Print it or pass it as you would a text, and write `label.value` to compare it.

## A tally of your own

Say how to add and remove one item. Weights don't apply here, so each item counts once. One tally serves every branch, so `remove` has to undo `add` exactly. Items are removed newest first, so a tally that can't do that by subtracting, such as a maximum, can pop a stack. They're added in no particular order.

`roll_up` takes an empty tally, and a function that reads a node's answer from it. If that function fails, `roll_up` stops and passes the failure on.

```stet
import acme/rollups { Tally, Tree }

type Highest { peaks: List<Int> = [] }

Highest is Tally {
  fn add(edit self, bid: Int) { @peaks.push(max(bid, @peaks.last() else bid)) }
  fn remove(edit self, _bid: Int) { _ = @peaks.pop() }
}

fn main() {
  tree = Tree.new([none, 0, 0], [(1, 40), (2, 75), (2, 60)])
  highest = tree.roll_up(Highest {}, (_, tally) => tally.peaks.last())
  Console.print("{highest}")  // [some(75), some(40), some(75)]
}
```

### A sum of floats

**Don't sum floats with `@sum += x` in `add` and `@sum -= x` in `remove`.** Subtracting a float doesn't undo adding it, and what's left over stays in the tally for the next branch. So one branch gets another's numbers, and nothing reports an error:

- After 0.1 and 0.2 are added and removed, a branch with no items gets 2.8e-17. Large numbers leave large errors.
- Infinity minus infinity is NaN. So after one infinity or NaN is removed, every later answer is NaN, even for a branch that holds only 1 and 2.

Use this instead. Each branch gets the exact sum of its own numbers, rounded once, whatever order they're added in.

```stet
import acme/rollups { Tally, Tree }
import math

// An ExactSum never rounds, so subtracting does undo adding. That isn't so for an infinity or a
// NaN, so their running sums go on a stack.
type Sum { finite: math.ExactSum = math.ExactSum.new(), others: List<F64> = [] }

fn Sum.value(self) -> F64 { @others.last() else @finite.value() }

Sum is Tally {
  fn add(edit self, x: F64) {
    if x.is_finite() { @finite.add(x) } else { @others.push(x + (@others.last() else 0.0)) }
  }

  fn remove(edit self, x: F64) {
    if x.is_finite() { @finite.add(-x) } else { _ = @others.pop() }
  }
}

fn main() {
  tree = Tree.new([none, 0, 0], [(1, 1.0), (1, 2.0), (2, F64.infinity())])
  Console.print("{tree.roll_up(Sum {}, (_, sum) => sum.value())}")  // [Infinity, 3, Infinity]

  two_roots = Tree.new([none, none], [(1, 0.1), (1, 0.2)])
  Console.print("{two_roots.roll_up(Sum {}, (_, sum) => sum.value())}")  // [0, 0.30000000000000004]
}
```

## What's proved

Stet's prover has checked each of these statements for every tree and every list of items. It has done so for six types of value and for simple closures, and not for every type or closure that you could pass. [Where the proofs stop](#where-the-proofs-stop) lists them.

- **Bad input is refused, and nothing else is.** Building a tree, choosing its values and asking a query fail in just the cases that are listed under [What's refused](#whats-refused).
- **A branch has the right items.** It has each item that's held at or below its node, once, and no others.
- **The answers are right.** Each branch's distinct count, mode, top values, median and percentile are what you'd get by counting that branch from the start, with each value repeated as often as its item weighs. A tie for the mode or among the top values goes to the least value.
- **The exclusive values are right.** A value is listed for a branch exactly when it occurs there and nowhere else. Each is listed once, least first, and `counts()` says how many there are.
- **The labels are right.** They change neither what's refused, nor the top values, their counts or their order. Each label is that of an item in the branch that has the value and weighs something. It's empty only if all such items' labels are, and otherwise it's the least of theirs that isn't empty.
- **The order of your items doesn't matter.** Listing them in another order can't change a query's answer or a label, with weights or without. This is proved for Int values only.
- **The queries agree with each other.** The first top value is the mode, and the percentiles 0/1, 1/2 and 1/1 are the least value, the median's low one and the greatest. This too is proved for Int values only.
- **Your own tally holds the right items.** When `roll_up` asks for a node's answer, the items that it has added and not removed are just that branch's. It returns that answer at the node's position, and only ever removes the newest item that the tally holds.
- **No item is added too often.** `roll_up` adds none of the n items to your tally more than log2(n) + 1 times, even if it fails. The queries keep to the same limit for their own tallies, over all cores and whatever the items weigh. For them, the proof counts at the one place in the code that adds items, and it's only tested that no other place does. `exclusives` uses no tally, and no limit on its work is proved.
- **Every call ends, and doesn't crash.** Building a tree, choosing its values, weights and labels, and every query always end, and never panic or overflow the stack, however deep or large the tree is. The exception is `in_branch` of a node that doesn't exist, which panics. For `roll_up`, this is proved with just one tally, a stack of Ints.

## What's only tested

- Other types of values and items, and other closures and tallies, give the right answers. The tests compare them with a plain count of each branch, on generated trees of up to 5,000 nodes or 40,000 items, and on a million sales on real threads. Weights that are too large to repeat are compared with exact totals.
- An error names a node or an item that's at fault, and has the right message.
- Your closures are asked for each item's weight, value and label once, and never for the value or the label of an item that weighs 0.
- `roll_up` stops at a failure and passes it on.
- Work and memory grow little faster than the tree, and don't grow with the weights. That's tried on seven shapes of tree, also with labels, of which one is very long ([test/growth.sh](test/growth.sh)).
- A long label takes no more memory for being on many items. That's tried with the repeats spread in seven ways, with weights and without ([test/label_memory.sh](test/label_memory.sh)).
- The examples above print what they say, and their sum of floats is each branch's exact one ([test/readme.sh](test/readme.sh)).
- A program that uses this package can be released without proving the package again ([test/caller.sh](test/caller.sh)).

The times below aren't proved.

## The fine print

### What's refused

- `Tree.new` fails with a `TreeError` if the parents have a cycle, or if a parent or an item names a node that doesn't exist.
- `values_by` fails with `Unordered` if a value is or contains a NaN.
- `weighted_values_by` fails with a `WeightError` if a weight is negative, or if their total passes the largest Int. Otherwise it fails with `Unordered` if an item that weighs something has a NaN in its value.
- The calls with labels refuse just what those without labels do.
- `top_values` fails with `NegativeK` if k is negative.
- `percentiles` fails with `BadFraction` for a fraction below 0 or above 1, or a denominator below 1.

### Time

Here n is the number of items. *Listed* is the number of values in all the lists that are returned, so a huge k costs only that.

| Call | Its time grows as |
|-|-|
| `Tree.new` | nodes + n |
| `values_by`, `labelled_values_by` | n log n |
| `weighted_values_by`, `labelled_weighted_values_by` | nodes + n log n |
| `distinct_counts`, `modes`, `exclusives`, `roll_up` | nodes + n log n |
| `top_values`, with labels or without | nodes + (listed + n log n) log k |
| `medians` without weights | nodes + n log² n |
| `percentiles`, and `medians` with weights | (nodes + n log n) log n |

With a million nodes and items, each call without labels takes about 0.01 to 0.3 s, as [test/large.stet](test/large.stet) prints. Labels add about 0.2 s to choosing the values, and the labelled top five take 0.3 to 0.7 s. On a chain of a million scattered labels, that's about four to six times as long as the plain top five. The report in [bench/sales_report.stet](bench/sales_report.stet), on 5 million sales and 100,000 nodes, takes 1 to 2 s on four cores.

Large trees are worked on with all cores, and the answers don't depend on how many there are. Your closures and your tally only run on the calling thread. Values are compared on any thread, so they can't be of a `shared` type.

### Memory

Memory grows in proportion to the nodes and the items, plus what's listed, and a tree keeps its own copy of the items. But each node's answer has its own copy of each value in it, so wrap a large value in `Frozen.of`, which shares it.

A label of more than 128 bytes takes no more memory for being on many items. Beyond what short labels take, such labels need about four times the total size of the different ones while they're sorted. Repeats of a shorter label aren't looked for, since that's slower, so a few hundred thousand copies may be held at once, plus three for each different label. The tree's own copy of the items is extra, so keep a shared description out of the item, and have your closure look it up.

### Which label is shown

A value gets the least of its labels that isn't empty, and that may not be the one that you'd choose.

- Labels are compared byte by byte, so "Zed" comes before "ann".
- Empty means no bytes at all. A space or "(test)" is a label like any other, and both come before "Ann". So pass a placeholder as an empty label, as in `sale => if sale.name == "(test)" { "" } else { sale.name }`.
- A heavier item's label has no advantage.
- Two branches may show one value under different labels, as account 4711 is in the example.

### The sign of a zero

0.0 and -0.0 count as one value, in the proofs too. Which of them you get can depend on the order of the items, and a branch that holds only 0.0 may answer -0.0. If you care about the sign, add 0.0 to each value, as in `tree.values_by(x => x + 0.0)`, and you'll always get 0.0.

### Where the proofs stop

- The six types of value are Int, Text, F64, a pair of a Text and an Int, a record of an Int and an F64, and a record of an F64 and a list of Texts ([proofs/types.stet](proofs/types.stet)).
- The closures that choose a value, a weight or a label return the item or one of its fields. The tallies are stacks of Ints and of Texts. Your own types, closures and tallies run through the same code, and you don't have to prove anything to use them. But nothing checks that they end or never panic, or that your `remove` undoes `add`.
- The proofs assume that Stet's own sorts, maps and parallel loops do what they say, and that memory doesn't run out.

### Relying on the proofs in your own claims

- If a claim of yours relies on this package's, your release proves them again for your types and closures. That works for Int, Text, F64 and the record with a list, which together take about a quarter of an hour the first time ([slow/claiming_caller.sh](slow/claiming_caller.sh)). For values that are Frozen or hold a list of floats, the prover doesn't find the proof.
- The claims about what your closures return, and so about what's refused, only apply to closures that have no effects.
- Code under `must not panic` or `must terminate` can't call this package, since those lines take no account of its claims that it ends and never panics. Write `claim never panics` and `claim terminates` on your own function.
