# rollups

The number of different customers in a division can't be found by adding up its departments. Given a tree whose nodes hold items, this Stet package answers such questions for every branch at once. It keeps the tally of each node's largest child and pours the rest in, so none of the n items is added more than log2(n) + 1 times.

Add it to a program with `stet add DIR acme/rollups`, where DIR is this folder and `acme` is any scope that you like.

```stet
import acme/rollups { Tree }

fn main() {
  // Node 0 is a division, and 1 and 2 are its departments. Each pair is a node and an item.
  tree = Tree<Text>.new([none, 0, 0], [(1, "Ann"), (1, "Bo"), (2, "Bo"), (2, "Cy")])
  customers = tree.values_by(name => name)

  Console.print("{customers.distinct_counts()}")  // [3, 2, 2]
  Console.print("{customers.modes()[0]?.value else "nobody"}")  // Bo
  Console.print("{customers.exclusives().in_branch(2)}")  // ["Cy"]
}
```

A node is named by its position in the list of parents, and its *branch* is the node and all that's below it. A query answers for every node, in that order, so call it once and keep the result. [demo/main.stet](demo/main.stet) uses them all.

| Call | What it returns | Time |
|-|-|-|
| `Tree.new(parents, items)` | A tree, or several. It fails with a `TreeError` for a cycle or an unknown node. | nodes + n |
| `tree.values_by(item => value)` | The values to ask about, of any ordered type. It fails with `Unordered` for a NaN. | n log n |
| `values.distinct_counts()` | How many different values each branch has. | nodes + n log n |
| `values.modes()` | Each branch's most common `value` and its `count`, or none if it's empty. The least value wins a tie. | nodes + n log n |
| `values.medians()` | Each branch's two middle values, `low` and `high`, or none if it's empty. They're equal if the count is odd. | nodes + n log² n |
| `values.exclusives()` | The values that occur only inside each branch. Read them with `in_branch(node)`, least first, or `counts()`. | nodes + n log n |
| `tree.roll_up(empty, (node, tally) => answer)` | Each branch's answer from a tally of your own. | nodes + n log n |

Memory is linear, and a tree keeps its own copy of the items. With a million nodes and items, each call takes about 0.01 to 0.3 s, as [test/large.stet](test/large.stet) prints. The report in [bench/sales_report.stet](bench/sales_report.stet), on 5 million sales and 100,000 nodes, takes 1 to 2 s on four cores.

Large trees are worked on with all cores, and the answers don't depend on how many there are. Your closures and your tally only run on the calling thread. Values are compared on any thread, so they can't be of a `shared` type.

## A tally of your own

Say how to add and remove one item. One tally serves every branch, so `remove` has to undo `add` exactly. Items are removed newest first, so a tally that can't do that by subtracting, such as a maximum or a sum of floats, can pop a stack. They're added in no particular order.

```stet
import acme/rollups { Tally, Tree }

type Highest { peaks: List<Int> = [] }

Highest is Tally {
  fn add(edit self, bid: Int) { @peaks.push(max(bid, @peaks.last() else bid)) }
  fn remove(edit self, _bid: Int) { _ = @peaks.pop() }
}

fn main() {
  tree = Tree.new([none, 0, 0], [(1, 40), (2, 75), (2, 60)])
  highest = tree.roll_up(Highest {}, (_, tally) => tally.peaks.last())
  Console.print("{highest}")  // [some(75), some(40), some(75)]
}
```

## What's proved

- The check of the parents refuses them exactly when they have a cycle or name a node that doesn't exist. The check of the items refuses them exactly when one names such a node.
- Given how many items each node holds, the layout gives each branch the places for the items at or below its node, and no others. Any child but the largest has at most half of its parent's places, which is why an item is added so few times.
- If a built-in query returns, it has one answer for each node.

Generic code is proved for the types that this project gives it.

## What's only tested

The package was tuned for speed, and these haven't been proved of the new code. Most are stated as `tested claim`s, and the answers are compared with a fresh count, on generated trees and on a million sales.

- That `Tree.new` refuses just what those two checks do, and that a branch has each item that's held at or below its node, once, and no others.
- That distinct counts, modes, medians and exclusive values equal a fresh count of the branch, and a tie for the mode goes to the least value.
- That each answer of your own is read from a tally that has just that branch's items, and is returned at its node's position, and that a tally is only asked to remove the newest item that it holds.
- That no item is added more than log2(n) + 1 times.
- That every call ends, and doesn't panic or overflow the stack, even on a tree that's a million deep.
- Floats as values, and the refusal of a NaN.
- The 64-bit code for trees of over four billion items, which is tested on small ones.

The times in the table aren't proved. `in_branch` checks at run time that its node exists, and panics if it doesn't.
