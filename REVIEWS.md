# Reviews

## 2027-01-08, at 8d0399e: no bug found

### What I tried
All of it was done from a program that imports the package, built with `stet build` and run on four cores.

- **Answers.** I compared every built-in query and the labels with a fresh count of my own, at four branches each of about 24,000 random trees. They were chains, stars, combs, binary and bushy trees and forests, with shuffled node numbers and up to 1.1 million items, also at and just past the sizes where ranking splits its work. There were 16 types of value, among them F32, u64, i128, lists, Frozen values and tuples that hold both zeros. Weights included 0 and huge ones, k ran from 0 to the largest Int, and labels included empty ones, NULs and emoji. Nothing differed. Labels were asked for once for each item that weighs something, and `roll_up` only removed the newest item.
- **Refusals.** A NaN in a Frozen, a list or an F32, a negative weight, a total of one more than the largest Int, a negative k with no nodes, a cycle and an unknown parent were each refused, naming the right item or node if any. A total of just the largest Int was answered exactly.
- **Time.** On eight shapes of a million nodes, with four patterns of values, no call took over 0.3 s. A labelled chain grew about linearly to 8 million nodes. Labels that are prefixes of each other, or share a 1 MB prefix, and one 10 MB label listed at a million nodes, took 2 s at most. Labelled top five took up to 7 times as long as plain ones on a chain of scattered labels, where README.md says about twice, but stayed within its 0.7 s.
- README.md's four examples print what they say.

### For the owner to decide
None of these breaks the spec or the ticket, but each could hurt a user.

1. **One blank or odd label hides a customer's name.** This is the open question in NOTES.md. With the parents `[none, 0, 0]`, give account 7 two sales labelled "Ann" at node 1, and one "Ann" and one "" at node 2. The top value's labels are "", "Ann" and "", so one sale with no name blanks the customer in every branch above it. Weight doesn't help: "(test) do not use" with the weight 1 is shown over "Ann Lee" with 1,000. Should an empty label lose to a name, or the heaviest label win?
2. **A long label that many items share takes a lot of memory while the values are chosen.** On a chain of 300,000 nodes with one Int each, `labelled_values_by(_ => 1, _ => text)` peaks at 2.7 GB for one text of 10 KB. With a hundred 1 KB labels on a million items it's 325 MB, so ordinary names are fine. README.md says that a long label isn't copied for each node, which is true, but doesn't mention this.
3. **The sign of a zero depends on the order of the items, and can come from another branch.** With the same parents and the items `[(1, -0.0), (1, 0.0), (2, 0.0)]`, node 2's mode is -0.0, though it holds only 0.0. Swap the first two items and it's 0.0. NOTES.md allows this, and the weights ticket settled that the two are one value, but a caller who divides by the answer gets either infinity.

## 2027-01-08, second review, at 83dbac3: no bug found

### What I tried
I looked where the first review didn't, again from a program that imports the package.

- **Other types.** I compared every built-in query and the labels with my own fresh count, for 24 types of value, on 312 trees each of up to 600,000 items. Among them were Decimals, dates, times, distinct and refined types, arrays, Boxes, lists of signed bytes, and empty and recursive records. Arrays of 4 KB and 32 KB had one large tree each. Nothing differed.
- **Other targets.** Built for JavaScript and for WebAssembly, the same comparison passed for Ints, Texts and floats, also on a chain of a million nodes with a k of at most 3. Weights of 2^53 and 2^62 were exact. Both ran out of memory when I kept that chain's plain and labelled top values at once with a k of up to 39, which can list tens of millions of values.
- **Several callers, and stopped ones.** Tasks and threads that shared one tree, or one set of values, all got the same answers. So did one, two and three cores, and a call past its deadline. After 56 queries were stopped by limits on CPU time or memory, the values still answered as before.
- **`roll_up`.** On ten shapes of 2^20 - 1 nodes and items, every branch's sum was right, and no item was added more than 20 times. A failure partway was passed on and left the tree usable. A `roll_up` inside another's answer worked.
- **A late NaN.** At the edges of ranking's chunks and batches, among 600,000 items, the right item was named, also when some weighed 0.
- **Time.** On six shapes of a million nodes, each of these took under 0.1 s: medians with weights that swing from end to end, the largest k with three values, a k of 1,000 where nearly all weigh 0, and `in_branch` at every node with two values. A k of 10,000 on a chain of 2,000 nodes took 0.5 s. Choosing 16 million Ints took 0.3 s at most, even in an order made to mislead ranking's sample. Choosing a million Frozen texts of 100 KB took 2.8 s.

### For the owner to decide
The three above still stand. README.md warns of both of these, so neither is a bug, but they could hurt a user who misses that.

1. **A tally that sums floats by adding and subtracting leaks between branches, with no error.** With the parents `[none, 0, 0]` and the items `[(1, 1.0), (1, 2.0), (2, infinity)]`, the sums are NaN, NaN and infinity, where a fresh count gives infinity, 3 and infinity. With `[none, none]` and `[(1, 0.1), (1, 0.2)]`, the empty node 0 gets 2.8e-17. README.md says to pop a stack. Is that warning enough, for a tally that many will write first?
2. **One large value is copied for every node above it.** A chain of 300,000 nodes whose only item is a 10 KB text at the bottom peaks at 3.3 GB in `modes()`. With `Frozen.of`, as README.md advises, it's 27 MB. Labels are shared without being asked. Should values be?
