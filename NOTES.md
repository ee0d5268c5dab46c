# Notes

## Open questions
- **May a value be of a `shared` type?** Not since the tuning, which compares values on several threads. A caller whose *values* are a `shared type` that says `is Ordered` no longer compiles. Such a type provides a port, so I took it that nobody ranks one. Allowing it would mean ranking on one core, which about doubles the time of a large report. Items may still be of any type.
- **Must a program that says `must not panic` or `must terminate` be able to call the package?** It can't be released today. Those lines don't go by the package's claims that it ends and never panics, and they leave about 90 guards and 3 loops. Such a program can claim the same of its own functions instead. Meeting the lines would mean stating most of the index proofs again as contracts.
- **May a branch's answer be -0.0 when it holds only 0.0?** It may today, if -0.0 occurs elsewhere in the tree. The two are equal, so they're one value, and the whole tree uses one spelling of it. The same goes for a zero inside a value. Spelling it as the branch does would mean keeping an item's position in each tally.
- **What is the median of an even number of values?** Values needn't be numbers, so they can't be averaged. Both middle values are returned, as `low` and `high`.
- **Which way are ties settled?** The spec says "by the values' order". The least of the most common values wins.
- **Is "largest child" by nodes or by items?** By items, since those are what gets poured. So the logarithm is of the number of items.
- **May there be several roots?** Yes, and no nodes at all. A value that occurs under two roots is exclusive to no branch.

## Rules that must always hold
1. A branch's answer is what I'd get by counting that branch afresh: no item is missed, counted twice or taken from another branch.
2. Ties are settled by the values' order, and never by the order in which I listed the nodes or the items.
3. However lopsided my tree is, a query adds none of its n items to a tally more than log2(n) + 1 times.
4. However deep my tree is, the stack doesn't overflow.
5. A value is called exclusive to a branch exactly when it occurs there and nowhere else.
6. My own tally is never asked to remove an item that it doesn't hold.
7. Input that isn't a tree is refused, and never answered wrongly or looped over forever.

## Other rules
- A cycle is reported at a node that's on it. Other errors name a node or an item by its position in the caller's list. If several are at fault, which one is named isn't promised.
- If the function that reads a user's tally fails, `roll_up` stops and passes that failure on. If it would fail at several nodes, which comes first isn't promised.
