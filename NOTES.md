# Notes

## Open questions
None.

## Rules that must always hold
1. A branch's answer is what I'd get by counting that branch afresh: no item is missed, counted twice or taken from another branch. A built-in query counts each item as often as its weight, and my own tally sees each item once. A top value's label is that of an item in the branch that has the value and weighs something, exactly as I gave it.
2. Ties are settled by the values' order, and the choice among a value's labels by the labels' order, and never by the order in which I listed the nodes or the items.
3. However lopsided my tree is, and whatever its items weigh, a query adds none of its n items to a tally more than log2(n) + 1 times.
4. However deep my tree is, the stack doesn't overflow.
5. A value is called exclusive to a branch exactly when it occurs there and nowhere else. An item of weight 0 doesn't count as an occurrence.
6. My own tally is never asked to remove an item that it doesn't hold.
7. Input that isn't a tree is refused, and never answered wrongly or looped over forever.
8. A weight, a k or a fraction that makes no sense is refused by a failure that I can handle. Any other is answered exactly, however large it is.
9. With labels or without, a branch has the same top values, with the same counts, in the same order. No label is refused.
10. If I give no labels, they cost me no time and no memory.
11. A top value's label is blank only if no item in that branch that has the value and weighs something has any other label, whatever order I list the items in.
12. Repeating a long label on more items costs no more memory than repeating a short one, beyond a fixed allowance. Beyond what short labels take, labels need memory only in proportion to the total size of the different ones, plus that allowance, with weights too and however the repeats are spread. The tree's own copy of the items isn't counted.

## Other rules
- A cycle is reported at a node that's on it. Other errors name a node or an item by its position in the caller's list. If several are at fault, which one is named isn't promised.
- If the function that reads a user's tally fails, `roll_up` stops and passes that failure on. If it would fail at several nodes, which comes first isn't promised.
- Every weight is asked for and checked before any value is. So bad weights are refused ahead of a NaN, and a negative weight is named even if the total is too large as well.
- Labels are asked for last, so none is asked for if a weight or a value is refused.
- A fraction needn't be in its lowest terms.
- 0.0 and -0.0 are one value, also inside another value. The whole tree uses one spelling of it, so a branch that holds only 0.0 may answer -0.0.
- There may be several roots, or no nodes at all. A value that occurs under two roots is exclusive to no branch.
- The "largest child" is the one with the most items, whatever they weigh.
