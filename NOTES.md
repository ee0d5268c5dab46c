# Notes

## Open questions
None.

## Rules that must always hold
1. A branch's answer is what I'd get by counting that branch afresh: no item is missed, counted twice or taken from another branch. A built-in query counts each item as often as its weight, and my own tally sees each item once.
2. Ties are settled by the values' order, and never by the order in which I listed the nodes or the items.
3. However lopsided my tree is, and whatever its items weigh, a query adds none of its n items to a tally more than log2(n) + 1 times.
4. However deep my tree is, the stack doesn't overflow.
5. A value is called exclusive to a branch exactly when it occurs there and nowhere else. An item of weight 0 doesn't count as an occurrence.
6. My own tally is never asked to remove an item that it doesn't hold.
7. Input that isn't a tree is refused, and never answered wrongly or looped over forever.
8. A weight, a k or a fraction that makes no sense is refused by a failure that I can handle. Any other is answered exactly, however large it is.
9. Labels are only for show: none is refused, and they change neither a branch's top values, nor their counts, nor their order. A top value's label comes, exactly as I gave it, from the branch's items that have the value and weigh something. It's the least of their labels that isn't empty, and is empty only if they all are, whatever order I list the nodes and the items in.
10. Labels cost me no time and no memory if I give none. Beyond what short labels take and a fixed allowance, long ones need memory only in proportion to the total size of the different ones, with weights too and however their repeats are spread. The tree's own copy of the items isn't counted.

## Other rules
- A cycle is reported at a node that's on it. Other errors name a node or an item by its position in the caller's list. If several are at fault, which one is named isn't promised.
- If the function that reads a user's tally would fail at several nodes, which failure `roll_up` stops at and passes on isn't promised.
- Every weight is asked for and checked before any value is, and every value before any label. So bad weights are refused ahead of a NaN, and no label is asked for if a weight or a value is refused. A negative weight is named even if the total is too large as well.
- A fraction needn't be in its lowest terms.
- 0.0 and -0.0 are one value inside another value too, and the whole tree uses one spelling of it.
- A tree may have no nodes at all. A value that occurs under two roots is exclusive to no branch.
- The "largest child" is the one with the most items, whatever they weigh.
