# Notes

## Open questions
None.

## What must always hold
1. No pair appears twice, in either order, however many values, groups or windows its items share.
2. No item is paired with itself.
3. Every pair that some rule produces is yielded, under the first such rule, and no other pair is. A rule produces a pair if any of its windows, or any of its groups or parts that fit, holds both items.
4. The pieces together yield exactly the pairs of a single run, in any order of execution, and wherever they're stopped and resumed.
5. A group that's skipped for its size is always reported, even if other groups pair all its items.
6. Memory grows with the items, the rules and the places that items take in groups, parts and orders, and never with the pairs.
7. If a rule parts two items only because one of them lacks a further key, that one is reported as set apart.
8. A saved piece yields just the pairs that it was saved with, or is refused. Those are pairs of indexes, so noticing a change to the items that leaves them alone is the caller's job.
9. Reordering or repeating an item's values changes nothing: not the pairs, their order, the reports or the pieces.
10. Two items that share a key's value are paired, unless a further key parts them or a reported group holds both.

## Other rules
- Items that tie in a sort stay in the order of the list, so a window can part two items with the same sort key.
- An item with no sort key takes no room in a window.
- An item that subdividing leaves alone isn't reported, unless it's set apart for lack of the further key.
- A reported group lists its items in ascending order.
- A run goes rule by rule, and the same items and rules always give the same order.
- Two items that share several of a rule's groups or windows come at the first of them in the run.
- A list of one value gives the same plan as a key with that one value, so changing from one to the other keeps saved pieces.
- If there are more pieces than pairs, the last pieces are empty.
