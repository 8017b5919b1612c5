# Notes

## What must always hold
1. No item is paired with itself, and no pair appears twice, in either order, however many values, groups or windows its items share.
2. A pair is yielded just when it has a new item and some rule produces it, and it comes under the first such rule. A rule produces a pair if any of its windows, or any of its groups or parts that fit, holds both items. Those are made from the whole list, whichever items are old. So two items that share a key's value are paired, unless both are old, a further key parts them or a reported group holds both.
3. A group that's skipped for its size is always reported, even if its items are all old, or other groups pair them all.
4. If a rule parts two items only because one of them lacks a further key, that one is reported as set apart, unless both are old. So a batch lists its new items just as the whole plan does.
5. The pieces together yield exactly the pairs of a single run, however many are asked for, in any order of execution, and wherever they're stopped and resumed.
6. A saved piece yields just the pairs that it was saved with, or is refused. Those are pairs of indexes, so noticing a change to the items that leaves them alone is the caller's job.
7. A saved piece runs in later versions of the package. So the same items and rules always give the same pairs, in the same order, and the same pieces.
8. Reordering or repeating an item's values changes nothing: not the pairs, their order, the reports or the pieces.
9. Memory grows with the items, the rules and the places that items take in groups, parts and orders, and never with the pairs.

## Other rules
- An item that subdividing leaves alone isn't reported, unless it's set apart for lack of the further key.
- A run goes rule by rule. Two items that share several of a rule's groups or windows come at the first of them.
- A list of one value gives the same plan as a key with that one value, so changing from one to the other keeps saved pieces.
- If there are more pieces than pairs, the last pieces are empty.
