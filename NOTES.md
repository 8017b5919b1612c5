# Notes

## Open questions
There are none.

## What must always hold
1. No pair appears twice, in either order, however many values, groups or windows its items share.
2. No item is paired with itself.
3. Every pair that has a new item and that some rule produces is yielded, under the first such rule, and no other pair is. A rule produces a pair if any of its windows, or any of its groups or parts that fit, holds both items. Every item is new, except for those at the start of the list that the caller says are old.
4. The pieces together yield exactly the pairs of a single run, in any order of execution, and wherever they're stopped and resumed. So cutting a plan never loses a pair, whatever number of pieces is asked for.
5. A group that's skipped for its size is always reported, even if other groups pair all its items.
6. Memory grows with the items, the rules and the places that items take in groups, parts and orders, and never with the pairs.
7. If a rule parts two items only because one of them lacks a further key, that one is reported as set apart, even if it's old. Two old items aren't a pair whatever their keys are, so they need no report.
8. A saved piece yields just the pairs that it was saved with, or is refused. Those are pairs of indexes, so noticing a change to the items that leaves them alone is the caller's job.
9. Reordering or repeating an item's values changes nothing: not the pairs, their order, the reports or the pieces.
10. Two items that share a key's value are paired, unless both are old, a further key parts them or a reported group holds both.
11. The rules see the whole list. Which items are old changes no group, part, window or oversized report, and no new item's place in the set-apart entries.
12. Every plan keeps its pairs, order, reports and pieces from one version to the next, and its saved pieces still run.

## Other rules
- An item with no sort key takes no room in a window.
- An item that subdividing leaves alone isn't reported, unless it's set apart for lack of the further key.
- A reported group lists its items in ascending order.
- A run goes rule by rule, and the same items and rules always give the same order.
- Two items that share several of a rule's groups or windows come at the first of them in the run.
- A list of one value gives the same plan as a key with that one value, so changing from one to the other keeps saved pieces.
- A batch's pairs come in the order that they have in the whole plan.
- A piece is refused by a plan with another number of old items, even if the two happen to have the same pairs.
- If there are more pieces than pairs, the last pieces are empty.
