# Notes

## Open questions
- **May an item have several values for one key,** such as two phone numbers that match crosswise? We say no: a key has one value or none.

## What must always hold
1. No pair appears twice, in either order.
2. No item is paired with itself.
3. Every pair that some rule produces is yielded, under the first such rule, and no other pair is.
4. The pieces together yield exactly the pairs of a single run, in any order of execution, and wherever they're stopped and resumed.
5. A group that's skipped for its size is always reported.
6. Memory grows with the items and the rules, and never with the pairs.
7. If a rule parts two items only because one of them lacks a further key, that one is reported as set apart.
8. A saved piece yields just the pairs that it was saved with, or is refused. Those are pairs of indexes, so noticing a change to the items that leaves them alone is the caller's job.

## Other rules
- Items that tie in a sort stay in the order of the list, so a window can part two items with the same sort key.
- An item with no sort key takes no room in a window.
- An item that subdividing leaves alone isn't reported, unless it's set apart for lack of the further key.
- A reported group lists its items in ascending order.
- A run goes rule by rule, and the same items and rules always give the same order.
- If there are more pieces than pairs, the last pieces are empty.
