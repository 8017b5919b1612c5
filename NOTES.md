# Notes

## Open questions
- **What are pieces even in?** The spec says "even pieces of work". We take the work to be the caller's comparisons, so pieces yield the same number of pairs, give or take one. That costs a counting pass when they're cut. It doesn't count the pairs that a piece passes over because an earlier rule has them. Where a second rule nearly repeated the first, the last of 16 pieces took ten times as long to list as the others. Counting those too would even out the listing, but not the comparisons.
- **Should a piece be refused if the items have changed, but the pairs of indexes haven't?** We accept it, since a plan doesn't keep the keys. Under a window alone, any two sorted lists of one size have the same pairs. So a run that stopped after one pair of Ann, Bo, Cy and Di resumes on Ann, Anne, Bo and Cy, and never yields Ann with Anne. To refuse it, a plan would have to take a version of the items from its caller.
- **Where does a sort key with a NaN in one part go?** We put it last, as Stet's `sort_by` does. So a window of 2 over `("Ann", 60)`, `("Ann", NaN)`, `("Bo", 70)` and `("Cy", 80)` doesn't pair the two Anns, and nothing says so. We could instead sort such a key by the parts before its NaN, or refuse it.
- **Does a rule that skips or subdivides a group still own its pairs?** We say no. A rule produces only the pairs that it would yield alone, so a later rule may yield the others.
- **May an item have several values for one key,** such as two phone numbers that match crosswise? We say no: a key has one value or none.

## What must always hold
1. No pair appears twice, in either order.
2. No item is paired with itself.
3. Every pair that some rule produces is yielded, under the first such rule, and no other pair is.
4. The pieces together yield exactly the pairs of a single run, in any order of execution, and wherever they're stopped and resumed.
5. A group that's skipped for its size is always reported.
6. Memory grows with the items and the rules, and never with the pairs.
7. If a rule parts two items only because one of them lacks a further key, that one is reported as set apart.
8. A saved piece yields just the pairs that it was saved with, or is refused.

## Other rules
- Items that tie in a sort stay in the order of the list, so a window can part two items with the same sort key.
- An item with no sort key takes no room in a window.
- An item that subdividing leaves alone isn't reported, unless it's set apart for lack of the further key.
- A reported group lists its items in ascending order.
- A run goes rule by rule, and the same items and rules always give the same order.
- If there are more pieces than pairs, the last pieces are empty.
