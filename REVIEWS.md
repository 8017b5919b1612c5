# Reviews

## 2027-01-09, at 22c0742
**No bug found.** Everything was tried from a separate program that adds the package.

### Tried
- 3,000 random plans of up to 300 items, against a model written for this review: pairs, rules, counts, both reports, strict failure and evenness. They had odd texts, blanks, several values, limits and windows from the least to the largest Int, and from none to all items old. Pieces were resumed through JSON and bytes, and run in another process with each item's values shuffled and repeated.
- The 1,162 of those with no old items, against the version before batches (dfc29e3). The pairs, order, reports and saved pieces were identical.
- NaNs, signed zeros and infinities in sort keys, alone and inside tuples, lists and records, on up to 300,000 items.
- Every one-byte change and every truncation of one saved piece, in both formats. None read as another piece.
- A batch's time against the whole plan's, on up to two million items: all keys tied, a million pieces, 20 values for each item, and three items with 202,000 values each. No batch took notably longer.
- README.md's examples, the ticket's case 7, and more old items than items.

### For the owner to decide
The first of these is a caller's mistake that's easy to make, and README.md or NOTES.md names the others, so none counts as a bug. The worst is first.

1. **Removing an old record can hide a new one, with no warning.** Check the emails A, A, B, and keep 3 as tomorrow's `old_count`, as README.md shows. Merge the two As, and then add B and C, to make A, B, B, C. The batch has no pairs, though the new B matches the old one, and later batches won't have that pair either. With 2 it yields 1-2. README.md warns only of pairs *among* old records, and merging is what a duplicate finder's user does next. Should it say to count the old records again each night?
2. **In crowded groups, trimming the set-apart entries removes nothing.** Take 200,000 old records and 2,000 new, in 200 towns, with 5% lacking a year, and the rule "same town, up to 200, subdivided by year". The batch lists the same 10,197 items as the whole plan, and 10,104 are old. That's the ticket's complaint, at the ticket's size. It's the open question in NOTES.md: README.md's filter leaves the 93 new ones, but then nothing reports an old blank that's parted from its new duplicate.
3. **One piece of a batch can take nearly all the listing time.** With two million items in a window of 200, sorted so that the 2,000 new ones come last, as by date, one of 64 pieces took 386 ms and a typical one 0.03 ms. With 202,000 items in one group and all of them old, the count is 0 at once, but the first piece takes 18 s to yield nothing. The whole plan takes 106 s, so the ticket is met.
4. **An empty text in a list of values matches every other.** The phones {"1", ""} and {"2", ""} are paired. Many such records would make one huge group.

Two more gaps, which the owner has already settled, are as README.md says. A run stopped after one pair of a window over Ann, Bo, Cy and Di resumes on Ann, Anne, Bo and Cy, and never yields Ann with Anne. A window of 2 over ("Ann", 60), ("Ann", NaN) and ("Bo", 1) doesn't pair the two Anns.
