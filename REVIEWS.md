# Reviews

## 2027-01-09, at 22c0742
**No bug found.** Everything was tried from a separate program that adds the package.

### Tried
- 3,000 random plans of up to 300 items, against a model written for this review: pairs, rules, counts, both reports, strict failure and evenness. They had odd texts, blanks, several values, limits and windows from the least to the largest Int, and from none to all items old. Pieces were resumed through JSON and bytes, and run in another process with each item's values shuffled and repeated.
- The 1,162 of those with no old items, against the version before batches (dfc29e3). The pairs, order, reports and saved pieces were identical.
- NaNs, signed zeros and infinities in sort keys, alone and inside tuples, lists and records, on up to 300,000 items.
- Every one-byte change and every truncation of one saved piece, in both formats. None read as another piece.
- A batch's time against the whole plan's, on up to two million items: all keys tied, a million pieces, 20 values for each item, and three items with 202,000 values each. No batch took notably longer.
- README.md's examples, the ticket's case 7, and more old items than items.

### For the owner to decide
The first of these is a caller's mistake that's easy to make, and README.md or NOTES.md names the others, so none counts as a bug. The worst is first.

1. **Removing an old record can hide a new one, with no warning.** Check the emails A, A, B, and keep 3 as tomorrow's `old_count`, as README.md shows. Merge the two As, and then add B and C, to make A, B, B, C. The batch has no pairs, though the new B matches the old one, and later batches won't have that pair either. With 2 it yields 1-2. README.md warns only of pairs *among* old records, and merging is what a duplicate finder's user does next. Should it say to count the old records again each night?
2. **In crowded groups, trimming the set-apart entries removes nothing.** Take 200,000 old records and 2,000 new, in 200 towns, with 5% lacking a year, and the rule "same town, up to 200, subdivided by year". The batch lists the same 10,197 items as the whole plan, and 10,104 are old. That's the ticket's complaint, at the ticket's size. It's the open question in NOTES.md: README.md's filter leaves the 93 new ones, but then nothing reports an old blank that's parted from its new duplicate.
3. **One piece of a batch can take nearly all the listing time.** With two million items in a window of 200, sorted so that the 2,000 new ones come last, as by date, one of 64 pieces took 386 ms and a typical one 0.03 ms. With 202,000 items in one group and all of them old, the count is 0 at once, but the first piece takes 18 s to yield nothing. The whole plan takes 106 s, so the ticket is met.
4. **An empty text in a list of values matches every other.** The phones {"1", ""} and {"2", ""} are paired. Many such records would make one huge group.

Two more gaps, which the owner has already settled, are as README.md says. A run stopped after one pair of a window over Ann, Bo, Cy and Di resumes on Ann, Anne, Bo and Cy, and never yields Ann with Anne. A window of 2 over ("Ann", 60), ("Ann", NaN) and ("Bo", 1) doesn't pair the two Anns.

## 2027-01-09, at 2ce95cc
**No bug found.** This second review looked where the one above didn't, from callers that aren't committed.

### Tried
- 22 types of key, against answers worked out without the package, with single values, several values and old items. They included 64- and 128-bit integers, decimals, dates, bytes, records, variants, and texts that differ only by a NUL or after 300 bytes.
- The time and peak memory of seven kinds of plan on a million items, against the version before batches (dfc29e3), and with 30% to 99% of the items old. With none old, the whole job took at most a fifth longer than before. A batch took at most a fifth longer than the whole plan, and a seventh more memory.
- Awkward shapes: 200 rules, 50 further keys, a million items in crowded groups of three, keys that are hard to hash or sort, skewed trigrams, and near copies with 200 values each. Only item 3 below stood out.
- Pieces cut on one core and on four, in a development build, and under another scope, which were all identical. So were those from 16 threads or tasks cutting one plan at once.
- A piece inside a caller's own saved record, and one whose JSON was rewritten by Python, doubled, or spliced with another's. Each read as itself or not at all.
- Looping over a run and then using its `rest`, which doesn't compile, so it can't repeat pairs. Releasing a caller that has NaNs in its sort keys.

### For the owner to decide
None of these breaks a rule about pairs or reports. The worst is first.

1. **A batch can miss a duplicate with no report, in two ways that NOTES.md names and README.md doesn't warn of.** With five old Smiths and a new one, a window of 3 yields only 3-5 and 4-5. A new item sorts after its old ties, so it never meets the earlier records of a common name. And under "same town, up to 2, subdivided by year", York records of 1980 and, by a slip, 1908 are paired. If a third York record comes between them, there's no pair, no oversized group and no set-apart entry.
2. **README.md's memory figure is too low when most items have one value.** Take a window over a million items, of which one in twenty has a second value. At "about 40 bytes for each place", the plan would take 42 MB, or 66 MB if the 24 for each item is added. It takes 100 MB, against 24 MB with single values. Giving a second value to just the first item in the order costs about as much. The figure is right for three or five values each.
3. **Further keys with several values can multiply the report.** Take 15,000 items in clusters of 150 near copies, and a limit of 100. The key and each further key have ten values for each cluster, and a copy lacks each by a chance of one in twenty. With no further key, 1,000 oversized groups are reported. With three, there are 999,940, nearly alike, and planning takes 3.1 GB. README.md says that places multiply, but not that reports do.
4. **A blank inside a `some` matches every other.** With an optional address that has an optional zip, the key `person.address.map(address => address.zip)` pairs two people whose zips are both none. `person.address?.zip` leaves them out. README.md warns only of a none in a tuple or a list.
5. **A night with no pairs can stop a caller.** `plan.pieces(plan.count().ceil_div(1000))` panics when the count is 0. The type of `count` asks for at least 1, but README.md doesn't say so.
6. **`WrongPlan` can name the wrong cause.** When only `old_count` differs, it says "the piece is from a plan with different items or rules".
