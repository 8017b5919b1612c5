# pairs
Lists the pairs of items that are worth comparing, for a duplicate finder that can't afford to compare every two. You give it rules, each a shared key or a window in a sort. It yields each pair once, under the first rule that produces it, without remembering past pairs, and cuts the work into even pieces that can be saved and resumed.

Add it to a program with `stet add DIR acme/pairs`, where DIR is this folder and `acme` is any scope you like. It needs no grants.

```stet
import acme/pairs { Grouping, Order, Plan, Rule }

data Person { name: Text, town: Text, born: Int?, email: Text? = none }

fn main() {
  people = [
    Person { name: "Ann Lee", town: "York", born: 1980, email: "ann@example.com" },
    Person { name: "Lee, Ann", town: "York", born: 1980, email: "ann@example.com" },
    Person { name: "Bo Diaz", town: "York", born: 1975 },
    Person { name: "Bo Dias", town: "Leeds", born: 1975 },
  ]

  email = Grouping.by(people, person => person.email)
  town = Grouping.by(people, person => person.town)
  born = Grouping.by(people, person => person.born)
  name = Order.by(people, person => person.name)
  plan = Plan.new(people.size, [
    Rule.same_key(email),
    Rule.same_key_up_to(town, 100, split_by: [born]),
    Rule.window(name, 2),
  ])

  for entry in plan.set_apart {
    Log.line("rule {entry.rule} set apart {entry.items.size} people with a blank further key")
  }

  for pair in plan.pairs() {
    Console.print("{people[pair.first].name} / {people[pair.second].name}, by rule {pair.rule}")
  }
}
```

A pair has the indexes of two items, the lower first, and the index of its rule. demo/main.stet goes on to report oversized groups, and to save and resume pieces.

## Rules
| Call | Pairs |
|-|-|
| `Rule.same_key(key)` | Every two items that have the same key, or a value of it in common. |
| `Rule.same_key_up_to(key, max_group, split_by: […])` | The same, in groups of up to `max_group` items. A larger group is subdivided by each further key in turn, until its parts fit. A part that never fits is *oversized*. |
| `Rule.window(order, size)` | Each item with those in the `size - 1` places after it in the order. |

A rule produces only the pairs that it would yield alone, so a later rule may yield a pair that an earlier one skipped or parted.

**Empty reports don't mean that no duplicate was missed.** A plan reports oversized groups, and items that are set apart for a blank. It can't tell which items are duplicates, and both of these misses are in neither report:

- **A window misses items that have the very same key,** if more of them tie than it holds. Ties stay in the order of the list, so with a window of 10 by surname, a new Smith only meets the last nine Smiths, and not its original among the earlier ones. Put a rule on the same surname beside the window. It pairs every two Smiths, and the window still finds the near spellings.
- **Subdividing parts a record from its mistyped copy.** In a crowded town that's subdivided by year, a record of 1980 and its copy of 1908 go in different parts. Add a second rule on the same key, subdivided by something else. A copy that's wrong in both is still missed.

```stet
surname_order = Order.by(people, person => person.surname)
surname = Grouping.by(people, person => person.surname)
initial = Grouping.by(people, person => person.name.char_list().first())
plan = Plan.new(people.size, [
  Rule.window(surname_order, 10),
  Rule.same_key(surname),  // This finds the Smiths that the window doesn't reach.
  Rule.same_key_up_to(town, 200, split_by: [born]),
  Rule.same_key_up_to(town, 200, split_by: [initial]),  // This finds a mistyped year.
])
```

`Rule.same_key` takes time for every two items with the same surname, even old ones. If that's too slow, `Rule.same_key_up_to` reports the surnames that are too common.

`Grouping.by` and `Order.by` take a key of any type that can be hashed or sorted, such as a tuple. **Return none for a blank key,** and the rule leaves that item out. Otherwise all the blanks match each other. A tuple is a key even if a part of it is none, so return none for the whole tuple.

**Keep NaN out of a sort key.** A key with a NaN anywhere in it sorts last, so `("Ann", NaN)` isn't near the other Anns. Put infinity in its place.

## Several values for one key
People have several phones, emails and surnames, in no fixed order. `Grouping.by_each` and `Order.by_each` take a list of values for each item, and go wherever `Grouping.by` and `Order.by` do, as a key, a further key or an order.

```stet
import acme/pairs { Grouping, Order, Plan, Rule }

data Contact { surnames: List<Text>, phones: List<Text> }

fn main() {
  contacts = [
    Contact { surnames: ["Adams", "Young"], phones: ["555 0101", "555 0102"] },
    Contact { surnames: ["Young"], phones: ["555 0102", "555 0101"] },
    Contact { surnames: ["Baker"], phones: ["555 0103", "555 0102"] },
    Contact { surnames: ["Adam"], phones: [] },
  ]

  phone = Grouping.by_each(contacts, contact => contact.phones)
  surname = Order.by_each(contacts, contact => contact.surnames)
  plan = Plan.new(contacts.size, [Rule.same_key_up_to(phone, 100), Rule.window(surname, 2)])

  // The phones give 0-1, 0-2 and 1-2, once each, and the surnames add 0-3.
  for pair in plan.pairs() { Console.print("{pair.first}-{pair.second}, by rule {pair.rule}") }
}
```

The list is computed once for each item. A value that's repeated counts once, and an empty list is a blank. Reordering or repeating an item's values changes nothing, so saved pieces still run. **Leave missing values out of the list,** as in `[person.home, person.mobile].filter_map(number => number)`, since a none or an empty text in it is a value, and matches all the others. To `by`, a list or a tuple is still one value.

- **As a key,** each value makes a group of the items that have it. Two items are paired if they have a value in common, and that doesn't chain through a third. `max_group` counts the items of each group separately, so two records that share a crowded switchboard and a private mobile are still paired. Subdividing a group leaves its items' other groups alone.
- **As a further key,** an item goes in the part for each of its values. Those with none make one part. Among many near copies, that multiplies the oversized groups and their memory, as Cost explains.
- **Oversized groups may overlap.** Each is reported, and makes `Plan.new` fail, even if other groups pair all its items. Those of one rule that have exactly the same items are reported once.
- **In an order,** an item has a place for each of its different values, and ties stay in the order of the items. Its values that have a NaN count as one, which goes last. A window's size counts places, including the item's own others. Two different items are paired if any window holds a place of each.

## Items that are set apart
When a group is subdivided, the items that lack the further key make one part of their own. So in a crowded town that's subdivided by birth year, that rule doesn't pair a record that has no year with its duplicate that has one. An item is *set apart* when a group that it's in is subdivided by a further key that it lacks, and some other item of that group has.

`plan.set_apart` lists them, however the plan was made. It has one `SetApart { rule, further_key, items }` for each rule and further key that set anything apart, in order of rule and then of key. `further_key` is the key's index in `split_by`, and both indexes start at 0. `items` are from all of that rule's groups, in ascending order, each once. An item may be in several entries, and in an oversized group too. **Setting items apart never makes `Plan.new` fail,** so look at the list.

The remedy is a second rule on the same key, subdivided by something else that those items have:

```stet
initial = Grouping.by(people, person => person.name.char_list().first())
plan = Plan.new(people.size, [
  Rule.same_key_up_to(town, 200, split_by: [born]),
  Rule.same_key_up_to(town, 200, split_by: [initial]),
])
```

The second rule yields only the pairs that the first didn't. An entry depends on its own rule alone, so the first rule's is still there afterward.

## A nightly batch
If you add records to the end of a list that you've already checked, give `Plan.new` or `Plan.skipping_oversized` the number of old ones. The plan then yields just those pairs of the whole plan that have a new item, including those of two new items, in the same order and under the same rules.

**Count the old items afresh each night, from the checked records that remain unchanged.** A record that a merge or an edit changes goes to the end, as new. Don't carry a count over from the night before. The package can't tell that it's too high, so it would take new records for old, and miss their duplicates with no warning. This example, which is demo/nightly.stet, keeps no count:

```stet
import acme/pairs { Grouping, Pair, Plan, Rule }

data Contact { name: Text, email: Text, phone: Text? = none }

// A contact stays in `checked` only while it's just as it was when it was compared.
type Contacts { checked: List<Contact> = [], unchecked: List<Contact> = [] }

fn Contacts.add(edit self, take contact: Contact) { @unchecked.push(contact) }

// A pair's indexes are in this list, which has the old contacts first.
fn Contacts.all(self) -> List<Contact> { @checked + @unchecked }

fn Contacts.plan(self) -> Plan {
  all = @all()
  email = Grouping.by(all, contact => contact.email)
  Plan.new(all.size, [Rule.same_key(email)], old_count: @checked.size)
}

// Call this once all the plan's pairs have been compared, even if none was a duplicate.
fn Contacts.finish_night(edit self, duplicates: [Pair]) {
  compared = @all()

  // A contact that's merged away leaves a gap for now, so that the later pairs' indexes still hold.
  var merged: List<Contact?> = compared.map(contact => some(contact))
  for pair in duplicates {
    kept = merged[pair.first] else continue
    removed = merged[pair.second].take() else continue
    merged[pair.first] = Contact { ..kept, phone: kept.phone else removed.phone }
  }

  // A contact that a merge has changed goes to the end, as new.
  self = Contacts {}
  for index, left in merged {
    contact = left else continue
    if contact == compared[index] { @checked.push(contact) } else { @add(contact) }
  }
}

fn main() {
  var contacts = Contacts {}

  // This gives 0-1 with none old, then 1-2 with two old, and then 2-3 with three old.
  for tonight in ["ann ann bo", "bo cy", "cy"] {
    for name in tonight.words() { contacts.add(Contact { name, email: "{name}@example.com" }) }
    plan = contacts.plan()

    // Your own comparison goes here. This takes every pair for a duplicate.
    duplicates = plan.pairs().list()
    for pair in duplicates {
      Console.print("{pair.first}-{pair.second}, {plan.old_count} old")
    }

    contacts.finish_night(duplicates)
  }
}
```

- **The rules still see the whole list.** Old items count toward a group's limit and take room in a window. An oversized group is reported, and makes `Plan.new` fail, even if all its items are old.
- **A batch misses what its rules miss.** A new item comes after all its old ties, so a window alone can miss most copies of a common name. See the remedies under Rules.
- **The count and the pieces are in yielded pairs.** A saved piece needs the same list and the same `old_count`, so merge only once the night's pieces are done.
- **`set_apart` is trimmed to the batch.** A new item is listed as in the whole plan. An old one is only listed if a new item of its subdivided group has the further key that it lacks, since that may be its duplicate, and the rule parts them. An entry that's left empty goes.
- **In crowded groups, most old blanks come up every night,** since one new item that has the key is enough to list them all. `entry.items.filter(item => item >= plan.old_count)` leaves just the new items, but **that can hide a missed duplicate.** If an old record has no year and its new copy has one, the old one's entry is the only sign that they were parted. A second rule that's subdivided by something else can pair them.
- **`old_count` goes from 0 to `item_count`.** At 0, which is the default, it's the whole plan, and at `item_count` there are no pairs. More than that panics.

**Two old items are never paired, so run a whole plan now and then.** Removing or moving a record, as a merge does, can bring two old ones into a window, or shrink their group until it fits its limit. Only a whole plan finds those pairs, or the ones that a change of rules makes among old records. `Rule.same_key` loses nothing to a merge, since its pairs don't depend on the other records.

## Plans and pieces
| Call | What it does |
|-|-|
| `Plan.new(item_count, rules, old_count = 0)` | Makes a plan, or fails with `Oversized`, which lists every oversized group. |
| `Plan.skipping_oversized(item_count, rules, old_count = 0)` | Returns a plan that skips those groups, along with their list. |
| `plan.set_apart` | Lists the items that were set apart for lack of a further key. |
| `plan.old_count` | Is how many items at the start of the list are old. |
| `plan.pairs()` | Returns a run of all the pairs. A run is an iterator. |
| `plan.count()` | Counts the pairs. |
| `plan.pieces(count)` | Cuts them into `count` pieces, whose numbers of pairs differ by at most one. `count` may be 0 only if there are no pairs. |
| `plan.run(piece)` | Returns a run of one piece, or fails with `WrongPlan` if the piece is from a plan with different pairs or another `old_count`. |
| `run.rest` | Is the piece that the run has yet to yield. |

A plan that has no pairs can be cut into no pieces, which gives an empty list. So `plan.pieces(plan.count().ceil_div(1000))`, for one piece for each thousand pairs, works on a quiet night too. **Asking for no pieces of a plan that has pairs panics,** since they'd be lost, and so does a negative number. A `PieceCount` is 1 or more, so it suits any plan.

To use every core, with a `score` of your own and `import parallel`:

```stet
scores = parallel.map(plan.pieces(64), piece => plan.run(piece).map(pair => score(pair)))
```

A piece is a few numbers, which `json.encode` or `bytes.encode` can save or send. Another process can run it once it has made the plan from the same items, in the same order, by the same rules, with the same `old_count`. `WrongPlan` only notices a change to the items if it alters the pairs of indexes, so if your items can change, save their version with the piece, and check it yourself.

A piece is saved with a checksum, so one that's been changed by accident can't be read: `json.decode` fails, and `try_decode` returns none. **Don't take that none for a finished piece.** Cut the plan again, into the same number of pieces, and run that one from its start, which repeats any pairs that it had already yielded. Spacing its JSON or reordering its fields does no harm. A piece from a version of this package that saved no checksum can't be read either.

To stop partway, take pairs with `run.next()`, and save `run.rest` in the same write as their results. Whatever was yielded after the last save is yielded again when you resume from it.

## Cost
A plan takes about 24 bytes for each item and rule, and 8 more each time an item is set apart, however many pairs there are. Running, counting and cutting all take time for each pair that a rule produces, even if an earlier rule has it, so give a `max_group` to any key that could be very common. Pieces are even in the pairs that they yield, so one that passes over many of an earlier rule's pairs takes longer to list.

**Several values cost memory for each place** that an item takes in a group, a part or an order. Once any item has two places under a rule, that rule takes about 40 bytes for each place, and at least 24 for each item. Making the plan takes a few times that for a while. Places multiply as groups are subdivided: an item that's in three crowded groups and has three values of the further key takes up to nine.

**Further keys with several values multiply the oversized groups, and their memory.** Near copies share most of their values, so a group of them makes a part for each value, and each part is nearly as large as the group. Each further key multiplies the groups and their memory by about the number of values that an item has, so three keys of ten values make a thousand times as many. Every group is reported with its own list of items, which takes 8 bytes for each, and about three times that while the plan is made. `Plan.new` takes that memory too, before it fails.

These are 15,000 items in clusters of 150 near copies, with a `max_group` of 100. The key has ten values for each cluster, and a copy lacks about one in twenty.

| Further keys | Oversized groups | Peak memory |
|-|-:|-:|
| None | 1,000 | 14 MB |
| One, of ten values | 10,000 | 48 MB |
| Two, of ten values each | 100,000 | 380 MB |
| Three, of ten values each | about 1,000,000 | 3.3 GB |
| Three, of one value each | 1,000 | 14 MB |

**Where there are many near copies, use further keys of one value,** such as `Grouping.by(people, person => person.surnames.min())`. That puts each item of a group in just one part, so the report never lists more items than it would with no further key. It does part the copies that differ in that value, as a mistyped key would. To have a whole cluster compared, raise `max_group` until it fits, since a group that fits is never subdivided.

Several values cost time whenever two places meet, so a pair that shares three groups is looked at three times, and yielded once. Finding the first of those times searches the two items' places, and takes longer the more the one with fewer has. With three values each, a pair took about 70 ns to list, against 15 ns or less with single values. In test/several_values.stet, a million items with three values each took half a second to plan, and their two million pairs took a tenth of a second to list.

**A batch takes about the memory of the whole plan, and its time or less.** It's made from the whole list, and a run still passes over each pair of old items, so its time doesn't shrink in step with its pairs, and some of its pieces take longer to list than others. When all but 1% of the ten million records below were old, planning and peak memory were the same, cutting took a third less time, and the 13 million pairs took 4 s to list on one core.

test/scale.stet times three rules of single values. On four cores, ten million records took 5.5 s to plan and 1.5 s to cut, and their 661 million pairs took 7 s to list on one core, or 2 s as pieces. Memory peaked at 2.1 GB, including the records.

## What's proved
**Pairs**
- No item is paired with itself, and no two items come up twice, in either order or under two rules, however many values, groups or windows they share.
- A plan has every pair that a rule produces, under the first such rule, unless both items are old. It has no others.
- A group that fits its limit is paired whole, apart from its pairs of old items, whatever becomes of its items' other groups. A larger one is subdivided just until its parts fit.
- A batch yields just those pairs of the whole plan that have a new item, each once and under the same rule.

**Reports**
- Every group or part that's still too large after a rule's last key is reported, with just its own items, in ascending order. No other is. `Plan.new` fails exactly when there is one.
- `set_apart` lists every new item that's set apart. It lists an old one just when a new item of its subdivided group has the key that it lacks. It lists nothing else, and its entries are in the order given above.
- A batch reports the same oversized groups as the whole plan. It sets apart the same new items, and no old one that the whole plan doesn't.

**Items that match are paired or reported.** Take any two items that aren't both old. Here, they *match* in a key if they share a value of it, or if it's a further key and both lack it.
- If they share a rule's window, they're yielded, under that rule or an earlier one.
- If they match in all of a rule's keys, they're yielded in the same way, or else they're both in a group that's reported.
- If they match in a rule's keys until a further key that just one of them lacks, they're yielded in the same way, or else that one is listed in `set_apart`, even if it's old.

That says nothing of two items that are too far apart for a window, or have different values of a further key.

**Runs and pieces**
- A single run ends, and yields each of a plan's pairs exactly once. So do its pieces together, in any order. Both can be stopped and resumed anywhere, and still finish.
- Cutting a plan never loses a pair, whatever the number of pieces. For no pieces, that's checked on every call: the pairs are counted, and it's proved that a count of 0 leaves none out.
- `count` is the number of pairs in a single run, and the numbers that any two pieces yield differ by at most one.
- Taking a run's next pair always ends, and never panics or allocates memory, even if its piece was forged.
- A piece that's saved as JSON or bytes, and isn't changed, reads back as the same piece.

**Keys**
- `Grouping.by` matches equal keys, and `Order.by` sorts by key and keeps ties in the list's order.
- `Grouping.by_each` makes a group for each value, of just the items that have it. `Order.by_each` gives an item one place for each of its different values, sorted by value and then by item.
- Reordering or repeating an item's values changes nothing in a plan. That's proved only for values that are Ints.

**Where the proofs stop**
- **Pieces are proved on the plan that they were cut from.** Running one on a plan that's made again, as after a restart or in another process, is only tested. So is refusing one from a different plan.
- **Keys are proved for a few types.** For `by`, those are an Int, a text, and a tuple of a text and an Int. For `by_each`, they're Ints and texts. A few other types are tested, such as floats with their NaNs. The other rules above start from the groups and orders that these calls make, whatever the type.
- **Only runs are proved to finish.** That making, counting and cutting a plan end without a panic on valid input is only tested, and that includes cutting a plan with no pairs into no pieces.

The laws that take several calls are in proved.stet, and the longer lemmas are in proofs/.

**Only tested:**
- No group is reported twice, even if several values make it. This, the pairs and both reports are also compared with a slow model that looks at every two items.
- A saved piece keeps its saved form, and runs on a plan that's made again. A plan for which it would yield other pairs refuses it.
- The order of the pairs, the reports and the pieces of some hundreds of plans are pinned. Those with no old items are as they were before items could be old, and those of single values as they were before keys could have several.
- A batch's pairs come in the whole plan's order. If a list only grows and its rules stay the same, a batch each night misses no pair of the final list's whole plan, and repeats none.
- The nightly example compares every two contacts that have the same email once, as they now are, whatever is added and merged.
- A window misses ties, and a mistyped further key parts two items, with no report. The remedies under Rules find them.
- A damaged piece can't be read, is refused, or yields just the pairs that it was saved with. Tests change, drop, repeat and swap its bytes, cut it short, and write half of it, in both formats.
- Among near copies, each further key of ten values makes ten times as many oversized groups. One of a single value adds no items to the report.
- Planning, counting and cutting don't take memory for each pair. Tests do the whole job on a million pairs in under a megabyte, with single values, with several and with old items. The figures under Cost were measured by hand.

**Checked on every call:**
- Making a plan panics if a key, a further key or an order was made from a list of another size, or if more items are old than there are. It's proved that no plan is made then, and a test tries each.
- Cutting panics if the number of pieces is negative, or is 0 for a plan that has pairs. A test tries each.
- A piece is matched to its plan by a 64-bit checksum of the plan's pairs and its `old_count`. That catches accidents, but not forgery, or a change to the items that leaves the pairs as they were.
- A piece that's read has to match a 64-bit checksum of all that it holds. That too catches accidents, but not forgery.
