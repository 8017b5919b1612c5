# pairs
This package is for a duplicate finder that can't afford to compare every two records. You give it a list of items and some rules that say which are worth comparing, such as those with the same email. It lists each such pair once, without remembering past pairs, and can cut the work into even pieces that you can save and resume. The comparing is up to you.

## A first program
In your project, run `stet add DIR acme/pairs`, where DIR is this folder and `acme` is any scope you like. It needs no grants. Save this as src/main.stet, and run `stet run src/main.stet`. In this folder, `stet run demo/first.stet` runs the same program.

```stet
import acme/pairs { Grouping, Order, Plan, Rule }

data Person { name: Text, surname: Text, town: Text, born: Int?, emails: List<Text> = [] }

const people = [
  Person { name: "Ann", surname: "Lee", town: "York", born: 1980, emails: ["ann@example.com"] },
  Person { name: "Anne", surname: "Lee", town: "Hull", born: 1980, emails: ["ann@example.com"] },
  Person { name: "Bo", surname: "Diaz", town: "York", born: 1975 },
  Person { name: "Bo", surname: "Dias", town: "Leeds", born: none },
]

fn main() {
  email = Grouping.by_each(people, person => person.emails)
  town = Grouping.by(people, person => person.town)
  born = Grouping.by(people, person => person.born)
  by_surname = Order.by(people, person => person.surname)
  plan = Plan.new(people.size, [
    Rule.same_key(email),  // Rule 0 pairs people who have an email in common.
    Rule.same_key_up_to(town, 100, split_by: [born]),  // Rule 1 pairs those in the same town.
    Rule.window(by_surname, 2),  // Rule 2 pairs neighbors in the order of surnames.
  ])

  for entry in plan.set_apart {
    Log.line("rule {entry.rule} set apart {entry.items.size} people with no year of birth")
  }

  for pair in plan.pairs() {
    (a, b) = (people[pair.first], people[pair.second])
    Console.print("{a.name} {a.surname} / {b.name} {b.surname}, by rule {pair.rule}")
  }
}
```

It prints:

```text
Ann Lee / Anne Lee, by rule 0
Ann Lee / Bo Diaz, by rule 1
Bo Diaz / Bo Dias, by rule 2
```

A *plan* stands for all the pairs that its rules produce. A *pair* has the indexes of two items, the lower first, and the index of the first rule that produces it. So the two Lees come once, though they're neighbors by surname too. A longer program, demo/main.stet, also saves and resumes its work.

## Keys and rules
A *key* is something that you work out from each item, such as its town, or a tuple of fields. `Grouping.by` puts the items that have equal keys in a *group*. `Order.by` sorts the items by their keys, and gives each a *place* in that order. Items that tie stay in the order of the list. Texts are compared as they're given, so capitals matter, and sort first.

| Rule | What it pairs |
|-|-|
| `Rule.same_key(key)` | It pairs every two items of a group. |
| `Rule.same_key_up_to(key, max_group, split_by: […])` | It does the same for groups of up to `max_group` items. It *subdivides* a larger group into *parts*, by each *further key* in `split_by` in turn, until the parts fit. |
| `Rule.window(order, size)` | It pairs each item with those in the `size - 1` places after it. |

Rules don't affect each other's groups, so a later rule may yield a pair that an earlier one left out.

An item that has no key is *blank*, and gets no group or place. **Return none for a blank,** since any other value matches its equals:
- An empty text is a value.
- A tuple is a value even if a part of it is none, so return none for the whole tuple.
- **A none inside a some is a value too.** If an optional address has an optional zip, `address.map(known => known.zip)` matches all the addresses that have no zip. Write `address?.zip`, which is blank for them.

**Keep NaN out of a sort key.** A key with a NaN anywhere in it sorts last, so `("Ann", NaN)` isn't near the other Anns. Put infinity in its place.

### Several values for one key
`Grouping.by_each` and `Order.by_each` take a list of values for each item, such as its emails, whereas `by` takes a whole list as one value. The order of the values and any repeats make no difference, even to saved work, and an empty list is a blank. **Leave missing values out of the list,** as `values.filter_map(value => value)` does with nones, since a none or an empty text in it matches all the others.

- As a key or a further key, each value makes its own group or part, which is limited and subdivided by itself. Two items are paired if they share one that fits, and that doesn't chain through a third item.
- In an order, an item has a place for each of its different values, and they all take room in a window. Its values that have a NaN count as one.

## What a plan reports
**A group or part is *oversized* if it's still too large after the last further key.** `Plan.new` then fails with `Oversized`, which lists every such group. `Plan.skipping_oversized` takes the same arguments, and returns that list with a plan that skips them. An `OversizedGroup` has its `rule` and its `items`, in ascending order. It's reported even if other groups pair all its items, and a rule's groups that have the same items are reported once.

**An item is *set apart* if its group is subdivided by a further key that it lacks,** and another item there has. The items that lack the key make a part of their own, so a record with no year isn't paired with its duplicate that has one. **This never makes `Plan.new` fail,** so look at `plan.set_apart`. It has a `SetApart { rule, further_key, items }` for each rule and further key that set anything apart, in that order. `further_key` is an index in `split_by`, and `items` are in ascending order. An item may be in several entries, and in an oversized group too.

## Duplicates that a rule can miss
**Empty reports don't mean that no duplicate was missed.** The package can't tell which items are duplicates, and neither report shows these:

- **A window misses items that have the very same key,** if more of them tie than it holds. With a window of 10 by surname, a Smith at the end of the list only meets the last nine Smiths. Add a rule on the same surname, and keep the window for near spellings.
- **Subdividing parts a record from its mistyped copy,** such as one of 1980 from one of 1908. Add a second rule on the same key, subdivided by something else. A copy that's wrong in both is still missed. This is also the remedy for items that are set apart, though the first rule still reports them.

These lines give the first program both remedies:

```stet
surname = Grouping.by(people, person => person.surname)
initial = Grouping.by(people, person => person.name.char_list().first())
plan = Plan.new(people.size, [
  Rule.window(by_surname, 10),
  Rule.same_key(surname),  // This finds the Smiths that the window doesn't reach.
  Rule.same_key_up_to(town, 200, split_by: [born]),
  Rule.same_key_up_to(town, 200, split_by: [initial]),  // This finds a mistyped or missing year.
])
```

## Runs and pieces
A *run* is an iterator over pairs, and a *piece* is a stretch of a plan's pairs.

| Call | What it does |
|-|-|
| `plan.pairs()` | It returns a run of all the pairs. |
| `plan.count()` | It counts them. |
| `plan.pieces(count)` | It cuts them into `count` pieces, whose numbers of pairs differ by at most one. |
| `plan.run(piece)` | It returns a run of one piece, or fails with `WrongPlan` if the piece is from a plan with other pairs. |
| `run.rest` | It's the piece that the run has yet to yield. |

**Asking for no pieces of a plan that has pairs panics,** and so does a negative number. A plan with no pairs gives an empty list, so `plan.pieces(plan.count().ceil_div(1000))` always works, as does any `PieceCount`, which is 1 or more. This uses every core, given `import parallel` and a `score` of your own:

```stet
scores = parallel.map(plan.pieces(64), piece => plan.run(piece).map(pair => score(pair)))
```

`json.encode` or `bytes.encode` can save a piece. Another process can run it once it has made the plan from the same items, in the same order, by the same rules. To stop partway, take pairs with `run.next()`, and save `run.rest` in the same write as their results. Whatever was yielded after the last save is yielded again.

**`WrongPlan` only notices a change to the items if it alters the pairs of indexes.** If your items can change, save their version with the piece, and check it yourself.

A damaged piece can't be read, and nor can one from an early version that saved no checksum: `json.decode` fails, and `try_decode` returns none. **Don't take that none for a finished piece.** Cut the plan again into the same number of pieces, and run that one from its start, which repeats the pairs that it had yielded. Spacing a piece's JSON or reordering its fields does no harm.

## A nightly batch
If you add records to the end of a list that you've already checked, pass `old_count`, which is the number of *old* items at its start. The plan is then a *batch*. It has just those pairs of the whole plan that have a new item, in the same order and under the same rules. The default is 0, and more old items than there are items panics.

**Count the old items afresh each night, from the checked records that remain unchanged.** A record that a merge or an edit changes goes to the end, as new. A count that's carried over may be too high, and would miss duplicates with no warning. This example, which is demo/nightly.stet, keeps no count:

```stet
import acme/pairs { Grouping, Pair, Plan, Rule }

data Contact { name: Text, email: Text, phone: Text? = none }

// A contact stays in `checked` only while it's just as it was when it was compared.
type Contacts { checked: List<Contact> = [], unchecked: List<Contact> = [] }

fn Contacts.add(edit self, take contact: Contact) { @unchecked.push(contact) }

// A pair's indexes are in this list, which has the old contacts first.
fn Contacts.all(self) -> List<Contact> { @checked + @unchecked }

fn Contacts.plan(self) -> Plan {
  all = @all()
  email = Grouping.by(all, contact => contact.email)
  Plan.new(all.size, [Rule.same_key(email)], old_count: @checked.size)
}

// Call this once all the plan's pairs have been compared, even if none was a duplicate.
fn Contacts.finish_night(edit self, duplicates: [Pair]) {
  compared = @all()

  // A contact that's merged away leaves a gap for now, so that the later pairs' indexes still hold.
  var merged: List<Contact?> = compared.map(contact => some(contact))
  for pair in duplicates {
    kept = merged[pair.first] else continue
    removed = merged[pair.second].take() else continue
    merged[pair.first] = Contact { ..kept, phone: kept.phone else removed.phone }
  }

  // A contact that a merge has changed goes to the end, as new.
  self = Contacts {}
  for index, left in merged {
    contact = left else continue
    if contact == compared[index] { @checked.push(contact) } else { @add(contact) }
  }
}

fn main() {
  var contacts = Contacts {}

  // This gives 0-1 with none old, then 1-2 with two old, and then 2-3 with three old.
  for tonight in ["ann ann bo", "bo cy", "cy"] {
    for name in tonight.words() { contacts.add(Contact { name, email: "{name}@example.com" }) }
    plan = contacts.plan()

    // Your own comparison goes here. This takes every pair for a duplicate.
    duplicates = plan.pairs().list()
    for pair in duplicates {
      Console.print("{pair.first}-{pair.second}, {plan.old_count} old")
    }

    contacts.finish_night(duplicates)
  }
}
```

- **The rules still see the whole list.** Old items count toward a group's limit and take room in a window, so a batch misses what its rules miss. An oversized group makes `Plan.new` fail even if all its items are old.
- **Merge only once the night's pieces are done,** since a saved piece needs the same list, and is refused under another `old_count`.
- **An old item is only listed as set apart if a new item of its group has the key that it lacks.** In crowded groups, that's most old blanks, every night. `entry.items.filter(item => item >= plan.old_count)` leaves just the new items, but **that can hide a missed duplicate,** since an old record's entry may be the only sign that it was parted from its new copy. The second rule above can pair them.
- **Two old items are never paired, so run a whole plan now and then.** A change of rules can make pairs among them. So can removing or moving a record, which may bring two into a window, or shrink their group until it fits. `Rule.same_key` loses nothing to a merge.

## Cost
**Time.** Running, counting and cutting take time for each pair that a rule produces, even if both its items are old or an earlier rule has it. So give a `max_group` to any key that could be very common, such as a surname. For the same reason, even pieces may take uneven times to list, and a batch costs nearly as much as the whole plan.

In test/scale.stet, ten million records under three rules took 5.5 s to plan and 1.5 s to cut on four cores, and memory peaked at 2.1 GB with the records. Their 661 million pairs took 7 s to list on one core. Several values are slower, since two items are looked at in each group or window that they share. With three values each, a pair took about 70 ns, against 15 ns or less.

**Memory.** With single values, a plan takes about 24 bytes for each item and rule, and 8 more each time an item is set apart, however many pairs there are. **Once just one item has two places under a rule, every item costs more.** That rule then takes up to about 100 bytes for each item, or about 40 for each place if that's more. An item has a place in each of its groups and parts, so places multiply as groups are subdivided. Making the plan can take a few times as much for a while. These are the peaks for a million numbers, which take 10 MB themselves:

| Values | One window | One shared key |
|-|-:|-:|
| One each | 35 MB | 50 MB |
| One each, but the first item has two | 109 MB | 165 MB |
| One each, but one item in twenty has two | 111 MB | 167 MB |
| Three each | 144 MB | 204 MB |

**Among near copies, further keys with several values multiply the oversized groups.** Such items share most of their values, so each value makes a part that's nearly as large as its group, and each further key multiplies the groups by about its number of values. Every part is reported with its own list of items, and `Plan.new` takes that memory too before it fails. These are 15,000 items in clusters of 150 near copies, with a key of ten values and a `max_group` of 100:

| Further keys | Oversized groups | Peak memory |
|-|-:|-:|
| None | 1,000 | 14 MB |
| One, of ten values | 10,000 | 48 MB |
| Two, of ten values each | 100,000 | 380 MB |
| Three, of ten values each | about 1,000,000 | 3.3 GB |
| Three, of one value each | 1,000 | 14 MB |

So there, use further keys of one value, such as `Grouping.by(people, person => person.emails.min())`. That does part the copies that differ in that value. To have a whole cluster compared, raise `max_group` until it fits.

## What's proved
`stet prove` checks these for every input, and `stet test --scripts` runs the tests.

**Pairs**
- No item is paired with itself, and no two items come up twice, in either order or under two rules.
- A plan has every pair that a rule produces, under the first such rule, unless both items are old. It has no others. A group that fits is paired whole, and a larger one is subdivided just until its parts fit.
- A batch yields just those pairs of the whole plan that have a new item, under the same rules.

**Reports**
- Every oversized group is reported, with just its own items, and no other is. `Plan.new` fails exactly when there is one.
- `set_apart` lists just the items described above, in the order given.
- A batch reports the whole plan's oversized groups. It sets apart the same new items, and no old one that the whole plan doesn't.
- Unless both are old, two items that share a value of a rule's key are paired or reported, or else a further key has different values for them. They're reported by an oversized group that has both, or by setting apart the one that lacks a further key.

**Runs and pieces**
- A single run ends, and yields each of a plan's pairs once. So do its pieces together, in any order, however many there are. Both can be stopped and resumed anywhere.
- `count` is the number of pairs in a single run, and the numbers that any two pieces yield differ by at most one.
- Taking a run's next pair always ends, and never panics or allocates memory, even if its piece was forged.
- A piece that's saved as JSON or bytes, and isn't changed, reads back as the same piece.

**Keys**
- `by` and `by_each` make the groups and orders described above. For `by`, that's proved for an Int, a text, and a tuple of a text and an Int. For `by_each`, it's proved for Ints and texts. The other proofs hold whatever the key's type is.
- Reordering or repeating an item's values changes nothing in a plan. That's proved only for Ints.

## What's only tested
- Making, counting and cutting a plan end without a panic on valid input, and take no memory for each pair. The figures under Cost were measured by hand.
- A few other types of key work as described, such as floats with their NaNs.
- No group is reported twice. The pairs and both reports are also compared with a slow model that looks at every two items.
- A saved piece runs on a plan that's made again, as after a restart, and a plan for which it would yield other pairs refuses it. The proofs only cover the plan that it was cut from.
- A damaged piece can't be read, is refused, or yields just the pairs that it was saved with.
- A piece's saved form stays the same, and so do the order of the pairs, the reports and the pieces of some hundreds of plans.
- A batch's pairs come in the whole plan's order. If a list only grows and its rules stay the same, a batch each night misses no pair of the final list's whole plan, and repeats none.
- A window misses ties, a mistyped further key parts two items, and near copies multiply the oversized groups, as the warnings say.
- The examples and remedies on this page work as shown. The nightly one compares every two contacts that have the same email once, as they now are, whatever is added and merged.

## What's checked on every call
- Making a plan panics if a key or an order was made from a list of another size, or if too many items are old.
- Cutting into no pieces counts the pairs, and panics if there are any. It's proved that a count of 0 leaves none out.
- One 64-bit checksum matches a piece to its plan, and another covers a saved piece. They catch accidents, but not forgery.
