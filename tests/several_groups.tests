// Shared keys and further keys for which an item has several values.
import json
import pairs { Grouping, Order, Oversized, OversizedGroup, Piece, Plan, Rule, SetApart }
import random
import ./helpers { NotANumber, in_any_order, number_in }

// Each text has one item's values, with spaces between them.
fn words(texts: [Str]) -> Grouping { Grouping.by_each(texts, text => text.words().list()) }

fn same_phone(phones: [Str]) -> Plan { Plan.new(phones.size, [Rule.same_key(words(phones))]) }

test "two items are paired once if they have a value in common, and that doesn't chain" {
  plan = same_phone(["A B", "B A", "B C", "C C", ""])
  expect in_any_order(plan) == "0-1/0 0-2/0 1-2/0 2-3/0"
  expect plan.count() == 4
}

test "a limit applies to each group, and groups with the same items are reported once" {
  rules = [Rule.same_key_up_to(words(["S T A", "A T S", "S T", "B B B", "B"]), 2)]
  crowd = OversizedGroup { rule: 0, items: [0, 1, 2] }
  expect Plan.new(5, rules) fails Oversized { groups } and groups == [crowd]

  (plan, skipped) = Plan.skipping_oversized(5, rules)
  expect in_any_order(plan) == "0-1/0 3-4/0" and skipped == [crowd]
}

test "a group is oversized even if other groups pair all its items, and under each rule" {
  rule = Rule.same_key_up_to(words(["S A B", "S A C", "S B C"]), 2)
  (plan, skipped) = Plan.skipping_oversized(3, [rule, rule])
  expect in_any_order(plan) == "0-1/0 0-2/0 1-2/0"
  expect skipped == List.filled_by(2, index => OversizedGroup { rule: index, items: [0, 1, 2] })
  expect Plan.new(3, [rule]) fails Oversized { .. }
}

test "subdividing a group leaves its items' other groups alone" {
  years: List<Int?> = [none, 1980, 1980, 1975, none, 1990]
  phone = words(["S T", "S", "S T", "T", "A", "A"])
  plan = Plan.new(6, [Rule.same_key_up_to(phone, 2, split_by: [Grouping.by(years, year => year)])])
  expect in_any_order(plan) == "1-2/0 4-5/0"
  expect plan.set_apart == [SetApart { rule: 0, further_key: 0, items: [0] }]
}

test "an item goes in the part for each value of a further key" {
  name = words(["ann lee", "lee ann", "ann diaz", "bo diaz", ""])
  town = Grouping.by(["York"; 5], each => each)
  (plan, skipped) = Plan.skipping_oversized(5, [Rule.same_key_up_to(town, 2, split_by: [name])])
  expect skipped == [OversizedGroup { rule: 0, items: [0, 1, 2] }]
  expect in_any_order(plan) == "0-1/0 2-3/0"
  expect plan.set_apart == [SetApart { rule: 0, further_key: 0, items: [4] }]
}

// Items 3 and 4 keep the values from being alike in the whole list. Sixty keys that each doubled
// the part would never finish.
test "parts with the same items are subdivided and reported once" {
  further = List.filled(60, words(["x y", "x y", "x y", "x", "y"]))
  rule = Rule.same_key_up_to(words(["S", "S", "S", "", ""]), 2, split_by: further)
  expect Plan.skipping_oversized(5, [rule]).1 == [OversizedGroup { rule: 0, items: [0, 1, 2] }]
}

test "a pair comes under the first rule that produces it, at any of its values" {
  surnames = ["Adams Young", "Baker", "Moss Moss", "Zane Young", ""]
  same = Rule.same_key(words(surnames))
  near = Rule.window(Order.by_each(surnames, text => text.words().list()), 2)
  expect in_any_order(Plan.new(5, [same, near])) == "0-1/1 0-2/1 0-3/0 1-2/1"
  expect in_any_order(Plan.new(5, [near, same])) == "0-1/0 0-2/0 0-3/0 1-2/0"
}

test "a saved piece runs on a plan whose values were reordered or repeated" {
  plan = same_phone(["A B", "B A", "B C", "C C", ""])
  again = same_phone(["B A B", "A B", "C B", "C", ""])
  found = plan.pieces(3).map(piece => plan.run(piece).list())
  expect found.map(part => part.size) == [2, 1, 1]
  expect plan.pieces(3).map(piece => again.run(json.decode<Piece>(json.encode(piece))).list())
    == found
}

test "a list is still one value for `by`" {
  lists: List<List<Int>> = [[1, 2], [2, 1], [1, 2], [], []]
  expect in_any_order(Plan.new(5, [Rule.same_key(Grouping.by(lists, list => list))]))
    == "0-2/0 3-4/0"
}

type Contact = phone(Int) | email(Text)

test "the values needn't be sortable, and their list is computed once for each item" {
  contacts: List<List<Contact>> = [[:phone(1), :email("a")], [:email("a")], [:phone(2)]]
  var seen = List<Int>()
  key = Grouping.by_each([0, 1, 2], index => {
    seen.push(index)
    contacts[index]
  })

  expect in_any_order(Plan.new(3, [Rule.same_key(key)])) == "0-1/0" and seen == [0, 1, 2]
}

fn numbers(text: Str) -> List<Int> { text.words().map(number_in) }

test "a list's failure reaches the caller" {
  expect Grouping.by_each(["1 2", "3 x"], numbers) fails NotANumber {}
  expect Order.by_each(["1 2", "3 x"], numbers) fails NotANumber {}
}

const person_count = 2000

// Records 2n and 2n + 1 are one person's. Each has up to three phones, and they have one in common.
fn phone_lists() -> List<List<Int>> {
  var rng = random.new(1)
  List.filled_by(person_count * 2, record => {
    first = record / 2 * 4
    var phones = List.filled_by(rng.below(3), _ => first + 1 + rng.below(3)) + [first]
    rng.shuffle(edit phones)
    phones
  })
}

test "one rule finds each duplicate once, wherever its common phones are listed" {
  records = phone_lists()
  plan = Plan.new(records.size, [Rule.same_key(Grouping.by_each(records, phones => phones))])
  expect plan.pairs().map(pair => (Int(pair.first), Int(pair.second)))
    == List.filled_by(person_count, person => (person * 2, person * 2 + 1))
}
