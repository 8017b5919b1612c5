import pairs { Grouping, Order, Oversized, OversizedGroup, Pair, Plan, Rule }
import random
import ./helpers {
  NotANumber, expect_long_list_agrees, in_run_order, number_in, plan_and_skipped, plan_for,
  sorted_pairs, strict_plan_for,
}
import ./model { Item, Items, ModelRule, ModelRules, Value }

test "a run yields the model's pairs, each once" (items: Items, rules: ModelRules) {
  plan = plan_for(items, rules)
  expect sorted_pairs(plan) == model.expected_pairs(items, rules)
}

test "the model's skipped groups are reported, each once" (items: Items, rules: ModelRules) {
  (_, groups) = plan_and_skipped(items, rules)
  expect groups.sorted_by(group => (group.rule, group.items[..]))
    == model.expected_skipped(items, rules)

  if groups.is_empty() {
    expect strict_plan_for(items, rules) succeeds
  } else {
    expect strict_plan_for(items, rules) fails Oversized { groups: refused } and refused == groups
  }
}

test "a plan sets apart the model's items, however it's made" (items: Items, rules: ModelRules) {
  expected = model.expected_set_apart(items, rules)
  (plan, skipped) = plan_and_skipped(items, rules)
  expect plan.set_apart == expected
  if skipped.is_empty() { expect strict_plan_for(items, rules).set_apart == expected }
}

// This doesn't ask the model, or look at any group's size.
test "two items with a key and no conflicting further key are paired or reported" (
  items: Items,
  field: model.Field,
  limit: model.Limit,
  further: model.Fields,
  cut: Size,
) {
  old_count = each(0, cut % (items.size + 1))
  (plan, skipped) = plan_and_skipped(items, [:limited(field, limit, further)], old_count)
  found = Set.of(plan.pairs().list())
  for second, b in items {
    if second < old_count { continue }
    for first, a in items[..second] {
      if not a.values(field).has_any(b.values(field)) { continue }
      if found.has(Pair { first, second, rule: 0 }) { continue }
      key = further.find_where(next => are_parted(a.values(next), b.values(next))) else {
        expect skipped.any(group => group.items.has(first) and group.items.has(second))
        continue
      }

      for item in [first, second] {
        if items[item].values(further[key]).is_empty() {
          expect plan.set_apart.any(entry => entry.further_key == key and entry.items.has(item))
        }
      }
    }
  }
}

fn are_parted(a: Set<Int>, b: Set<Int>) -> Bool { a != b and not a.has_any(b) }

fn random_value(edit rng: random.Rng) -> Value? { Value.of(rng.below(4)) }

test "a longer list agrees with the model under every kind of rule" {
  var rng = random.new(each(0..6))
  items = List.filled_by(90, _ => Item {
    fields: [random_value(edit rng), random_value(edit rng), random_value(edit rng)],
  })

  rules: List<ModelRule> = [
    :limited(0, 2, [1, 2]),
    :window(1, 4),
    :limited(2, 5, [0, 1]),
    :same_key(1),
  ]
  expect_long_list_agrees(items, rules, old_count: each(0, 80))
}

// A rule's key here is one letter of a word, and "_" is a missing key.
fn letter(words: [Str], at: Size) -> Grouping {
  Grouping.by(words, word => if word[at] == '_' { none } else { word[at] })
}

test "a pair that shares two keys comes once, under the first" {
  words = ["ax", "ax", "bx", "by"]
  plan = Plan.new(4, [Rule.same_key(letter(words, 0)), Rule.same_key(letter(words, 1))])
  expect in_run_order(plan) == "0-1/0 2-3/0 0-2/1 1-2/1"
}

test "items without a key don't share one" {
  expect in_run_order(Plan.new(4, [Rule.same_key(letter(["_", "a", "_", "a"], 0))])) == "1-3/0"
}

test "there are no pairs without two items and a rule" {
  expect in_run_order(Plan.new(0, [Rule.same_key(letter([], 0))])) == ""
  expect in_run_order(Plan.new(1, [Rule.same_key(letter(["a"], 0))])) == ""
  expect in_run_order(Plan.new(2, [])) == ""
}

data Person { name: Text, year: Int }

test "a key can borrow from its item, be a tuple, or never be missing" {
  people = [Person { name: "Ann", year: 1 }, Person { name: "Ann", year: 2 }]
  both = Rule.same_key(Grouping.by(people, person => (person.name[..], person.year)))
  name = Rule.same_key(Grouping.by(people, person => person.name[..]))
  expect Plan.new(2, [both, name]).pairs().list() == [Pair { first: 0, second: 1, rule: 1 }]
}

test "a key is computed once for each item" {
  numbers = List.filled_by(50, index => index)
  var grouped = List<Int>(), ordered = List<Int>()
  _ = Grouping.by(numbers, number => {
    grouped.push(number)
    number % 3
  })

  _ = Order.by(numbers, number => {
    ordered.push(number)
    number % 3
  })

  expect grouped == numbers and ordered == numbers
}

test "a key's failure reaches the caller" {
  expect Grouping.by(["1", "x"], number_in) fails NotANumber {}
  expect Order.by(["1", "x"], number_in) fails NotANumber {}
}

fn window(words: [Str], size: pairs.WindowSize) -> Rule {
  Rule.window(Order.by(words, word => if word == "_" { none } else { word }), size)
}

test "a window pairs neighbors in the sort" {
  words = ["d", "b", "a", "c"]
  expect in_run_order(Plan.new(4, [window(words, 2)])) == "1-2/0 1-3/0 0-3/0"
  expect in_run_order(Plan.new(4, [window(words, 3)])) == "1-2/0 2-3/0 1-3/0 0-1/0 0-3/0"
}

test "ties keep the list's order, and an item without a key takes no room in the window" {
  expect in_run_order(Plan.new(4, [window(["a", "_", "a", "a"], 2)])) == "0-2/0 2-3/0"
}

test "a window may be wider than the list" {
  expect in_run_order(Plan.new(3, [window(["a", "b", "c"], Int.max_value())]))
    == "0-1/0 0-2/0 1-2/0"
}

test "a key that's NaN sorts last, and doesn't upset the others" {
  order = Order.by([2.0, 0.0 / 0.0, 1.0, 3.0], number => number)
  expect in_run_order(Plan.new(4, [Rule.window(order, 2)])) == "0-2/0 0-3/0 1-3/0"
}

test "NaNs tie with each other, even inside a tuple, and so do the two zeros" {
  nan = 0.0 / 0.0
  numbers = [nan, 0.0, -nan, -0.0, 1.0 / 0.0, nan]
  alone = Order.by(numbers, number => number)
  in_tuple = Order.by(numbers, number => (true, number))
  expect in_run_order(Plan.new(6, [Rule.window(alone, 2)])) == "1-3/0 3-4/0 0-4/0 0-2/0 2-5/0"
  expect in_run_order(Plan.new(6, [Rule.window(in_tuple, 2)])) == "1-3/0 3-4/0 0-4/0 0-2/0 2-5/0"
}

// This is what `sort_by` does.
test "a tuple with a NaN in it sorts last, whatever its other parts are" {
  nan = 0.0 / 0.0
  order = Order.by([("Cy", nan), ("Ann", 60.0), ("Ann", nan), ("Bo", 70.0)], person => person)
  expect in_run_order(Plan.new(4, [Rule.window(order, 2)])) == "1-3/0 0-3/0 0-2/0"
}

test "a tuple with a missing part is still a key" {
  people: List<(Int, Text?)> = [(1980, none), (1980, none), (1980, "ann@example.com")]
  expect in_run_order(Plan.new(3, [Rule.same_key(Grouping.by(people, person => person))]))
    == "0-1/0"
}

data Address { zip: Text? }
data Resident { address: Address? }

test "a none inside a some is a value, and matches the others" {
  no_zip = Resident { address: Address { zip: none } }
  people = [no_zip, no_zip, Resident { address: none }]
  nested = Grouping.by(people, person => person.address.map(address => address.zip))
  flat = Grouping.by(people, person => person.address?.zip)
  expect in_run_order(Plan.new(3, [Rule.same_key(nested)])) == "0-1/0"
  expect in_run_order(Plan.new(3, [Rule.same_key(flat)])) == ""
}

test "an empty text is a value, alone or in a list" {
  email = Grouping.by(["", "A", ""], text => text)
  expect in_run_order(Plan.new(3, [Rule.same_key(email)])) == "0-2/0"

  phones: List<List<Text>> = [["1", ""], ["2", ""], []]
  expect in_run_order(Plan.new(3, [Rule.same_key(Grouping.by_each(phones, list => list))]))
    == "0-1/0"
}

test "texts are compared as they're given, and capitals sort first" {
  surnames = ["adams", "Baker", "Zane", "Adams"]
  expect in_run_order(Plan.new(4, [Rule.same_key(Grouping.by(surnames, surname => surname))])) == ""
  expect in_run_order(Plan.new(4, [window(surnames, 2)])) == "1-3/0 1-2/0 0-2/0"
}

test "a group at the limit is paired, and one over it is reported" {
  words = ["a", "b", "a", "b", "b"]
  (plan, skipped) = Plan.skipping_oversized(5, [Rule.same_key_up_to(letter(words, 0), 2)])
  expect in_run_order(plan) == "0-2/0"
  expect skipped == [OversizedGroup { rule: 0, items: [1, 3, 4] }]
}

test "a later rule yields a pair that an earlier one skipped" {
  words = ["ax", "ax", "ay"]
  rules = [Rule.same_key_up_to(letter(words, 0), 2), Rule.same_key(letter(words, 1))]
  expect in_run_order(Plan.skipping_oversized(3, rules).0) == "0-1/1"
}

test "a refusal names the limit and the largest group" {
  words = ["a", "a", "b", "b", "b"]
  expect Plan.new(5, [window(words, 2), Rule.same_key_up_to(letter(words, 0), 1)]) fails e
    and "{e}" == "max_group is exceeded by 2 groups, and the largest has 3 items, under rule 1"
}

test "a refusal of one group speaks of one" {
  expect Plan.new(3, [Rule.same_key_up_to(Grouping.by(["York"; 3], town => town), 2)]) fails e
    and "{e}" == "max_group is exceeded by 1 group, and the largest has 3 items, under rule 0"
}

fn subdividing(words: [Str], max_group: pairs.GroupSize) -> Rule {
  Rule.same_key_up_to(letter(words, 0), max_group, split_by: [letter(words, 1), letter(words, 2)])
}

test "only a group that's too large is subdivided, and only until it fits" {
  words = ["axp", "ayq", "bxp", "bxq", "byp", "byp", "byq", "bzp"]
  expect in_run_order(Plan.new(8, [subdividing(words, 2)])) == "0-1/0 2-3/0 4-5/0"
}

test "a part that's still too large after the last key is reported" {
  words = ["axp", "axq", "axp", "axp", "axq"]
  (plan, skipped) = Plan.skipping_oversized(5, [subdividing(words, 2)])
  expect in_run_order(plan) == "1-4/0"
  expect skipped == [OversizedGroup { rule: 0, items: [0, 2, 3] }]
}

test "items that lack a further key stay together, and aren't dropped" {
  expect in_run_order(Plan.new(3, [subdividing(["a__", "axp", "a__"], 2)])) == "0-2/0"

  (_, skipped) = Plan.skipping_oversized(3, [subdividing(["a__", "a__", "a__"], 2)])
  expect skipped == [OversizedGroup { rule: 0, items: [0, 1, 2] }]
}

test "a later rule yields a pair that subdividing parted" {
  words = ["axp", "ayp", "ayq"]
  plan = Plan.new(3, [subdividing(words, 2), Rule.same_key(letter(words, 0))])
  expect in_run_order(plan) == "1-2/0 0-1/1 0-2/1"
}
