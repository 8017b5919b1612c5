// The duplicates that a rule can miss with no report, and README.md's remedies for them.
import pairs { Grouping, Order, Plan, Rule }
import random
import ./helpers { in_run_order, plan_and_skipped }
import ./model { Field, Items, Limit, ModelRule, ModelRules }

fn near(surnames: [Text], size: pairs.WindowSize) -> Rule {
  Rule.window(Order.by(surnames, surname => surname), size)
}

fn same(surnames: [Text]) -> Rule { Rule.same_key(Grouping.by(surnames, surname => surname)) }

const smiths: List<Text> = List.filled(6, "Smith")

test "a new item meets only the last few of its ties in a window, and nothing is reported" {
  (plan, skipped) = Plan.skipping_oversized(6, [near(smiths, 3)], old_count: 5)
  expect in_run_order(plan) == "3-5/0 4-5/0"
  expect skipped.is_empty() and plan.set_apart.is_empty()
}

test "a rule on the same surname adds the ties that the window missed" {
  plan = Plan.new(6, [near(smiths, 3), same(smiths)], old_count: 5)
  expect in_run_order(plan) == "3-5/0 4-5/0 0-5/1 1-5/1 2-5/1"
}

const record_count = 20_000
const copy_count = 100

test "a window misses many copies of common surnames, and the same surname finds them all" {
  // The low numbers are the common surnames.
  var rng = random.new(1)
  checked = List.filled_by(record_count, _ => "surname {rng.below(1 + rng.below(2000))}")
  originals = List.filled_by(copy_count, _ => rng.below(record_count))
  surnames = checked + originals.map(original => checked[original])
  found = [[near(surnames, 10)].list(), [near(surnames, 10), same(surnames)].list()].map(rules => {
    plan = Plan.new(surnames.size, rules, old_count: record_count)
    plan.pairs().filter(pair => pair.first == originals[pair.second - record_count]).size
  })

  expect found[0] < copy_count * 3 / 4 and found[1] == copy_count
}

data Person { town: Text, year: Int, initial: Char }

// The last is a copy of the first, with its year mistyped.
const york = [
  Person { town: "York", year: 1980, initial: 'A' },
  Person { town: "York", year: 1950, initial: 'B' },
  Person { town: "York", year: 1908, initial: 'A' },
]

fn town_then(take further: Grouping) -> Rule {
  Rule.same_key_up_to(Grouping.by(york, person => person.town), 2, split_by: [further])
}

test "a mistyped further key parts two items, and they're in neither report" {
  by_year = town_then(Grouping.by(york, person => person.year))
  (plan, skipped) = Plan.skipping_oversized(3, [by_year], old_count: each(0, 2))
  expect in_run_order(plan) == "" and skipped.is_empty() and plan.set_apart.is_empty()
}

test "a second rule that's subdivided by something else pairs them" {
  by_year = town_then(Grouping.by(york, person => person.year))
  by_initial = town_then(Grouping.by(york, person => person.initial))
  expect in_run_order(Plan.new(3, [by_year, by_initial], old_count: each(0, 2))) == "0-2/1"
}

// This doesn't ask the model. Whatever the earlier rules miss, a remedy after them makes up for it.
test "after any rules, a remedy pairs or reports every two items that share its keys" (
  items: Items,
  earlier: ModelRules,
  field: Field,
  limit: Limit,
  further: Field,
  cut: Size,
) {
  old_count = cut % (items.size + 1)
  (remedy, keys) = each(
    (ModelRule.same_key(field), [field, field]),
    (ModelRule.limited(field, limit, [further]), [field, further]),
  )
  (plan, skipped) = plan_and_skipped(items, earlier + [remedy], old_count)
  found = Set.of(plan.pairs().map(pair => (Int(pair.first), Int(pair.second))))
  reported = skipped.filter(group => group.rule == earlier.size)
  for second in old_count..items.size {
    for first in 0..second {
      if keys.all(key => items[first].values(key).has_any(items[second].values(key))) {
        expect found.has((first, second))
          or reported.any(group => group.items.has(first) and group.items.has(second))
      }
    }
  }
}
