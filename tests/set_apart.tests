import pairs { Grouping, Oversized, OversizedGroup, Plan, Rule, SetApart }
import random
import ./helpers { in_run_order }

data Person { town: Text, year: Int? = none, initial: Char? = none }

fn town(people: [Person]) -> Grouping { Grouping.by(people, person => person.town) }
fn year(people: [Person]) -> Grouping { Grouping.by(people, person => person.year) }
fn initial(people: [Person]) -> Grouping { Grouping.by(people, person => person.initial) }

fn town_then_year(people: [Person], max_group: pairs.GroupSize) -> Rule {
  Rule.same_key_up_to(town(people), max_group, split_by: [year(people)])
}

const york = [
  Person { town: "York", year: 1980 },
  Person { town: "York" },
  Person { town: "York", year: 1975 },
  Person { town: "York", year: 1975 },
]

test "an item that lacks the key that subdivides its group is set apart" {
  plan = Plan.new(4, [town_then_year(york, 3)])
  expect in_run_order(plan) == "2-3/0"
  expect plan.set_apart == [SetApart { rule: 0, further_key: 0, items: [1] }]
}

test "a group that fits sets nothing apart" {
  plan = Plan.new(4, [town_then_year(york, 4)])
  expect in_run_order(plan) == "0-1/0 0-2/0 0-3/0 1-2/0 1-3/0 2-3/0"
  expect plan.set_apart.is_empty()
}

test "an item is set apart even if another rule has all its pairs" {
  plan = Plan.new(4, [Rule.same_key(town(york)), town_then_year(york, 3)])
  expect in_run_order(plan) == "0-1/0 0-2/0 0-3/0 1-2/0 1-3/0 2-3/0"
  expect plan.set_apart == [SetApart { rule: 1, further_key: 0, items: [1] }]
}

test "a further key that the whole group lacks sets nothing apart" {
  people = [
    Person { town: "York", initial: 'A' },
    Person { town: "York", initial: 'A' },
    Person { town: "York" },
    Person { town: "York", initial: 'B' },
  ]
  plan = Plan.new(4, [Rule.same_key_up_to(town(people), 2, [year(people), initial(people)])])
  expect in_run_order(plan) == "0-1/0"
  expect plan.set_apart == [SetApart { rule: 0, further_key: 1, items: [2] }]
}

test "one entry covers all of a rule's groups, and its items may be in an oversized one too" {
  people = [
    Person { town: "York" },
    Person { town: "York" },
    Person { town: "York" },
    Person { town: "York", year: 1980 },
    Person { town: "Leeds" },
    Person { town: "Leeds", year: 1975 },
    Person { town: "Leeds", year: 1975 },
    Person { town: "Hull" },
    Person { town: "Hull", year: 1990 },
  ]
  rules = [town_then_year(people, 2)]
  oversized = OversizedGroup { rule: 0, items: [0, 1, 2] }
  expect Plan.new(9, rules) fails Oversized { groups } and groups == [oversized]

  (plan, skipped) = Plan.skipping_oversized(9, rules)
  expect in_run_order(plan) == "5-6/0 7-8/0" and skipped == [oversized]
  expect plan.set_apart == [SetApart { rule: 0, further_key: 0, items: [0, 1, 2, 4] }]
}

test "a group's oversized parts are reported together, with its blanks first" {
  people = [
    Person { town: "York", year: 1980 },
    Person { town: "Leeds", year: 1975 },
    Person { town: "Leeds", year: 1975 },
    Person { town: "York" },
    Person { town: "York", year: 1980 },
    Person { town: "York" },
  ]
  (plan, skipped) = Plan.skipping_oversized(6, [town_then_year(people, 1)])
  expect in_run_order(plan) == ""
  expect skipped.map(group => group.items) == [[3, 5], [0, 4], [1, 2]]
  expect plan.set_apart == [SetApart { rule: 0, further_key: 0, items: [3, 5] }]
}

fn batch_plan(people: [Person], old_count: Size) -> Plan {
  Plan.new(people.size, [town_then_year(people, 2)], old_count)
}

test "a batch leaves out an old item that's only parted from old ones, and an empty entry" {
  people = [
    Person { town: "York" },
    Person { town: "York", year: 1980 },
    Person { town: "York", year: 1975 },
    Person { town: "Leeds", year: 1990 },
    Person { town: "Leeds", year: 1991 },
    Person { town: "Leeds" },
    Person { town: "Leeds", year: 1990 },
  ]
  expect in_run_order(batch_plan(people, 5)) == "3-6/0"
  expect batch_plan(people, 5).set_apart == [SetApart { rule: 0, further_key: 0, items: [5] }]
  expect batch_plan(people, 0).set_apart == [SetApart { rule: 0, further_key: 0, items: [0, 5] }]
  expect batch_plan(people, 7).set_apart.is_empty()
}

// Last night York fitted, so item 1 has never been listed. Item 2 may be its duplicate.
test "an old item is listed if its blank parts it from a new one" {
  expect batch_plan(york[..2], 0).set_apart.is_empty()

  plan = batch_plan(york[..3], 2)
  expect in_run_order(plan) == ""
  expect plan.set_apart == [SetApart { rule: 0, further_key: 0, items: [1] }]
}

test "the old item's entry is the only sign, so filtering out old items hides a missed duplicate" {
  people = [
    Person { town: "York" },
    Person { town: "York", year: 1975 },
    Person { town: "York", year: 1980 },
  ]
  plan = batch_plan(people, 2)
  expect in_run_order(plan) == ""
  expect plan.set_apart == [SetApart { rule: 0, further_key: 0, items: [0] }]
  expect plan.set_apart[0].items.filter(item => item >= plan.old_count).is_empty()
}

test "a new item that lacks the key too is listed, and paired with the old one, which isn't" {
  plan = batch_plan(york + [Person { town: "York" }], 4)
  expect in_run_order(plan) == "1-4/0"
  expect plan.set_apart == [SetApart { rule: 0, further_key: 0, items: [4] }]
}

const person_count = 2000

// Records 2n and 2n + 1 are one person's. A tenth of the records have no year.
fn duplicated_people() -> List<Person> {
  var rng = random.new(1), records = List<Person>()
  for _ in 0..person_count {
    person = Person {
      town: "town {rng.below(4)}",
      year: 1940 + rng.below(60),
      initial: Char(u8('A') + u8(rng.below(26))),
    }

    for _ in 0..2 {
      records.push(if rng.below(10) == 0 { Person { ..person, year: none } } else { person })
    }
  }

  records
}

fn duplicates_found(plan: Plan) -> Int {
  plan.pairs().filter(pair => pair.first / 2 == pair.second / 2).size
}

test "the records that lose their duplicates in crowded towns are reported" {
  records = duplicated_people()
  plan = Plan.new(records.size, [town_then_year(records, 200)])
  expect duplicates_found(plan) < person_count

  blank = List<Size>.filled_by(records.size, at => at).filter(at => records[at].year is none)
  expect plan.set_apart == [SetApart { rule: 0, further_key: 0, items: blank }]
}

test "in crowded towns, a small batch lists the old blanks again each night" {
  records = duplicated_people()
  size = each(records.size - 80, records.size - 40, records.size)
  so_far = records[..size]
  plan = Plan.new(size, [town_then_year(so_far, 200)], old_count: size - 40)
  blank = List<Size>.filled_by(size, at => at).filter(at => so_far[at].year is none)
  expect plan.set_apart == [SetApart { rule: 0, further_key: 0, items: blank }]
}

test "a second rule that's subdivided by something else finds those duplicates" {
  records = duplicated_people()
  by_initial = Rule.same_key_up_to(town(records), 200, split_by: [initial(records)])
  plan = Plan.new(records.size, [town_then_year(records, 200), by_initial])
  expect duplicates_found(plan) == person_count
}
