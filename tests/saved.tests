import bytes
import codec
import json
import pairs { Grouping, Order, Pair, Piece, Plan, Rule, WrongPlan }
import ./helpers { email_plan, plan_for }
import ./model { Items, ModelRules }

fn plan_of(words: [Str], window: pairs.WindowSize = 2) -> Plan {
  Plan.new(words.size, [
    Rule.same_key(Grouping.by(words, word => word.size)),
    Rule.window(Order.by(words, word => word), window),
  ])
}

const fruit = ["fig", "pear", "plum", "yam", "lime"]

test "a saved piece runs on a plan that's made again" (items: Items, rules: ModelRules) {
  plan = plan_for(items, rules)
  again = plan_for(items, rules)
  for piece in plan.pieces(3) {
    expect bytes.try_decode<Piece>(bytes.encode(piece)) == piece
    expect again.run(json.decode<Piece>(json.encode(piece))).list() == plan.run(piece).list()
  }
}

test "a single run can be saved after every pair, and resumed" (items: Items, rules: ModelRules) {
  plan = plan_for(items, rules)
  var run = plan.pairs(), left = plan.pairs().list()
  while run.next() is some(pair) {
    expect left.remove(0) == pair
    expect plan.run(json.decode<Piece>(json.encode(run.rest))).list() == left
  }

  expect left.is_empty() and plan.run(run.rest).count() == 0
}

// If this fails, the pieces that users have saved may no longer mean what they did.
test "a piece's saved form stays the same" {
  plan = plan_of(fruit)
  saved = `{"plan":"9dGUT8BbrSo=","from":{"rule":0,"row":3,"column":0},`
    + `"to":{"rule":2,"row":0,"column":0},"checksum":"aucoeQnG0nQ="}`
  expect json.encode(plan.pieces(2)[1]) == saved
  expect plan.run(json.decode<Piece>(saved)).map(pair => (pair.first, pair.second))
    == [(2, 4), (0, 4), (2, 3)]
}

test "a piece that was saved without a checksum isn't read" {
  as_json = `{"plan":"9dGUT8BbrSo=","from":{"rule":0,"row":3,"column":0},`
    + `"to":{"rule":2,"row":0,"column":0}}`
  as_bytes = "83610ab815d97083df277559fdbc00000283df277559fdbc00030048f5d1944fc05bad2a"
  expect json.try_decode<Piece>(as_json) is none
  expect bytes.try_decode<Piece>(try codec.from_hex(as_bytes)) is none
}

test "a piece is refused once the items or the rules have changed" {
  piece = plan_of(fruit).pieces(2)[1]
  expect plan_of(fruit, window: 3).run(piece) fails WrongPlan {}
  expect plan_of(fruit.reversed()).run(piece) fails WrongPlan {}
  expect plan_of(fruit[..4]).run(piece) fails WrongPlan {}
  expect plan_of(["fig", "pear", "plum", "yam", "lemon"]).run(piece) fails WrongPlan {}
  expect Plan.new(fruit.size, []).run(piece) fails WrongPlan {}
}

test "a change at the start of a large plan is noticed" {
  var numbers = List.filled_by(2000, index => index)
  piece = Plan.new(2000, [Rule.window(Order.by(numbers, number => number), 2)]).pieces(1)[0]
  numbers.swap(0, 1)
  changed = Plan.new(2000, [Rule.window(Order.by(numbers, number => number), 2)])
  expect changed.run(piece) fails WrongPlan {}
}

const long_size = 600
const long_rule_count = 4

// Windows over the list in its own order, except that one rule has two items swapped.
fn long_plan(changed_rule: Size, a: Size, b: Size) -> Plan {
  Plan.new(long_size, List.filled_by(long_rule_count, rule => {
    var numbers = List.filled_by(long_size, index => index)
    if rule == changed_rule { numbers.swap(a, b) }
    Rule.window(Order.by(numbers, number => number), rule + 2)
  }))
}

// Items that are 256 apart have indexes with the same low byte.
test "a change is noticed in any rule of a large plan, and at either end" {
  (rule, distance) = (each(0..long_rule_count), each(1, 256))
  first = each(0, long_size / 2, long_size - 1 - distance)
  piece = long_plan(rule, first, first).pieces(1)[0]
  expect long_plan(rule, first, first + distance).run(piece) fails WrongPlan {}
}

test "a saved piece that has lost a field isn't read" {
  saved = json.encode(plan_of(fruit).pieces(2)[1])
  field = each("plan", "from", "to", "rule", "row", "column", "checksum")
  expect json.try_decode<Piece>(saved.replace(field, "other")) is none
}

// Every plan of three items, under two rules. Many differ only in an item, a reach or a rule's
// place.
fn small_plans() -> List<Plan> {
  var rules = List<Rule>()
  for word in ["___", "aa_", "a_a", "_aa", "aaa", "abc", "bac", "cba"] {
    keys = word.bytes.map(letter => if letter == '_' { none } else { letter })
    rules.push(Rule.same_key(Grouping.by(keys, key => key)))
    for size in [2, 3] { rules.push(Rule.window(Order.by(keys, key => key), size)) }
  }

  rules.flat_map(first => rules.map(second => Plan.new(3, [first, second])))
}

test "a plan that accepts another's piece yields the same pairs for it" {
  plans = small_plans()
  for source in plans {
    for piece in source.pieces(2) {
      expected = source.run(piece).list()
      for plan in plans {
        run = plan.run(piece) catch WrongPlan {} { continue }
        expect run.list() == expected
      }
    }
  }
}

const refusal =
  "the piece is from a plan with different items, different rules or another number of old items"

test "a refusal says that the piece is from another plan" {
  expect plan_of(fruit[..4]).run(plan_of(fruit).pieces(1)[0]) fails e and "{e}" == refusal
}

test "a plan of other items accepts a piece if it has the same pairs of indexes" {
  saved = json.encode(email_plan(["A", "A", "B"]).pieces(1)[0])
  expect email_plan(["C", "C", "D"]).run(json.decode<Piece>(saved)).list()
    == [Pair { first: 0, second: 1, rule: 0 }]
}

test "another number of old items is refused with the same message as other items" {
  piece = email_plan(["A", "A", "A"], old_count: 2).pieces(1)[0]
  plan = each(email_plan(["A", "A", "A"], old_count: 3), email_plan(["A", "A", "B"], old_count: 2))
  expect plan.run(piece) fails e and "{e}" == refusal
}

// Each thing that a plan is made from, and the words that would send a user to it.
table Input | words: Str {
  items     | "different items"
  rules     | "rules"
  old_count | "number of old items"
}

test "whichever of a plan's inputs differs, a refusal names it" (
  items: Items,
  rules: ModelRules,
  other_items: Items,
  other_rules: ModelRules,
  cut: Size,
) {
  (changed, old_count) = (each(Input.all), cut % (min(items.size, other_items.size) + 1))
  plan = match changed {
    :items => plan_for(other_items, rules, old_count)
    :rules => plan_for(items, other_rules, old_count)
    :old_count => plan_for(items, rules, (old_count + 1) % (items.size + 1))
  }

  _ = plan.run(plan_for(items, rules, old_count).pieces(1)[0]) catch e {
    expect "{e}".contains(changed.words)
    return
  }
}
