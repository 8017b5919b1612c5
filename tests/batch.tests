// These tests make plans in which the first few items are old.
import json
import pairs { Grouping, Order, Oversized, OversizedGroup, Pair, Piece, Plan, Rule, WrongPlan }
import ./helpers {
  by_items, email_plan, in_any_order, piece_sizes, plan_and_skipped, plan_for, strict_plan_for,
}
import ./model { Items, ModelRules }

const emails = ["A", "A", "B", "A", "B", "A"]

test "only the pairs that have a new item are yielded, counted and cut" {
  plan = email_plan(emails, old_count: 3)
  expect in_any_order(plan) == "0-3/0 0-5/0 1-3/0 1-5/0 2-4/0 3-5/0"
  expect plan.count() == 6 and piece_sizes(plan, 4) == [2, 2, 1, 1]

  again = email_plan(emails, old_count: 3)
  for piece in plan.pieces(4) {
    expect again.run(json.decode<Piece>(json.encode(piece))).list() == plan.run(piece).list()
  }
}

test "none of the items may be old, or all of them" {
  expect in_any_order(email_plan(emails, old_count: 0))
    == "0-1/0 0-3/0 0-5/0 1-3/0 1-5/0 2-4/0 3-5/0"

  plan = email_plan(emails, old_count: 6)
  expect in_any_order(plan) == "" and plan.count() == 0 and piece_sizes(plan, 3) == [0, 0, 0]
}

test "a piece is refused by a plan with another number of old items" {
  (cut_at, run_at) = (each(0..=6), each(0..=6))
  piece = email_plan(emails, cut_at).pieces(2)[0]
  if cut_at == run_at {
    expect email_plan(emails, run_at).run(piece) succeeds
  } else {
    expect email_plan(emails, run_at).run(piece) fails WrongPlan {}
  }
}

test "old items take room in a window" {
  order = Order.by(["Adams", "Baker", "Moss", "Young", "Clark"], surname => surname)
  expect in_any_order(Plan.new(5, [Rule.window(order, 2)], old_count: 4)) == "1-4/0 2-4/0"
  expect in_any_order(Plan.new(5, [Rule.window(order, 3)], old_count: 4))
    == "0-4/0 1-4/0 2-4/0 3-4/0"
}

test "old items count toward a group's limit" {
  town = Grouping.by(["York", "York", "Leeds", "York", "Leeds"], name => name)
  rules = [Rule.same_key_up_to(town, 2)]
  york = OversizedGroup { rule: 0, items: [0, 1, 3] }
  expect Plan.new(5, rules, old_count: 3) fails Oversized { groups } and groups == [york]

  (plan, skipped) = Plan.skipping_oversized(5, rules, old_count: 3)
  expect in_any_order(plan) == "2-4/0" and skipped == [york]
}

test "only a whole plan pairs the old items that a removal brings into a window" {
  rule = Rule.window(Order.by(["Adams", "Clark", "Baker"], surname => surname), 2)
  expect in_any_order(Plan.new(3, [rule])) == "0-2/0 1-2/0"

  without_baker = Rule.window(Order.by(["Adams", "Clark"], surname => surname), 2)
  expect in_any_order(Plan.new(2, [without_baker], old_count: 2)) == ""
  expect in_any_order(Plan.new(2, [without_baker])) == "0-1/0"
}

test "only a whole plan pairs the old items of a group that a removal makes fit" {
  rule = Rule.same_key_up_to(Grouping.by(["York"; 3], town => town), 2)
  expect in_any_order(Plan.skipping_oversized(3, [rule]).0) == ""

  one_fewer = Rule.same_key_up_to(Grouping.by(["York"; 2], town => town), 2)
  expect in_any_order(Plan.new(2, [one_fewer], old_count: 2)) == ""
  expect in_any_order(Plan.new(2, [one_fewer])) == "0-1/0"
}

test "a pair with a new item comes once, under its first rule, however many values it shares" {
  phones: List<List<Text>> = [["A", "B"], ["B", "A"], ["C"], ["B", "A"]]
  rules = [
    Rule.same_key(Grouping.by_each(phones, values => values)),
    Rule.window(Order.by(["Adams", "Baker", "Moss", "Clark"], surname => surname), 2),
  ]
  expect in_any_order(Plan.new(4, rules, old_count: 3)) == "0-3/0 1-3/0 2-3/1"
}

test "a batch has the model's pairs, in the whole plan's order, and the same oversized groups" (
  items: Items,
  rules: ModelRules,
  cut: Size,
) {
  old_count = cut % (items.size + 1)
  (whole, all_skipped) = plan_and_skipped(items, rules)
  (plan, skipped) = plan_and_skipped(items, rules, old_count)
  found = plan.pairs().list()
  expect by_items(found) == model.expected_pairs(items, rules, old_count)
  expect found == whole.pairs().filter(pair => pair.second >= old_count)
  expect skipped == all_skipped

  if skipped.is_empty() {
    expect strict_plan_for(items, rules, old_count).pairs().list() == found
  } else {
    expect strict_plan_for(items, rules, old_count) fails Oversized { groups } and groups == skipped
  }
}

test "a batch's pieces are even, and can be saved after every pair" (
  items: Items,
  rules: ModelRules,
  cut: Size,
) {
  (old_count, count) = (cut % (items.size + 1), each(1, 3, 20))
  plan = plan_for(items, rules, old_count)
  var found = List<Pair>()
  for piece in plan.pieces(count) {
    var run = plan.run(piece)
    while run.next() is some(pair) {
      found.push(pair)
      run = plan.run(json.decode<Piece>(json.encode(run.rest)))
    }
  }

  total = found.size
  expect found == plan.pairs().list() and plan.count() == total
  expect piece_sizes(plan, count)
    == List.filled_by(count, at => total / count + Int(at < total % count))
}

// Each night's rules see only the items so far, so its groups and windows differ from the last's.
test "a batch each night misses no pair of the final list, and repeats none" (
  items: Items,
  rules: ModelRules,
) {
  per_night = each(1, 5)
  var compared = Set<(Int, Int)>(), old_count = 0
  while old_count < items.size {
    so_far = items.first_items(old_count + per_night)
    plan = plan_for(so_far, rules, old_count)
    for pair in plan.pairs() { expect compared.add((pair.first, pair.second)) }
    old_count = so_far.size
  }

  expect model.expected_pairs(items, rules).all(pair => compared.has((pair.first, pair.second)))
}

// Each rule, further key and item that a plan lists as set apart.
fn apart(plan: Plan) -> List<(Size, Size, Size)> {
  plan.set_apart.flat_map(entry => entry.items.map(item => (entry.rule, entry.further_key, item)))
}

test "a batch sets apart the model's items, and the same new ones as the whole plan" (
  items: Items,
  rules: ModelRules,
  cut: Size,
) {
  old_count = cut % (items.size + 1)
  whole = plan_for(items, rules)
  (plan, skipped) = plan_and_skipped(items, rules, old_count)
  expect plan.set_apart == model.expected_set_apart(items, rules, old_count)
  expect apart(plan).filter(row => row.2 >= old_count)
    == apart(whole).filter(row => row.2 >= old_count)
  if skipped.is_empty() {
    expect strict_plan_for(items, rules, old_count).set_apart == plan.set_apart
  }
}
