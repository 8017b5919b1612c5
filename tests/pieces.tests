import pairs { Grouping, Order, Pair, Plan, Rule }
import parallel
import random
import ./helpers { by_items, email_plan, piece_sizes, plan_for }
import ./model { Items, ModelRules }

type Count = Int where 1 <= it <= 40

test "the pieces, end to end, are a single run" (items: Items, rules: ModelRules, count: Count) {
  plan = plan_for(items, rules)
  expect plan.pieces(count).flat_map(piece => plan.run(piece).list()) == plan.pairs().list()
}

test "the pieces are even" (items: Items, rules: ModelRules, count: Count) {
  plan = plan_for(items, rules)
  sizes = piece_sizes(plan, count)
  expect sizes.size == count
  expect (try sizes.max()) - (try sizes.min()) <= 1
  expect plan.count() == model.expected_pairs(items, rules).size
}

test "pieces can stop and resume in any order" (
  items: Items,
  rules: ModelRules,
  count: Count,
  seed: u64,
) {
  plan = plan_for(items, rules)
  var rng = random.new(seed), waiting = plan.pieces(count), found = List<Pair>()
  while not waiting.is_empty() {
    var run = plan.run(waiting.swap_remove(rng.below(waiting.size))), is_finished = false
    for _ in 0..rng.below(4) {
      if run.next() is some(pair) { found.push(pair) } else { is_finished = true }
    }

    if is_finished { expect plan.run(run.rest).count() == 0 } else { waiting.push(run.rest) }
  }

  expect by_items(found) == model.expected_pairs(items, rules)
}

// Items that all have one key, under a window and then under two rules that have every pair.
fn crowded_plan(size: Size) -> Plan {
  numbers = List.filled_by(size, index => index)
  everyone = Rule.same_key(Grouping.by(numbers, _ => true))
  Plan.new(size, [Rule.window(Order.by(numbers, number => -number), 20), everyone, everyone])
}

test "one large group is cut evenly, even where earlier rules have taken its pairs" {
  plan = crowded_plan(100)
  expect piece_sizes(plan, 4) == [1238, 1238, 1237, 1237]
}

test "pieces beyond the number of pairs are empty" {
  plan = crowded_plan(each(0..4))
  sizes = piece_sizes(plan, 5)
  expect sizes == List.filled_by(5, index => Int(index < plan.count()))
}

test "a plan can be cut into thousands of pieces, or more than it has pairs" {
  plan = crowded_plan(100)
  count = each(2000, 4949, 4950, 4951, 20_000)
  found = plan.pieces(count).map(piece => plan.run(piece).list())
  expect found.flatten() == plan.pairs().list()
  expect found.map(part => part.size)
    == List.filled_by(count, index => 4950 / count + Int(index < 4950 % count))
}

test "a plan with no pairs is cut into no pieces, or into empty ones" {
  plan = each(email_plan(["A", "A", "B"], old_count: 2), email_plan([], 0), Plan.new(3, []))
  expect plan.count() == 0
  expect plan.pieces(plan.count().ceil_div(1000)).is_empty()
  expect piece_sizes(plan, 3) == [0, 0, 0]
}

// Each batch is tried, down to the one in which every item is old.
test "any plan can be cut into as few pieces as will hold its pairs" (
  items: Items,
  rules: ModelRules,
  per_piece: Count,
) {
  for old_count in 0..=items.size {
    plan = plan_for(items, rules, old_count)
    found = plan.pieces(plan.count().ceil_div(per_piece)).map(piece => plan.run(piece).list())
    expect found.flatten() == plan.pairs().list()
    expect found.all(part => 1 <= part.size <= per_piece)
  }
}

test "pieces run at the same time on one plan" {
  plan = crowded_plan(200)
  found = parallel.map(plan.pieces(16), piece => plan.run(piece).list()).flatten()
  expect found == plan.pairs().list() and Set.of(found).size == 200 * 199 / 2
}

// Callers use this type for a number that they divide by, or to check one that they were given.
test "a PieceCount is never 0, so any plan can be cut into that many pieces" {
  expect pairs.PieceCount.of(0) is none
  count = try pairs.PieceCount.of(1)
  expect crowded_plan(each(0, 3)).pieces(count).size == 1
}
