import pairs { Grouping, Order, Plan, Rule }
import sim
import tasks
import ./helpers { piece_sizes }

const item_count = 1500
const pair_count = item_count * (item_count - 1) / 2

// This is less than a byte for each pair.
const limits = tasks.Limits { memory: 1_000_000 }

// Each kind of rule produces about half of all the pairs or more, and together they have them all.
fn crowded_plan(old_count: Size = 0) -> Plan {
  numbers = List.filled_by(item_count, index => index)
  everyone = Grouping.by(numbers, _ => true)
  parity = Grouping.by(numbers, number => number % 2)
  Plan.new(
    item_count,
    [
      Rule.same_key_up_to(everyone, item_count / 2, split_by: [parity]),
      Rule.window(Order.by(numbers, number => number), item_count / 2),
      Rule.same_key(everyone),
    ],
    old_count,
  )
}

// Makes the plan within the limits, and finds its number of pairs in each of the three ways.
fn expect_pairs_within_limits(expected: Int, make_plan: fn() -> Plan) {
  totals = tasks.isolated(limits, () => {
    plan = make_plan()
    (plan.count(), plan.pairs().count(), piece_sizes(plan, 7).sum())
  })

  expect totals == (expected, expected, expected)
}

test "planning, counting, cutting and running take less than a byte for each pair" {
  expect_pairs_within_limits(pair_count, () => crowded_plan())
}

test "a batch takes less than a byte for each pair too" {
  old_count = each(1, 500)
  old_pair_count = old_count * (old_count - 1) / 2
  expect_pairs_within_limits(pair_count - old_pair_count, () => crowded_plan(old_count))
}

test "the same limit stops a caller who keeps the pairs" {
  sim.allow_panics(1)
  expect tasks.isolated(limits, () => crowded_plan().pairs().list().size) fails tasks.StopReport {
    reason: :memory,
    ..,
  }
}

// Each item has two of three values, so every two items have one in common, and many have both.
test "several values take less than a byte for each pair too" {
  expect_pairs_within_limits(pair_count, () => {
    numbers = List.filled_by(item_count, index => index)
    Plan.new(item_count, [
      Rule.window(Order.by_each(numbers, number => [number, number + 1]), 100),
      Rule.same_key(Grouping.by_each(numbers, number => [number % 3, (number + 1) % 3])),
    ])
  })
}
