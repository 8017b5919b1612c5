// Users keep pieces from one version of the package to the next. If one of these tests fails, those
// pieces may no longer run.
import json
import pairs { Grouping, Order, Plan, Rule }
import random
import xxh

const item_count = 60
const single_checksum = 3596409396134655058

// All that a caller can see of a plan, in its order.
fn described(rules: [Rule], old_count: Size) -> Text {
  (plan, skipped) = Plan.skipping_oversized(item_count, rules, old_count)
  "{plan.pairs().list()} {skipped} {plan.set_apart} {json.encode(plan.pieces(5))}"
}

// Describes a hundred plans, each with every kind of rule, and returns a checksum of it all.
fn checksum(
  grouping: fn(edit random.Rng) -> Grouping,
  order: fn(edit random.Rng) -> Order,
  old_count: Size = 0,
) -> u64 {
  var rng = random.new(1), all = ""
  for _ in 0..100 {
    further = [grouping(edit rng), grouping(edit rng)]
    all.add(
      described(
        [
          Rule.same_key_up_to(grouping(edit rng), 1 + rng.below(6), further),
          Rule.window(order(edit rng), 2 + rng.below(4)),
          Rule.same_key(grouping(edit rng)),
        ],
        old_count,
      )
    )
  }

  xxh.xxh64(all)
}

fn single_values(edit rng: random.Rng) -> List<Int?> {
  kinds = 1 + rng.below(8)
  List.filled_by(item_count, _ => if rng.below(5) == 0 { none } else { rng.below(kinds) })
}

test "plans of single values keep their pairs, order, reports and pieces" {
  expect checksum(
    (edit rng) => Grouping.by(single_values(edit rng), value => value),
    (edit rng) => Order.by(single_values(edit rng), value => value),
  ) == single_checksum
}

fn as_list(value: Int?) -> List<Int> {
  if value is some(number) { [number] } else { [] }
}

test "lists of one value give the same plans as single values" {
  expect checksum(
    (edit rng) => Grouping.by_each(single_values(edit rng), as_list),
    (edit rng) => Order.by_each(single_values(edit rng), as_list),
  ) == single_checksum
}

fn several_values(edit rng: random.Rng) -> List<List<Int>> {
  kinds = 1 + rng.below(30)
  List.filled_by(item_count, _ => List.filled_by(rng.below(4), _ => rng.below(kinds)))
}

test "plans of several values keep their pairs, order, reports and pieces" {
  expect checksum(
    (edit rng) => Grouping.by_each(several_values(edit rng), values => values),
    (edit rng) => Order.by_each(several_values(edit rng), values => values),
  ) == 7729743203290430439
}

test "plans with old items keep their pairs, order, reports and pieces" {
  expect checksum(
    (edit rng) => Grouping.by_each(several_values(edit rng), values => values),
    (edit rng) => Order.by(single_values(edit rng), value => value),
    old_count: 50,
  ) == 9571026741946294121
}
