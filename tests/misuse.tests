// A rule that was made from another list would pair the wrong items, or quietly leave some out.
import pairs { Grouping, Order, Pair, Plan, Rule }
import runtime
import sim
import tasks
import ./helpers { email_plan }

const item_count = 4

type Part = key | limited_key | first_further_key | last_further_key | order
type Call = new | skipping_oversized

// No item has a key, so a wrong size can't be caught by luck, as an index that's out of range.
fn blanks(size: Size) -> List<Int?> { List.filled(size, none) }
fn grouping(size: Size) -> Grouping { Grouping.by(blanks(size), item => item) }

// A rule in which just this part was made from a list of `size` items.
fn rule_with(part: Part, size: Size) -> Rule {
  right = grouping(item_count)
  match part {
    :key => Rule.same_key(grouping(size))
    :limited_key => Rule.same_key_up_to(grouping(size), 2, split_by: [right])
    :first_further_key => Rule.same_key_up_to(right, 2, split_by: [grouping(size), right])
    :last_further_key => Rule.same_key_up_to(right, 2, split_by: [right, grouping(size)])
    :order => Rule.window(Order.by(blanks(size), item => item), 2)
  }
}

// Makes a plan of three rules, with that rule at `place`.
fn make_plan(call: Call, part: Part, size: Size, place: Size) {
  var rules = [rule_with(:key, item_count), rule_with(:order, item_count)].list()
  rules.insert(place, rule_with(part, size))
  match call {
    :new => _ = Plan.new(item_count, rules)
    :skipping_oversized => _ = Plan.skipping_oversized(item_count, rules)
  }
}

test "making a plan panics if any part of a rule is from a list of another size" {
  (call, part, place) = (each(Call.all), each(Part.all), each(0..3))
  size = each(0, item_count - 1, item_count + 1)
  sim.allow_panics(1)
  expect tasks.isolated(() => make_plan(call, part, size, place)) fails tasks.StopReport {
    reason: :panic,
    ..,
  }

  expect runtime.last_stop()?.kind == "Requires"
}

test "the same rules make a plan when the sizes agree" {
  expect make_plan(each(Call.all), each(Part.all), item_count, each(0..3)) succeeds
}

fn make_batch_plan(call: Call, rule_count: Size, old_count: Size) {
  rules = List.filled(rule_count, rule_with(:key, item_count))
  match call {
    :new => _ = Plan.new(item_count, rules, old_count)
    :skipping_oversized => _ = Plan.skipping_oversized(item_count, rules, old_count)
  }
}

test "making a plan panics if more items are old than there are, even with no rules" {
  (call, rule_count) = (each(Call.all), each(0, 1))
  expect make_batch_plan(call, rule_count, item_count) succeeds

  sim.allow_panics(1)
  expect tasks.isolated(
    () => make_batch_plan(call, rule_count, item_count + 1)
  ) fails tasks.StopReport { reason: :panic, .. }

  expect runtime.last_stop()?.kind == "Requires"
}

fn cut(old_count: Size, count: Int) -> List<List<Pair>> {
  plan = email_plan(["A", "A", "B"], old_count)
  plan.pieces(count).map(piece => plan.run(piece).list())
}

test "cutting a plan that has a pair into no pieces panics, and doesn't lose it" {
  expect cut(old_count: 0, count: 1) == [[Pair { first: 0, second: 1, rule: 0 }]]

  sim.allow_panics(1)
  expect tasks.isolated(() => cut(old_count: 0, count: 0)) fails tasks.StopReport {
    reason: :panic,
    ..,
  }
}

test "a negative number of pieces panics, even if the plan has no pairs" {
  (old_count, count) = (each(0, 2), each(-1, Int.min_value()))
  sim.allow_panics(1)
  expect tasks.isolated(() => cut(old_count, count)) fails tasks.StopReport { reason: :panic, .. }
}
