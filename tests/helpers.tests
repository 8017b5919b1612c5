// What several files of tests share.
import pairs { Grouping, OversizedGroup, Pair, Plan, Rule }
import ./model { Item, ModelRule }

// Writes each pair as its two items and then its rule, as in "0-2/1".
pub fn written(found: [Pair]) -> Text {
  found.map(pair => "{pair.first}-{pair.second}/{pair.rule}").join(" ")
}

// A test that calls this checks the order in which the pairs come.
pub fn in_run_order(plan: Plan) -> Text { written(plan.pairs().list()) }

// A test that calls this checks which pairs come, but not their order.
pub fn in_any_order(plan: Plan) -> Text { written(sorted_pairs(plan)) }

// The pairs by their items, which is how the model lists them.
pub fn sorted_pairs(plan: Plan) -> List<Pair> { by_items(plan.pairs().list()) }

pub fn by_items(found: [Pair]) -> List<Pair> { found.sorted_by(pair => (pair.first, pair.second)) }

// How many pairs each piece yields, when the plan is cut into this many.
pub fn piece_sizes(plan: Plan, count: Size) -> List<Int> {
  plan.pieces(count).map(piece => plan.run(piece).count())
}

pub fn email_plan(emails: [Str], old_count: Size = 0) -> Plan {
  Plan.new(emails.size, [Rule.same_key(Grouping.by(emails, email => email))], old_count)
}

// The package's plan for the model's items and rules, and the groups that it skips.
pub fn plan_and_skipped(
  items: [Item],
  rules: [ModelRule],
  old_count: Size = 0,
) -> (Plan, List<OversizedGroup>) {
  Plan.skipping_oversized(items.size, model.real_rules(items, rules), old_count)
}

pub fn plan_for(items: [Item], rules: [ModelRule], old_count: Size = 0) -> Plan {
  plan_and_skipped(items, rules, old_count).0
}

// The same plan by `Plan.new`, which fails where that one skips.
pub fn strict_plan_for(items: [Item], rules: [ModelRule], old_count: Size = 0) -> Plan {
  Plan.new(items.size, model.real_rules(items, rules), old_count)
}

// Generated lists are mostly short, and seldom have a group that's subdivided twice. This compares
// a longer list's pairs and both its reports with the model's. So that the list is known to be
// crowded enough, a group has to be skipped, and four further keys have to set something apart.
pub fn expect_long_list_agrees(items: [Item], rules: [ModelRule], old_count: Size = 0) {
  (plan, skipped) = plan_and_skipped(items, rules, old_count)
  expect sorted_pairs(plan) == model.expected_pairs(items, rules, old_count)
  expect skipped.sorted_by(group => (group.rule, group.items[..]))
    == model.expected_skipped(items, rules)
  expect plan.set_apart == model.expected_set_apart(items, rules, old_count)

  expect not skipped.is_empty()
  if old_count == 0 { expect plan.set_apart.size == 4 }
}

// A caller's own failure.
pub data NotANumber {}

pub fn number_in(text: Str) -> Int { text.to_int() else fail NotANumber {} }
