// A database may return an item's values in any order, and may repeat them.
import pairs { OversizedGroup, Pair, Piece, SetApart }
import random
import ./helpers { expect_long_list_agrees, plan_and_skipped }
import ./model { Item, Items, ListedValue, ModelRule, ModelRules, Values }

// All that a caller can see of a plan, in its order.
data Outcome {
  found: List<Pair>,
  skipped: List<OversizedGroup>,
  set_apart: List<SetApart>,
  pieces: List<Piece>,
}

fn outcome(items: [Item], rules: [ModelRule]) -> Outcome {
  (plan, skipped) = plan_and_skipped(items, rules)
  Outcome { found: plan.pairs().list(), skipped, set_apart: plan.set_apart, pieces: plan.pieces(3) }
}

// The same values in another order, with other repeats.
fn jumbled(values: Values, edit rng: random.Rng) -> Values {
  var list = Set.of(values).keys()
  for _ in 0..rng.below(5 - list.size) {
    if rng.choice(values) is some(value) { list.push(value) }
  }

  rng.shuffle(edit list)
  list
}

fn all_jumbled(items: [Item], edit rng: random.Rng) -> List<Item> {
  var changed = copy items
  for edit item in changed {
    for edit list in item.lists { list = jumbled(list, edit rng) }
  }

  changed
}

test "reordering or repeating an item's values changes nothing" (
  items: Items,
  rules: ModelRules,
  seed: u64,
) {
  var rng = random.new(seed)
  expect outcome(all_jumbled(items, edit rng), rules) == outcome(items, rules)
}

fn random_list(edit rng: random.Rng) -> Values {
  List.filled_by(rng.below(4), _ => ListedValue(rng.below(6)))
}

test "a longer list agrees with the model, whatever the order of its values" {
  var rng = random.new(each(0..6))
  items = List.filled_by(70, _ => Item {
    fields: [model.Value.of(rng.below(4)), none, none],
    lists: [random_list(edit rng), random_list(edit rng), random_list(edit rng)],
  })

  rules: List<ModelRule> = [
    :limited(3, 2, [4, 5]),
    :window(4, 4),
    :limited(5, 4, [0, 3]),
    :same_key(4),
  ]
  expect_long_list_agrees(items, rules)
  expect outcome(all_jumbled(items, edit rng), rules) == outcome(items, rules)
}
