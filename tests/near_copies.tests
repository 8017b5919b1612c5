// How further keys with several values multiply the oversized groups, and README.md's remedies.
import pairs { Grouping, OversizedGroup, Plan, Rule }
import random
import tasks
import ./helpers { plan_and_skipped }
import ./model { Field, Items, Limit }

test "a further key with several values can make several oversized groups of one" {
  town = Grouping.by(["York"; 4], name => name)
  (whole, skipped) = Plan.skipping_oversized(4, [Rule.same_key_up_to(town, 2)])
  expect whole.count() == 0 and skipped == [OversizedGroup { rule: 0, items: [0, 1, 2, 3] }]

  words = Grouping.by_each(["b c d", "a c d", "a b d", "a b c"], name => name.words().list())
  (plan, parts) = Plan.skipping_oversized(4, [Rule.same_key_up_to(town, 2, split_by: [words])])
  expect plan.count() == 0
  expect parts.map(part => part.items).sorted() == [[0, 1, 2], [0, 1, 3], [0, 2, 3], [1, 2, 3]]
}

const cluster_size = 150
const value_count = 10

// Each item's values of one key. A cluster has ten, and a copy lacks about one in twenty of them.
fn near_values(edit rng: random.Rng, cluster_count: Size) -> List<List<Int>> {
  List.filled_by(cluster_count * cluster_size, item => {
    first = item / cluster_size * value_count
    List.filled_by(value_count, at => first + at).filter(_ => rng.below(20) > 0)
  })
}

type Further = every_value | least_value

fn near_copies(cluster_count: Size, max_group: pairs.GroupSize, further: [Further]) -> Rule {
  var rng = random.new(1)
  key = Grouping.by_each(near_values(edit rng, cluster_count), values => values)
  Rule.same_key_up_to(key, max_group, further.map(kind => match kind {
    :every_value => Grouping.by_each(near_values(edit rng, cluster_count), values => values)
    :least_value => Grouping.by(near_values(edit rng, cluster_count), values => values.min())
  }))
}

test "each further key of ten values makes ten times as many oversized groups" {
  key_count = each(0..=3)
  rule = near_copies(1, 100, List.filled(key_count, :every_value))
  expect Plan.skipping_oversized(cluster_size, [rule]).1.size == value_count.pow(key_count + 1)
}

test "further keys of one value add no oversized group to 15,000 near copies, in little memory" {
  group_count = tasks.isolated(tasks.Limits { memory: 20_000_000 }, () => {
    rule = near_copies(100, 100, List.filled(3, :least_value))
    Plan.skipping_oversized(100 * cluster_size, [rule]).1.size
  })

  expect group_count == 100 * value_count
}

test "a limit that holds a whole cluster pairs its copies, and reports nothing" {
  rule = near_copies(1, cluster_size, List.filled(3, :every_value))
  expect Plan.new(cluster_size, [rule]).count() == cluster_size * (cluster_size - 1) / 2
}

// How many items the oversized groups list in all, which is what their memory goes by.
fn listed_items(items: Items, rule: model.ModelRule) -> Int {
  plan_and_skipped(items, [rule]).1.sum(group => group.items.size)
}

test "a further key lists an item at most once for each of its values, or for its blank" (
  items: Items,
  field: Field,
  limit: Limit,
  further: Field,
) {
  most_values = items.map(item => item.values(further).size).max() else 0
  expect listed_items(items, :limited(field, limit, [further]))
    <= listed_items(items, :limited(field, limit, [])) * max(most_values, 1)
}
