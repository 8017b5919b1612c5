// The rules that a caller can ask for, and how each becomes a layout.
import ./grouping { Grouping }
import ./layout { Layout }
import ./order { Order }

// A window of one item would pair nothing.
pub type WindowSize = Int where it >= 2

pub type GroupSize = Int where it >= 1

// A group that a rule skipped for its size. `rule` is the rule's index, and `items` are the indexes
// of the group's items, in ascending order.
pub data OversizedGroup { rule: Size, items: List<Size> }

// A reason for two items to be worth comparing.
pub type Rule { kind: Kind }

type Kind = same_key(KeyRule) | window(Order, WindowSize)
type KeyRule { key: Grouping, max_group: GroupSize, split_by: List<Grouping> }

// Pairs every two items that have the same key, however many do.
pub fn Rule.same_key(take key: Grouping) -> Rule { Rule.same_key_up_to(key, Int.max_value()) }

// Pairs every two items that have the same key, in groups of up to `max_group` items. A larger
// group is subdivided by the first key in `split_by`, any part that's still too large by the next,
// and so on. The items that lack such a key make one part. What's too large after the last key is
// reported when the plan is made.
pub fn Rule.same_key_up_to(
  take key: Grouping,
  max_group: GroupSize,
  take split_by: List<Grouping> = [],
) -> Rule {
  Rule { kind: :same_key(KeyRule { key, max_group, split_by }) }
}

// Slides a window of `size` items along the order, and pairs every two that it ever holds together.
// So each item is paired with the `size - 1` after it.
pub fn Rule.window(take order: Order, size: WindowSize) -> Rule {
  Rule { kind: :window(order, size) }
}

// Whether the rule was made from a list of this many items.
pub fn Rule.is_for(self, item_count: Size) -> Bool {
  match @kind {
    :same_key(rule) => rule.key.item_count() == item_count
      and rule.split_by.all(key => key.item_count() == item_count)
    :window(order, _) => order.item_count == item_count
  }
}

// Returns the rule's pairs as a layout, and the groups that were too large to go in it.
internal fn Rule.lay_out(self, item_count: Size) -> (Layout, List<List<Size>>) {
  var layout = Layout.new(item_count), oversized = List<List<Size>>()
  match @kind {
    :same_key(rule) => for group in take rule.groups() {
      if group.size <= rule.max_group {
        layout.add(group, group.size)
      } else {
        oversized.push(group)
      }
    }
    :window(order, size) => layout.add(order.sorted, size)
  }

  (layout, oversized)
}

// Returns the groups of two or more items that are left once the large ones are subdivided.
fn KeyRule.groups(self) -> List<List<Size>> {
  var groups = @key.divide(@key.items_with_key())
  for key in @split_by { groups = subdivided(groups, key, @max_group) }
  groups
}

fn subdivided(take groups: List<List<Size>>, key: Grouping, max_group: Int) -> List<List<Size>> {
  var parts = List<List<Size>>()
  for group in take groups {
    if group.size <= max_group { parts.push(group) } else { parts.append(key.divide(group)) }
  }

  parts
}
