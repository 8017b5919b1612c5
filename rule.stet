// The rules that a caller can ask for, and how each becomes a layout.
import ./grouping { Grouping }
import ./layout { Layout }
import ./order { Order }

// A window of one item would pair nothing.
pub type WindowSize = Int where it >= 2

pub type GroupSize = Int where it >= 1

// A group that a rule skipped for its size. `rule` is the rule's index, and `items` are the indexes
// of the group's items, in ascending order.
pub data OversizedGroup { rule: Size, items: List<Size> }

// A reason for two items to be worth comparing.
pub type Rule { kind: Kind }

type Kind = same_key(Grouping, GroupSize) | window(Order, WindowSize)

// Pairs every two items that have the same key, however many do.
pub fn Rule.same_key(take key: Grouping) -> Rule { Rule.same_key_up_to(key, Int.max_value()) }

// Pairs every two items that have the same key, in groups of up to `max_group` items. A larger
// group is reported when the plan is made.
pub fn Rule.same_key_up_to(take key: Grouping, max_group: GroupSize) -> Rule {
  Rule { kind: :same_key(key, max_group) }
}

// Slides a window of `size` items along the order, and pairs every two that it ever holds together.
// So each item is paired with the `size - 1` after it.
pub fn Rule.window(take order: Order, size: WindowSize) -> Rule {
  Rule { kind: :window(order, size) }
}

// Whether the rule was made from a list of this many items.
pub fn Rule.is_for(self, item_count: Size) -> Bool {
  match @kind {
    :same_key(key, _) => key.item_count() == item_count
    :window(order, _) => order.item_count == item_count
  }
}

// Returns the rule's pairs as a layout, and the groups that were too large to go in it.
internal fn Rule.lay_out(self, item_count: Size) -> (Layout, List<List<Size>>) {
  var layout = Layout.new(item_count), oversized = List<List<Size>>()
  match @kind {
    :same_key(key, max_group) => for group in take key.divide(key.items_with_key()) {
      if group.size <= max_group { layout.add(group, group.size) } else { oversized.push(group) }
    }
    :window(order, size) => layout.add(order.sorted, size)
  }

  (layout, oversized)
}
