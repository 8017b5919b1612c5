// The rules that a caller can ask for, and how each becomes a layout.
import ./grouping { Grouping }
import ./layout { Layout }
import ./order { Order }

// A window of one item would pair nothing.
pub type WindowSize = Int where it >= 2

// A reason for two items to be worth comparing.
pub type Rule { kind: Kind }

type Kind = same_key(Grouping) | window(Order, WindowSize)

// Pairs every two items that have the same key, however many do.
pub fn Rule.same_key(take key: Grouping) -> Rule { Rule { kind: :same_key(key) } }

// Slides a window of `size` items along the order, and pairs every two that it ever holds together.
// So each item is paired with the `size - 1` after it.
pub fn Rule.window(take order: Order, size: WindowSize) -> Rule {
  Rule { kind: :window(order, size) }
}

// Whether the rule was made from a list of this many items.
pub fn Rule.is_for(self, item_count: Size) -> Bool {
  match @kind {
    :same_key(key) => key.item_count() == item_count
    :window(order, _) => order.item_count == item_count
  }
}

internal fn Rule.lay_out(self, item_count: Size) -> Layout {
  var layout = Layout.new(item_count)
  match @kind {
    :same_key(key) => for group in key.divide(key.items_with_key()) {
      layout.add(group, group.size)
    }
    :window(order, size) => layout.add(order.sorted, size)
  }

  layout
}
