// The rules that a caller can ask for, and how each becomes a layout.
import ./grouping { Grouping }
import ./layout { Layout }

// A reason for two items to be worth comparing.
pub type Rule { key: Grouping }

// Pairs every two items that have the same key, however many do.
pub fn Rule.same_key(take key: Grouping) -> Rule { Rule { key } }

// Whether the rule was made from a list of this many items.
pub fn Rule.is_for(self, item_count: Size) -> Bool { @key.item_count() == item_count }

internal fn Rule.lay_out(self, item_count: Size) -> Layout {
  var layout = Layout.new(item_count)
  for group in @key.divide(@key.items_with_key()) { layout.add(group) }
  layout
}
