// The rules that a caller can ask for, and how each becomes a layout.
import ./grouping { Grouping, together }
import ./layout { Layout, share_window }
import ./order { Order }

// A window of one item would pair nothing.
pub type WindowSize = Int where it >= 2

pub type GroupSize = Int where it >= 1

// A group that a rule skipped for its size. `rule` is the rule's index, and `items` are the indexes
// of the group's items, in ascending order.
pub data OversizedGroup { rule: Size, items: List<Size> }

// A reason for two items to be worth comparing.
pub type Rule { kind: Kind }

type Kind = same_key(KeyRule) | window(Order, WindowSize)
type KeyRule { key: Grouping, max_group: GroupSize, split_by: List<Grouping> }

// Pairs every two items that have the same key, however many do.
pub fn Rule.same_key(take key: Grouping) -> Rule {
  claim every a: Size, b: Size {
    result.may_pair(a, b) == (old key).matches(a, b)
      and result.must_pair(a, b) == (old key).matches(a, b)
  }

  claim every group: List<Size> { not result.is_too_large(group) }
  claim every count: Size { result.is_for(count) == ((old key).item_count() == count) }

  Rule.same_key_up_to(key, Int.max_value())
}

// Pairs every two items that have the same key, in groups of up to `max_group` items. A larger
// group is subdivided by the first key in `split_by`, any part that's still too large by the next,
// and so on. The items that lack such a key make one part. What's too large after the last key is
// reported when the plan is made.
pub fn Rule.same_key_up_to(
  take key: Grouping,
  max_group: GroupSize,
  take split_by: List<Grouping> = [],
) -> Rule {
  claim every a: Size, b: Size {
    result.may_pair(a, b) == (old key).matches(a, b)
      and result.must_pair(a, b)
        == ((old key).matches(a, b) and every next in old split_by { next.agree(a, b) })
  }

  claim every group: List<Size> { result.is_too_large(group) == (group.size > max_group) }
  claim every count: Size {
    result.is_for(count)
      == ((old key).item_count() == count
        and every next in old split_by { next.item_count() == count })
  }

  Rule { kind: :same_key(KeyRule { key, max_group, split_by }) }
}

// Slides a window of `size` items along the order, and pairs every two that it ever holds together.
// So each item is paired with the `size - 1` after it.
pub fn Rule.window(take order: Order, size: WindowSize) -> Rule {
  claim every a: Size, b: Size {
    result.may_pair(a, b) == share_window((old order).sorted, size, a, b)
      and result.must_pair(a, b) == result.may_pair(a, b)
  }

  claim every count: Size { result.is_for(count) == ((old order).item_count == count) }

  Rule { kind: :window(order, size) }
}

// Whether the rule was made from a list of this many items.
pub fn Rule.is_for(self, item_count: Size) -> Bool {
  match @kind {
    :same_key(rule) => rule.key.item_count() == item_count
      and rule.split_by.all(key => key.item_count() == item_count)
    :window(order, _) => order.item_count == item_count
  }
}

// Returns the rule's pairs as a layout, and the groups that were too large to go in it.
internal fn Rule.lay_out(self, item_count: Size) -> (Layout, List<List<Size>>) {
  claim every a: Size, b: Size {
    if a != b and result.0.overlaps(a, b) { @may_pair(a, b) }
  }

  claim every a: Size, b: Size {
    if a != b and @must_pair(a, b) { result.0.overlaps(a, b) or together(result.1, a, b) }
  }

  claim every group in result.1 { @is_too_large(group) }

  match @kind {
    :same_key(rule) => lay_out_groups(rule.groups(), rule.max_group, item_count)
    :window(order, size) => {
      var layout = Layout.new(item_count)
      layout.add(order.sorted, size)
      (layout, [])
    }
  }
}

fn lay_out_groups(
  take groups: List<List<Size>>,
  max_group: Int,
  item_count: Size,
) -> (Layout, List<List<Size>>) {
  claim every a: Size, b: Size {
    together(old groups, a, b) == (result.0.overlaps(a, b) or together(result.1, a, b))
  }

  claim every group in result.1 { group.size > max_group }

  var layout = Layout.new(item_count), oversized = List<List<Size>>()
  for group in take groups {
    if group.size <= max_group { layout.add(group, group.size) } else { oversized.push(group) }
  }

  (layout, oversized)
}

// Returns the groups of two or more items that are left once the large ones are subdivided.
fn KeyRule.groups(self) -> List<List<Size>> {
  claim every a: Size, b: Size {
    if a != b and together(result, a, b) { @key.matches(a, b) }
  }

  claim every a: Size, b: Size {
    if a != b and @shares_every_key(a, b) { together(result, a, b) }
  }

  var groups = @key.divide(@key.items_with_key())
  for key in @split_by { groups = subdivided(groups, key, @max_group) }

  groups
}

fn subdivided(take groups: List<List<Size>>, key: Grouping, max_group: Int) -> List<List<Size>> {
  claim every a: Size, b: Size {
    if a != b and together(result, a, b) { together(old groups, a, b) }
  }

  claim every a: Size, b: Size {
    if a != b and together(old groups, a, b) and key.agree(a, b) { together(result, a, b) }
  }

  var parts = List<List<Size>>()
  for group in take groups {
    if group.size <= max_group { parts.push(group) } else { parts.append(key.divide(group)) }
  }

  parts
}

// The claims are written in terms of these definitions, which are never compiled. `may_pair` and
// `must_pair` differ only for a rule that subdivides, where the answer depends on groups' sizes.

pub spec fn Rule.may_pair(self, a: Size, b: Size) -> Bool {
  match @kind {
    :same_key(rule) => rule.key.matches(a, b)
    :window(order, size) => share_window(order.sorted, size, a, b)
  }
}

// Whether the rule has to pair the two items, or else report a group that has both.
pub spec fn Rule.must_pair(self, a: Size, b: Size) -> Bool {
  match @kind {
    :same_key(rule) => rule.shares_every_key(a, b)
    :window(order, size) => share_window(order.sorted, size, a, b)
  }
}

// Whether the layout has only pairs that this rule may make, and has all that it must, apart from
// those in a group that's reported under its index.
internal spec fn Rule.is_kept_by(
  self,
  layout: Layout,
  index: Int,
  skipped: [OversizedGroup],
) -> Bool {
  every a: Size, b: Size {
    if a != b {
      (not layout.overlaps(a, b) or @may_pair(a, b))
        and (not @must_pair(a, b) or layout.overlaps(a, b) or is_reported(skipped, index, a, b))
    }
  }
}

pub spec fn is_reported(skipped: [OversizedGroup], rule: Int, a: Size, b: Size) -> Bool {
  any group in skipped {
    group.rule == rule and group.items.has(a) and group.items.has(b)
  }
}

pub spec fn Rule.is_too_large(self, group: [Size]) -> Bool {
  @kind is :same_key(rule) and group.size > rule.max_group
}

spec fn KeyRule.shares_every_key(self, a: Size, b: Size) -> Bool {
  @key.matches(a, b) and every key in @split_by { key.agree(a, b) }
}
