// The rules that a caller can ask for, and how each becomes a layout.
part reports, proofs/rule

import ./grouping { Grouping, ascends }
import ./key_rule {
  Division, KeyRule, fit_together, members_share_keys, sharers_are_members, stay_together,
}
import ./layout { Layout, share_window }
import ./order { Order }

// A window of one place would pair nothing.
pub type WindowSize = Int where it >= 2

pub type GroupSize = Int where it >= 1

// A reason for two items to be worth comparing.
pub type Rule { kind: Kind }

type Kind = same_key(KeyRule) | window(Order, WindowSize)

// Pairs every two items that have a value of the key in common, however many do.
pub fn Rule.same_key(take key: Grouping) -> Rule {
  claim every a: Size, b: Size { result.produces(a, b) == (old key).matches(a, b) }
  claim every group: List<Size> { not result.skips(group) }
  claim every depth: Size, item: Size, old_count: Size {
    not result.sets_apart(depth, item, old_count)
  }

  claim every count: Size { result.is_for(count) == ((old key).item_count() == count) }

  // With no limit, the bounds are exact.
  claim every a: Size, b: Size {
    result.may_pair(a, b) == (old key).matches(a, b)
      and result.must_pair(a, b) == (old key).matches(a, b)
  }

  claim every group: List<Size> { not result.is_too_large(group) }

  Rule.same_key_up_to(key, Int.max_value())
}

// Pairs every two items that have a value of the key in common, in groups of up to `max_group`
// items. A larger group is subdivided by the first key in `split_by`, any part that's still too
// large by the next, and so on. An item goes in the part for each of its values. The items that
// lack such a key make one part, and are in the plan's `set_apart` if another in their group has
// it. What's too large after the last key is reported when the plan is made.
//
// Two items with different values of a further key, as when one is mistyped, are parted with no
// report. To find them, add a second rule on the same key, subdivided by something else.
//
// Among many near copies, each further key multiplies the oversized groups and their memory by
// about the number of values that an item has. So there, use further keys of one value.
pub fn Rule.same_key_up_to(
  take key: Grouping,
  max_group: GroupSize,
  take split_by: List<Grouping> = [],
) -> Rule {
  // A group that fits is paired whole, whatever the further keys are.
  claim every group: List<Size> {
    if (old key).is_group(group) and group.size <= max_group {
      every a in group {
        every b in group { result.produces(a, b) }
      }
    }
  }

  spec asked = KeyRule { key: old key, max_group, split_by: old split_by }
  claim every a: Size, b: Size { result.produces(a, b) == asked.produces(a, b) }
  claim every group: List<Size> { result.skips(group) == asked.skips(group) }
  claim every depth: Size, item: Size, old_count: Size {
    result.sets_apart(depth, item, old_count) == asked.sets_apart(depth, item, old_count)
  }

  claim every depth: Size, a: Size, b: Size {
    result.meets_blank(depth, a, b) == asked.meets_blank(depth, a, b)
  }

  claim result.has_lists() == asked.has_lists()
  claim every count: Size {
    result.is_for(count)
      == ((old key).item_count() == count
        and every next in old split_by { next.item_count() == count })
  }

  // This is what the bounds mean for such a rule.
  claim every a: Size, b: Size {
    result.may_pair(a, b) == (old key).matches(a, b)
      and result.must_pair(a, b)
        == ((old key).matches(a, b) and every next in old split_by { next.agree(a, b) })
  }

  claim every group: List<Size> { result.is_too_large(group) == (group.size > max_group) }

  Rule { kind: :same_key(KeyRule { key, max_group, split_by }) }
}

// Slides a window of `size` places along the order, and pairs every two different items that it
// ever holds together. So an item is paired with those in the `size - 1` places after each of its
// own.
//
// Ties stay in the order of the list, so it misses items with the very same key if more of them tie
// than it holds, and nothing reports that. To find them, add `Rule.same_key` on that key.
pub fn Rule.window(take order: Order, size: WindowSize) -> Rule {
  claim every a: Size, b: Size {
    result.produces(a, b) == share_window((old order).sorted, size, a, b)
  }

  claim every group: List<Size> { not result.skips(group) }
  claim every depth: Size, item: Size, old_count: Size {
    not result.sets_apart(depth, item, old_count)
  }

  claim every count: Size { result.is_for(count) == ((old order).item_count == count) }

  // A window skips nothing, so the bounds are exact.
  claim every a: Size, b: Size {
    result.may_pair(a, b) == result.produces(a, b)
      and result.must_pair(a, b) == result.produces(a, b)
  }

  Rule { kind: :window(order, size) }
}

// Whether the rule was made from a list of this many items.
pub fn Rule.is_for(self, item_count: Size) -> Bool {
  match @kind {
    :same_key(rule) => rule.key.item_count() == item_count
      and rule.split_by.all(key => key.item_count() == item_count)
    :window(order, _) => order.item_count == item_count
  }
}

// What one rule makes of the items. `layout` has its pairs, `oversized` has the groups that were
// too large to go in it, and `set_apart` has a list of items for each further key.
internal data Outcome { layout: Layout, oversized: List<List<Size>>, set_apart: List<List<Size>> }

internal fn Rule.lay_out(self, item_count: Size, old_count: Size) -> Outcome {
  proved require @is_for(item_count)
  claim @is_laid_out_in(result.layout)
  claim result.layout.spans.item_count() == item_count
  claim every group: List<Size> { result.oversized.has(group) == @skips(group) }
  claim every items in result.set_apart { ascends(items) }
  claim every depth: Size, item: Size {
    (depth < result.set_apart.size and result.set_apart[depth].has(item))
      == @sets_apart(depth, item, old_count)
  }

  match @kind {
    :same_key(rule) => {
      Division { groups, set_apart } = rule.division(old_count)
      var layout = Layout.new(item_count)
      oversized = add_groups(edit layout, groups, rule.max_group)
      Outcome { layout, oversized, set_apart }
    }
    :window(order, size) => {
      var layout = Layout.new(item_count)
      layout.add(order.sorted, size)
      Outcome { layout, oversized: [], set_apart: [] }
    }
  }
}

// Adds the groups that fit to the layout, and returns the others.
fn add_groups(
  edit layout: Layout,
  take groups: List<List<Size>>,
  max_group: Int,
) -> List<List<Size>> {
  claim every a: Size, b: Size {
    layout.overlaps(a, b)
      == ((old layout).overlaps(a, b) or fit_together(old groups, max_group, a, b))
  }

  claim every group: List<Size> {
    result.has(group) == ((old groups).has(group) and group.size > max_group)
  }

  claim layout.spans.item_count() == (old layout).spans.item_count()

  var oversized = List<List<Size>>()
  for group in take groups {
    if group.size <= max_group { layout.add(group, group.size) } else { oversized.push(group) }
  }

  oversized
}

// The claims are written in terms of these definitions, which are never compiled. A rule's
// contract is `produces`, `skips` and `sets_apart`, which say exactly what it does.

// Whether the rule would pair two different items if it were the only rule.
pub spec fn Rule.produces(self, a: Size, b: Size) -> Bool {
  match @kind {
    :same_key(rule) => rule.produces(a, b)
    :window(order, size) => share_window(order.sorted, size, a, b)
  }
}

// Whether the rule leaves out this group for its size.
pub spec fn Rule.skips(self, group: [Size]) -> Bool {
  @kind is :same_key(rule) and rule.skips(group)
}

// Whether the rule's further key at index `depth` sets the item apart, when the items before
// `old_count` are old.
pub spec fn Rule.sets_apart(self, depth: Int, item: Size, old_count: Size) -> Bool {
  @kind is :same_key(rule) and rule.sets_apart(depth, item, old_count)
}

// Whether the first of the rule's keys to tell two items apart is the further key at `depth`, and
// only because `blank` lacks it.
pub spec fn Rule.meets_blank(self, depth: Int, blank: Size, other: Size) -> Bool {
  @kind is :same_key(rule) and rule.meets_blank(depth, blank, other)
}

// Whether the layout has just the pairs that this rule produces.
internal spec fn Rule.is_laid_out_in(self, layout: Layout) -> Bool {
  every a: Size, b: Size {
    if a != b { layout.overlaps(a, b) == @produces(a, b) }
  }
}

// Whether the rule has a key for which an item may have several values.
pub spec fn Rule.has_lists(self) -> Bool { @kind is :same_key(rule) and rule.has_lists() }

// The next three are loose bounds, which don't follow the subdividing. They aren't the contract,
// and no code is proved against them. Each claims how it bounds `produces` or `skips`, so that the
// laws in proved.stet would show a mistake in those definitions.

// Whether two items have enough in common for the rule to pair them.
pub spec fn Rule.may_pair(self, a: Size, b: Size) -> Bool {
  claim if @produces(a, b) { result } by { produced_items_match(self, a, b) }

  match @kind {
    :same_key(rule) => rule.key.matches(a, b)
    :window(order, size) => share_window(order.sorted, size, a, b)
  }
}

// Whether the rule has to pair the two items, or else skip a group that has both.
pub spec fn Rule.must_pair(self, a: Size, b: Size) -> Bool {
  claim if result {
    @produces(a, b) or any group: List<Size> { @skips(group) and group.has(a) and group.has(b) }
  } by {
    sharers_are_paired_or_skipped(self, a, b)
  }

  match @kind {
    :same_key(rule) => rule.shares_keys(rule.split_by.size, a, b)
    :window(order, size) => share_window(order.sorted, size, a, b)
  }
}

pub spec fn Rule.is_too_large(self, group: [Size]) -> Bool {
  claim if @skips(group) { result }

  @kind is :same_key(rule) and group.size > rule.max_group
}
