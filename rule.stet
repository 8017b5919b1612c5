// The rules that a caller can ask for, and how each becomes a layout.
part proofs/rule

import ./grouping { Grouping, ascends, has_groups, has_part }
import ./layout { Layout, share_window }
import ./order { Order }

// A window of one place would pair nothing.
pub type WindowSize = Int where it >= 2

pub type GroupSize = Int where it >= 1

// A group that a rule skipped for its size. `rule` is the rule's index, and `items` are the indexes
// of the group's items, in ascending order.
pub data OversizedGroup { rule: Size, items: List<Size> }

// The items that a rule parted from others of their group because they lack one of its further
// keys. `further_key` is that key's index in `split_by`, and `items` are in ascending order. An old
// item is only listed if it was parted from a new one.
pub data SetApart { rule: Size, further_key: Size, items: List<Size> }

// A reason for two items to be worth comparing.
pub type Rule { kind: Kind }

type Kind = same_key(KeyRule) | window(Order, WindowSize)
type KeyRule { key: Grouping, max_group: GroupSize, split_by: List<Grouping> }

// Pairs every two items that have a value of the key in common, however many do.
pub fn Rule.same_key(take key: Grouping) -> Rule {
  claim every a: Size, b: Size { result.produces(a, b) == (old key).matches(a, b) }
  claim every group: List<Size> { not result.skips(group) }
  claim every depth: Size, item: Size, old_count: Size {
    not result.sets_apart(depth, item, old_count)
  }

  claim every count: Size { result.is_for(count) == ((old key).item_count() == count) }

  // With no limit, the bounds are exact.
  claim every a: Size, b: Size {
    result.may_pair(a, b) == (old key).matches(a, b)
      and result.must_pair(a, b) == (old key).matches(a, b)
  }

  claim every group: List<Size> { not result.is_too_large(group) }

  proof has_groups(key)
  Rule.same_key_up_to(key, Int.max_value())
}

// Pairs every two items that have a value of the key in common, in groups of up to `max_group`
// items. A larger group is subdivided by the first key in `split_by`, any part that's still too
// large by the next, and so on. An item goes in the part for each of its values. The items that
// lack such a key make one part, and are in the plan's `set_apart` if another in their group has
// it. What's too large after the last key is reported when the plan is made.
//
// Two items with different values of a further key, as when one is mistyped, are parted with no
// report. To find them, add a second rule on the same key, subdivided by something else.
//
// Among many near copies, each further key multiplies the oversized groups and their memory by
// about the number of values that an item has. So there, use further keys of one value.
pub fn Rule.same_key_up_to(
  take key: Grouping,
  max_group: GroupSize,
  take split_by: List<Grouping> = [],
) -> Rule {
  // A group that fits is paired whole, whatever the further keys are.
  claim every group: List<Size> {
    if (old key).is_group(group) and group.size <= max_group {
      every a in group {
        every b in group { result.produces(a, b) }
      }
    }
  }

  spec asked = KeyRule { key: old key, max_group, split_by: old split_by }
  claim every a: Size, b: Size { result.produces(a, b) == asked.produces(a, b) }
  claim every group: List<Size> { result.skips(group) == asked.skips(group) }
  claim every depth: Size, item: Size, old_count: Size {
    result.sets_apart(depth, item, old_count) == asked.sets_apart(depth, item, old_count)
  }

  claim every depth: Size, a: Size, b: Size {
    result.meets_blank(depth, a, b) == asked.meets_blank(depth, a, b)
  }

  claim result.has_lists() == asked.has_lists()
  claim every count: Size {
    result.is_for(count)
      == ((old key).item_count() == count
        and every next in old split_by { next.item_count() == count })
  }

  // This is what the bounds mean for such a rule.
  claim every a: Size, b: Size {
    result.may_pair(a, b) == (old key).matches(a, b)
      and result.must_pair(a, b)
        == ((old key).matches(a, b) and every next in old split_by { next.agree(a, b) })
  }

  claim every group: List<Size> { result.is_too_large(group) == (group.size > max_group) }

  Rule { kind: :same_key(KeyRule { key, max_group, split_by }) }
}

// Slides a window of `size` places along the order, and pairs every two different items that it
// ever holds together. So an item is paired with those in the `size - 1` places after each of its
// own.
//
// Ties stay in the order of the list, so it misses items with the very same key if more of them tie
// than it holds, and nothing reports that. To find them, add `Rule.same_key` on that key.
pub fn Rule.window(take order: Order, size: WindowSize) -> Rule {
  claim every a: Size, b: Size {
    result.produces(a, b) == share_window((old order).sorted, size, a, b)
  }

  claim every group: List<Size> { not result.skips(group) }
  claim every depth: Size, item: Size, old_count: Size {
    not result.sets_apart(depth, item, old_count)
  }

  claim every count: Size { result.is_for(count) == ((old order).item_count == count) }

  // A window skips nothing, so the bounds are exact.
  claim every a: Size, b: Size {
    result.may_pair(a, b) == result.produces(a, b)
      and result.must_pair(a, b) == result.produces(a, b)
  }

  Rule { kind: :window(order, size) }
}

// Whether the rule was made from a list of this many items.
pub fn Rule.is_for(self, item_count: Size) -> Bool {
  match @kind {
    :same_key(rule) => rule.key.item_count() == item_count
      and rule.split_by.all(key => key.item_count() == item_count)
    :window(order, _) => order.item_count == item_count
  }
}

// Returns the rule's pairs as a layout, the groups that were too large to go in it, and what its
// further keys set apart. `index` is the rule's place in the plan.
internal fn Rule.lay_out(
  self,
  index: Size,
  item_count: Size,
  old_count: Size,
) -> (Layout, List<List<Size>>, List<SetApart>) {
  proved require @is_for(item_count)
  claim @is_laid_out_in(result.0)
  claim result.0.spans.item_count() == item_count and result.0.old_count == old_count
  claim every group: List<Size> { result.1.has(group) == @skips(group) }
  claim every entry in result.2 { entry.rule == index and @is_listed_in(entry, old_count) }
  claim are_in_order(result.2)
  claim every depth: Size, item: Size {
    if @sets_apart(depth, item, old_count) { is_set_apart(result.2, index, depth, item) }
  }

  match @kind {
    :same_key(rule) => {
      (groups, set_apart) = rule.groups(index, old_count)
      (layout, oversized) = lay_out_groups(groups, rule.max_group, item_count, old_count)
      (layout, oversized, set_apart)
    }
    :window(order, size) => {
      var layout = Layout.new(item_count, old_count)
      layout.add(order.sorted, size)
      (layout, [], [])
    }
  }
}

fn lay_out_groups(
  take groups: List<List<Size>>,
  max_group: Int,
  item_count: Size,
  old_count: Size,
) -> (Layout, List<List<Size>>) {
  claim every a: Size, b: Size {
    result.0.overlaps(a, b) == fit_together(old groups, max_group, a, b)
  }

  claim every group: List<Size> {
    result.1.has(group) == ((old groups).has(group) and group.size > max_group)
  }

  claim result.0.spans.item_count() == item_count and result.0.old_count == old_count

  var layout = Layout.new(item_count, old_count), oversized = List<List<Size>>()
  for group in take groups {
    if group.size <= max_group { layout.add(group, group.size) } else { oversized.push(group) }
  }

  (layout, oversized)
}

// Returns the groups of two or more items that are left once the large ones are subdivided, and
// what that set apart.
fn KeyRule.groups(self, index: Size, old_count: Size) -> (List<List<Size>>, List<SetApart>) {
  proved require every key in @split_by { key.item_count() == @key.item_count() }
  claim every a: Size, b: Size {
    if a != b { fit_together(result.0, @max_group, a, b) == @produces(a, b) }
  }

  claim every group: List<Size> {
    (result.0.has(group) and group.size > @max_group) == @skips(group)
  }

  claim @is_reported_to(@split_by.size, index, old_count, result.1)

  var groups = @key.divide(@key.items_with_key()), set_apart = List<SetApart>()
  for depth, key in @split_by {
    // Each group shares the keys so far, or else fitted before it came to them.
    invariant @is_divided_to(depth, groups)

    // The entries have just what those keys set apart.
    invariant @is_reported_to(depth, index, old_count, set_apart)

    items = set_apart_by(groups, key, @max_group, old_count)
    proof finds_what_is_set_apart(self, depth, groups, old_count)
    if not items.is_empty() {
      set_apart.push(SetApart { rule: index, further_key: depth, items })
    }

    spec before = groups
    groups = subdivided(groups, key, @max_group)

    // Different values may leave the same items in a part. Its copies would each be reported, and
    // would multiply at each further key.
    if @has_lists() { groups = without_repeats(groups) }
    proof divides_further(self, depth, before, groups)
  }

  proof pairs_what_fits(self, groups)
  (groups, set_apart)
}

// Returns the items that lack the key, from each group that's too large and has an item with it. An
// old item is left out unless that other one is new, since only then does its blank cost a pair.
fn set_apart_by(
  groups: [List<Size>],
  key: Grouping,
  max_group: Int,
  old_count: Size,
) -> List<Size> {
  claim ascends(result)
  claim every item: Size {
    result.has(item) == is_apart_in(groups, key, max_group, old_count, item)
  }

  var is_apart = List.filled(key.item_count(), false)
  for at, group in groups {
    invariant every item: Size {
      (item < is_apart.size and is_apart[item])
        == is_apart_in(groups[..at], key, max_group, old_count, item)
    }

    if group.size <= max_group or group.all(item => key.is_blank(item)) { continue }
    new_item_has_key = group.any(item => item >= old_count and not key.is_blank(item))
    spec before = is_apart
    for done, item in group {
      invariant every each in 0..is_apart.size {
        is_apart[each]
          == (before[each]
            or (group[..done].has(each)
              and not key.has_key(each)
              and (each >= old_count or new_item_has_key)))
      }

      invariant every each in group[..done] { each < is_apart.size }

      if key.is_blank(item) and (item >= old_count or new_item_has_key) { is_apart[item] = true }
    }
  }

  var items = List<Size>()
  for item in 0..is_apart.size {
    if is_apart[item] { items.push(item) }
  }

  items
}

fn subdivided(take groups: List<List<Size>>, key: Grouping, max_group: Int) -> List<List<Size>> {
  proved require every group in groups {
    ascends(group) and every item in group { item < key.item_count() }
  }

  claim is_subdivision(old groups, key, max_group, result)

  var parts = List<List<Size>>()
  for group in take groups {
    if group.size <= max_group { parts.push(group) } else { parts.append(key.divide(group)) }
  }

  parts
}

fn KeyRule.has_lists(self) -> Bool { @key.has_lists() or @split_by.any(key => key.has_lists()) }

fn without_repeats(groups: [List<Size>]) -> List<List<Size>> {
  claim every group: List<Size> { result.has(group) == groups.has(group) }

  Set.of(groups).keys()
}

// The claims are written in terms of these definitions, which are never compiled. A rule's
// contract is `produces`, `skips` and `sets_apart`, which say exactly what it does.

// Whether the rule would pair two different items if it were the only rule.
pub spec fn Rule.produces(self, a: Size, b: Size) -> Bool {
  match @kind {
    :same_key(rule) => rule.produces(a, b)
    :window(order, size) => share_window(order.sorted, size, a, b)
  }
}

// Two items are paired if some number of the further keys, even none, leaves them in a group that
// fits.
spec fn KeyRule.produces(self, a: Size, b: Size) -> Bool {
  any depth in 0..=@split_by.size {
    any group: List<Size> {
      @is_group(depth, group) and group.size <= @max_group and group.has(a) and group.has(b)
    }
  }
}

// Whether the rule leaves out this group for its size.
pub spec fn Rule.skips(self, group: [Size]) -> Bool {
  @kind is :same_key(rule) and rule.skips(group)
}

// A part is skipped if every further key has been used, and it still doesn't fit.
spec fn KeyRule.skips(self, group: [Size]) -> Bool {
  @is_group(@split_by.size, group) and group.size > @max_group
}

// Whether the rule's further key at index `depth` sets the item apart, when the items before
// `old_count` are old.
pub spec fn Rule.sets_apart(self, depth: Int, item: Size, old_count: Size) -> Bool {
  @kind is :same_key(rule) and rule.sets_apart(depth, item, old_count)
}

// An item is set apart if a group that it's in is subdivided by a key that it lacks, and another
// there has, unless both are old.
spec fn KeyRule.sets_apart(self, depth: Int, item: Size, old_count: Size) -> Bool {
  0 <= depth < @split_by.size and not @split_by[depth].has_key(item) and any group: List<Size> {
    @is_group(depth, group) and group.size > @max_group and group.has(item) and any other in group {
      @split_by[depth].has_key(other) and max(item, other) >= old_count
    }
  }
}

// Whether the first of the rule's keys to tell two items apart is the further key at `depth`, and
// only because `blank` lacks it.
pub spec fn Rule.meets_blank(self, depth: Int, blank: Size, other: Size) -> Bool {
  @kind is :same_key(rule) and rule.meets_blank(depth, blank, other)
}

spec fn KeyRule.meets_blank(self, depth: Int, blank: Size, other: Size) -> Bool {
  0 <= depth < @split_by.size
    and @shares_keys(depth, blank, other)
    and not @split_by[depth].has_key(blank)
    and @split_by[depth].has_key(other)
}

// Whether two items share a value of the key, and agree in the first `depth` of the further keys.
spec fn KeyRule.shares_keys(self, depth: Int, a: Int, b: Int) -> Bool {
  @key.matches(a, b) and every i in 0..min(depth, @split_by.size) { @split_by[i].agree(a, b) }
}

// Whether `group` is one of the key's groups, at a `depth` of 0, or else a part that the further
// key at `depth - 1` makes of a group that's too large.
spec fn KeyRule.is_group(self, depth: Int, group: [Size]) -> Bool {
  decreases depth
  claim if result {
    ascends(group) and every item in group { item < @key.item_count() }
  }

  if depth <= 0 { return depth == 0 and @key.is_group(group) }
  depth <= @split_by.size and any whole: List<Size> {
    @is_group(depth - 1, whole)
      and whole.size > @max_group
      and @split_by[depth - 1].is_part_of(whole, group)
  }
}

// Whether the layout has just the pairs that this rule produces.
internal spec fn Rule.is_laid_out_in(self, layout: Layout) -> Bool {
  every a: Size, b: Size {
    if a != b { layout.overlaps(a, b) == @produces(a, b) }
  }
}

pub spec fn is_reported(skipped: [OversizedGroup], rule: Int, a: Size, b: Size) -> Bool {
  any group in skipped {
    group.rule == rule and group.items.has(a) and group.items.has(b)
  }
}

internal spec fn Rule.is_listed_in(self, entry: SetApart, old_count: Size) -> Bool {
  @kind is :same_key(rule) and rule.is_listed_in(entry, old_count)
}

// Whether the entry has some items, in ascending order, and they're just those that its further key
// sets apart under this rule.
spec fn KeyRule.is_listed_in(self, entry: SetApart, old_count: Size) -> Bool {
  entry.items.size > 0 and ascends(entry.items) and every item: Size {
    entry.items.has(item) == @sets_apart(entry.further_key, item, old_count)
  }
}

pub spec fn are_in_order(entries: [SetApart]) -> Bool {
  every i, later in entries {
    every earlier in entries[..i] {
      (earlier.rule, earlier.further_key) < (later.rule, later.further_key)
    }
  }
}

pub spec fn is_set_apart(entries: [SetApart], rule: Int, further_key: Int, item: Size) -> Bool {
  any entry in entries {
    entry.rule == rule and entry.further_key == further_key and entry.items.has(item)
  }
}

// Whether the rule has a key for which an item may have several values.
pub spec fn Rule.has_lists(self) -> Bool { @kind is :same_key(rule) and rule.has_lists() }

// The next three are loose bounds, which don't follow the subdividing. They aren't the contract,
// and no code is proved against them. Each claims how it bounds `produces` or `skips`, so that the
// laws in proved.stet would show a mistake in those definitions.

// Whether two items have enough in common for the rule to pair them.
pub spec fn Rule.may_pair(self, a: Size, b: Size) -> Bool {
  claim if @produces(a, b) { result } by { produced_items_match(self, a, b) }

  match @kind {
    :same_key(rule) => rule.key.matches(a, b)
    :window(order, size) => share_window(order.sorted, size, a, b)
  }
}

// Whether the rule has to pair the two items, or else skip a group that has both.
pub spec fn Rule.must_pair(self, a: Size, b: Size) -> Bool {
  claim if result {
    @produces(a, b) or any group: List<Size> { @skips(group) and group.has(a) and group.has(b) }
  } by {
    sharers_are_paired_or_skipped(self, a, b)
  }

  match @kind {
    :same_key(rule) => rule.shares_keys(rule.split_by.size, a, b)
    :window(order, size) => share_window(order.sorted, size, a, b)
  }
}

pub spec fn Rule.is_too_large(self, group: [Size]) -> Bool {
  claim if @skips(group) { result }

  @kind is :same_key(rule) and group.size > rule.max_group
}
