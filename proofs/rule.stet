// Why subdividing one key at a time gives the groups that a key rule asks for.
part of rule

// Whether a group that isn't too large has both items.
spec fn fit_together(groups: [List<Size>], max_group: Int, a: Size, b: Size) -> Bool {
  any group in groups { group.size <= max_group and group.has(a) and group.has(b) }
}

// Whether `parts` has just each group that fits, and the parts of two or more items of those that
// don't.
spec fn is_subdivision(
  groups: [List<Size>],
  key: Grouping,
  max_group: Int,
  parts: [List<Size>],
) -> Bool {
  every part: List<Size> {
    parts.has(part) == any group in groups {
      if group.size <= max_group {
        part == group
      } else {
        part.size >= 2 and key.is_part_of(group, part)
      }
    }
  }
}

// Whether the first `depth` further keys make this group, or else it fitted before it came to them.
spec fn KeyRule.is_settled(self, depth: Int, group: [Size]) -> Bool {
  @is_group(depth, group)
    or (group.size <= @max_group and any earlier in 0..depth { @is_group(earlier, group) })
}

// What's true of the groups once `depth` of the further keys have been used.
spec fn KeyRule.is_divided_to(self, depth: Int, groups: [List<Size>]) -> Bool {
  every group: List<Size> {
    groups.has(group) == (group.size >= 2 and @is_settled(depth, group))
  }
}

// Whether the entries have just what the first `depth` further keys set apart, in order.
spec fn KeyRule.is_reported_to(
  self,
  depth: Int,
  index: Int,
  old_count: Size,
  entries: [SetApart],
) -> Bool {
  (every entry in entries {
    entry.rule == index and entry.further_key < depth and @is_listed_in(entry, old_count)
  })
    and are_in_order(entries)
    and every earlier in 0..depth {
      every item: Size {
        if @sets_apart(earlier, item, old_count) { is_set_apart(entries, index, earlier, item) }
      }
    }
}

// Whether the item lacks the key, in a group that's too large and has an item with it, and the two
// aren't both old.
spec fn is_apart_in(
  groups: [List<Size>],
  key: Grouping,
  max_group: Int,
  old_count: Size,
  item: Size,
) -> Bool {
  not key.has_key(item) and any group in groups {
    group.size > max_group
      and group.has(item)
      and any other in group { key.has_key(other) and max(item, other) >= old_count }
  }
}

proof fn finds_what_is_set_apart(rule: KeyRule, depth: Int, groups: [List<Size>], old_count: Size) {
  require 0 <= depth < rule.split_by.size, rule.is_divided_to(depth, groups)
  claim every item: Size {
    is_apart_in(groups, rule.split_by[depth], rule.max_group, old_count, item)
      == rule.sets_apart(depth, item, old_count)
  }
}

proof fn divides_further(rule: KeyRule, depth: Int, groups: [List<Size>], parts: [List<Size>]) {
  require 0 <= depth < rule.split_by.size, rule.is_divided_to(depth, groups)
  require is_subdivision(groups, rule.split_by[depth], rule.max_group, parts)
  claim rule.is_divided_to(depth + 1, parts)
}

proof fn pairs_what_fits(rule: KeyRule, groups: [List<Size>]) {
  require rule.is_divided_to(rule.split_by.size, groups)
  claim every a: Size, b: Size {
    if a != b {
      fit_together(groups, rule.max_group, a, b) == rule.produces(a, b)
    }
  }
}

proof fn produced_items_match(rule: Rule, a: Size, b: Size) {
  claim if rule.kind is :same_key(keys) and keys.produces(a, b) { keys.key.matches(a, b) }

  if rule.kind is :same_key(keys) {
    prove every depth: Int, group: List<Size> {
      if keys.is_group(depth, group) and group.has(a) and group.has(b) { keys.key.matches(a, b) }
    } by {
      members_share_keys(keys, depth, group, a, b)
    }
  }
}

proof fn sharers_are_paired_or_skipped(rule: Rule, a: Size, b: Size) {
  claim if rule.kind is :same_key(keys) and keys.shares_keys(keys.split_by.size, a, b) {
    keys.produces(a, b)
      or any group: List<Size> { keys.skips(group) and group.has(a) and group.has(b) }
  }

  if rule.kind is :same_key(keys) and keys.shares_keys(keys.split_by.size, a, b) {
    stay_together(keys, keys.split_by.size, a, b)
  }
}

// The items of a group share the keys that made it.
proof fn members_share_keys(rule: KeyRule, depth: Int, group: [Size], a: Size, b: Size) {
  require rule.is_group(depth, group), group.has(a), group.has(b)
  decreases depth
  claim rule.shares_keys(depth, a, b)

  if depth > 0 {
    prove every whole: List<Size> {
      if rule.is_group(depth - 1, whole) and whole.has(a) and whole.has(b) {
        rule.shares_keys(depth - 1, a, b)
      }
    } by {
      members_share_keys(rule, depth - 1, whole, a, b)
    }
  }
}

// Two items that share the first `depth` further keys are still in a group after those.
proof fn stay_together(rule: KeyRule, depth: Int, a: Size, b: Size) {
  require 0 <= depth <= rule.split_by.size, rule.shares_keys(depth, a, b)
  decreases depth
  claim any group: List<Size> {
    rule.is_settled(depth, group) and group.has(a) and group.has(b)
  }

  if depth == 0 {
    has_groups(rule.key)
  } else {
    stay_together(rule, depth - 1, a, b)
    prove every whole: List<Size> {
      if rule.is_settled(depth - 1, whole) and whole.has(a) and whole.has(b) {
        any group: List<Size> {
          rule.is_settled(depth, group) and group.has(a) and group.has(b)
        }
      }
    } by {
      has_part(rule.split_by[depth - 1], whole, a, b)
    }
  }
}

// With one value for each key, a group has every item that shares its keys.
proof fn sharers_are_members(rule: KeyRule, depth: Int, group: [Size], a: Size, b: Size) {
  require not rule.has_lists(),
    rule.is_group(depth, group),
    group.has(a),
    rule.shares_keys(depth, a, b)
  decreases depth
  claim group.has(b)

  if depth > 0 {
    prove every whole: List<Size> {
      if rule.is_group(depth - 1, whole) and whole.has(a) { whole.has(b) }
    } by {
      sharers_are_members(rule, depth - 1, whole, a, b)
    }
  }
}

internal proof fn skipped_items_share_keys(rule: Rule, group: [Size], a: Size, b: Size) {
  require rule.skips(group), group.has(a)
  claim if group.has(b) { rule.must_pair(a, b) }
  claim if rule.must_pair(a, b) and not rule.has_lists() { group.has(b) }

  if rule.kind is :same_key(keys) {
    if group.has(b) { members_share_keys(keys, keys.split_by.size, group, a, b) }
    if rule.must_pair(a, b) and not rule.has_lists() {
      sharers_are_members(keys, keys.split_by.size, group, a, b)
    }
  }
}

internal proof fn blank_is_paired_or_set_apart(
  rule: Rule,
  depth: Int,
  blank: Size,
  other: Size,
  old_count: Size,
) {
  require rule.meets_blank(depth, blank, other), max(blank, other) >= old_count
  claim rule.sets_apart(depth, blank, old_count)
    or (rule.produces(blank, other) and rule.produces(other, blank))

  if rule.kind is :same_key(keys) { stay_together(keys, depth, blank, other) }
}
