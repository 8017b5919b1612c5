// Why subdividing one key at a time gives the groups that a key rule asks for.
part of key_rule

// Whether `parts` has just each group that fits, and the parts of two or more items of those that
// don't.
spec fn is_subdivision(
  groups: [List<Size>],
  key: Grouping,
  max_group: Int,
  parts: [List<Size>],
) -> Bool {
  every part: List<Size> {
    parts.has(part) == any group in groups {
      if group.size <= max_group {
        part == group
      } else {
        part.size >= 2 and key.is_part_of(group, part)
      }
    }
  }
}

// Whether the first `depth` further keys make this group, or else it fitted before it came to them.
pub spec fn KeyRule.is_settled(self, depth: Int, group: [Size]) -> Bool {
  @is_group(depth, group)
    or (group.size <= @max_group and any earlier in 0..depth { @is_group(earlier, group) })
}

// What's true of the groups once `depth` of the further keys have been used.
spec fn KeyRule.is_divided_to(self, depth: Int, groups: [List<Size>]) -> Bool {
  every group: List<Size> {
    groups.has(group) == (group.size >= 2 and @is_settled(depth, group))
  }
}

// Whether the item lacks the key, in a group that's too large and has an item with it, and the two
// aren't both old.
spec fn is_apart_in(
  groups: [List<Size>],
  key: Grouping,
  max_group: Int,
  old_count: Size,
  item: Size,
) -> Bool {
  not key.has_key(item) and any group in groups {
    group.size > max_group
      and group.has(item)
      and any other in group { key.has_key(other) and max(item, other) >= old_count }
  }
}

proof fn finds_what_is_set_apart(rule: KeyRule, depth: Int, groups: [List<Size>], old_count: Size) {
  require 0 <= depth < rule.split_by.size, rule.is_divided_to(depth, groups)
  claim every item: Size {
    is_apart_in(groups, rule.split_by[depth], rule.max_group, old_count, item)
      == rule.sets_apart(depth, item, old_count)
  }
}

proof fn divides_further(rule: KeyRule, depth: Int, groups: [List<Size>], parts: [List<Size>]) {
  require 0 <= depth < rule.split_by.size, rule.is_divided_to(depth, groups)
  require is_subdivision(groups, rule.split_by[depth], rule.max_group, parts)
  claim rule.is_divided_to(depth + 1, parts)
}

proof fn pairs_what_fits(rule: KeyRule, groups: [List<Size>]) {
  require rule.is_divided_to(rule.split_by.size, groups)
  claim every a: Size, b: Size {
    if a != b {
      fit_together(groups, rule.max_group, a, b) == rule.produces(a, b)
    }
  }
}

// The items of a group share the keys that made it.
pub proof fn members_share_keys(rule: KeyRule, depth: Int, group: [Size], a: Size, b: Size) {
  require rule.is_group(depth, group), group.has(a), group.has(b)
  decreases depth
  claim rule.shares_keys(depth, a, b)

  if depth > 0 {
    prove every whole: List<Size> {
      if rule.is_group(depth - 1, whole) and whole.has(a) and whole.has(b) {
        rule.shares_keys(depth - 1, a, b)
      }
    } by {
      members_share_keys(rule, depth - 1, whole, a, b)
    }
  }
}

// Two items that share the first `depth` further keys are still in a group after those.
pub proof fn stay_together(rule: KeyRule, depth: Int, a: Size, b: Size) {
  require 0 <= depth <= rule.split_by.size, rule.shares_keys(depth, a, b)
  decreases depth
  claim any group: List<Size> {
    rule.is_settled(depth, group) and group.has(a) and group.has(b)
  }

  if depth == 0 {
    has_groups(rule.key)
  } else {
    stay_together(rule, depth - 1, a, b)
    prove every whole: List<Size> {
      if rule.is_settled(depth - 1, whole) and whole.has(a) and whole.has(b) {
        any group: List<Size> {
          rule.is_settled(depth, group) and group.has(a) and group.has(b)
        }
      }
    } by {
      has_part(rule.split_by[depth - 1], whole, a, b)
    }
  }
}

// With one value for each key, a group has every item that shares its keys.
pub proof fn sharers_are_members(rule: KeyRule, depth: Int, group: [Size], a: Size, b: Size) {
  require not rule.has_lists(),
    rule.is_group(depth, group),
    group.has(a),
    rule.shares_keys(depth, a, b)
  decreases depth
  claim group.has(b)

  if depth > 0 {
    prove every whole: List<Size> {
      if rule.is_group(depth - 1, whole) and whole.has(a) { whole.has(b) }
    } by {
      sharers_are_members(rule, depth - 1, whole, a, b)
    }
  }
}
