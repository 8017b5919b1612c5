// Why subdividing one key at a time gives the groups that a key rule asks for.
part of rule

// Whether a group that isn't too large has both items.
spec fn fit_together(groups: [List<Size>], max_group: Int, a: Size, b: Size) -> Bool {
  any group in groups { group.size <= max_group and group.has(a) and group.has(b) }
}

// Whether `parts` has each group that fits, and otherwise only parts of those that don't.
spec fn is_subdivision(
  groups: [List<Size>],
  key: Grouping,
  max_group: Int,
  parts: [List<Size>],
) -> Bool {
  (every group in groups { group.size > max_group or parts.has(group) }) and every part in parts {
    any group in groups {
      if group.size <= max_group {
        part == group
      } else {
        not ascends(group) or key.is_part_of(group, part)
      }
    }
  }
}

// Whether the group shares the first `depth` further keys, or else fitted before it came to them.
spec fn KeyRule.is_settled(self, depth: Int, group: [Size]) -> Bool {
  @is_group(depth, group)
    or (group.size <= @max_group and any earlier in 0..depth { @is_group(earlier, group) })
}

// What's true of the groups once `depth` of the further keys have been used.
spec fn KeyRule.is_divided_to(self, depth: Int, groups: [List<Size>]) -> Bool {
  (every group in groups { @is_settled(depth, group) })
    and (every a: Size, b: Size {
      if a != b and @shares_keys(depth, a, b) { together(groups, a, b) }
    })
    and every a: Size, b: Size {
      every earlier in 0..depth {
        if a != b and @shares_keys(earlier, a, b) and @group_size(earlier, a) <= @max_group {
          fit_together(groups, @max_group, a, b)
        }
      }
    }
}

// Whether the entries have just what the first `depth` further keys set apart, in order.
spec fn KeyRule.is_reported_to(self, depth: Int, index: Int, entries: [SetApart]) -> Bool {
  (every entry in entries {
    entry.rule == index and entry.further_key < depth and @is_listed_in(entry)
  })
    and are_in_order(entries)
    and every earlier in 0..depth {
      every item: Size {
        if @sets_apart(earlier, item) { is_set_apart(entries, index, earlier, item) }
      }
    }
}

// Whether the item lacks the key, in a group that's too large and has an item with it.
spec fn is_apart_in(groups: [List<Size>], key: Grouping, max_group: Int, item: Size) -> Bool {
  not key.has_key(item) and any group in groups {
    group.size > max_group and group.has(item) and any other in group { key.has_key(other) }
  }
}

proof fn finds_what_is_set_apart(rule: KeyRule, depth: Int, groups: [List<Size>]) {
  require 0 <= depth < rule.split_by.size, rule.is_divided_to(depth, groups)
  claim every item: Size {
    is_apart_in(groups, rule.split_by[depth], rule.max_group, item) == rule.sets_apart(depth, item)
  }

  sizes_are_right(rule, depth, groups)
  prove every item: Size, other: Size {
    if rule.meets_blank(depth, item, other) and rule.group_size(depth, item) > rule.max_group {
      is_apart_in(groups, rule.split_by[depth], rule.max_group, item)
    }
  } by {
    prove every group in groups {
      if group.has(item) and group.has(other) { group.size > rule.max_group }
    } by {
      prove every earlier in 0..=depth {
        rule.group_size(depth, item) <= rule.group_size(earlier, item)
      }
    }
  }
}

proof fn divides_further(rule: KeyRule, depth: Int, groups: [List<Size>], parts: [List<Size>]) {
  require 0 <= depth < rule.split_by.size, rule.is_divided_to(depth, groups)
  require is_subdivision(groups, rule.split_by[depth], rule.max_group, parts)
  require every a: Size, b: Size {
    if a != b and together(groups, a, b) and rule.split_by[depth].agree(a, b) {
      together(parts, a, b)
    }
  }

  claim rule.is_divided_to(depth + 1, parts)

  prove every group in groups {
    every part in parts {
      if rule.is_group(depth, group) and rule.split_by[depth].is_part_of(group, part) {
        rule.is_group(depth + 1, part)
      }
    }
  }

  prove every part in parts { rule.is_settled(depth + 1, part) }
  prove every a: Size, b: Size {
    if fit_together(groups, rule.max_group, a, b) { fit_together(parts, rule.max_group, a, b) }
  }

  sizes_are_right(rule, depth, groups)
}

proof fn pairs_what_fits(rule: KeyRule, groups: [List<Size>]) {
  require rule.is_divided_to(rule.split_by.size, groups)
  claim every a: Size, b: Size {
    if a != b {
      fit_together(groups, rule.max_group, a, b) == rule.produces(a, b)
    }
  }

  sizes_are_right(rule, rule.split_by.size, groups)
  prove every group in groups {
    every depth in 0..=rule.split_by.size {
      every a: Size, b: Size {
        if rule.is_group(depth, group)
            and group.size <= rule.max_group
            and group.has(a)
            and group.has(b) {
          rule.produces(a, b)
        }
      }
    }
  }
}

proof fn keeps_what_is_skipped(rule: KeyRule, groups: [List<Size>], skipped: [Size]) {
  require rule.is_divided_to(rule.split_by.size, groups), rule.skips(skipped)
  claim any group in groups { group == skipped }

  prove skipped.has(skipped[0]) and skipped.has(skipped[1])
  prove together(groups, skipped[0], skipped[1])
  prove every group in groups {
    if group.has(skipped[0]) { group == skipped }
  } by {
    prove every item in skipped { group.has(item) }
    pigeonhole(skipped, item => item, group)
    prove rule.is_group(rule.split_by.size, group)
    prove every item in group { skipped.has(item) }
    same_members_sorted(group, skipped, (a, b) => a < b)
  }
}

proof fn sizes_are_right(rule: KeyRule, last: Int, groups: [List<Size>]) {
  claim every group in groups {
    every depth in 0..=last {
      every item in group {
        if rule.is_group(depth, group) { rule.group_size(depth, item) == group.size }
      }
    }
  } by {
    size_is_right(rule, depth, group, item)
  }
}

proof fn size_is_right(rule: KeyRule, depth: Int, group: [Size], item: Size) {
  require rule.is_group(depth, group), group.has(item)
  claim rule.group_size(depth, item) == group.size

  size_is_count(group, rule.key.item_count(), other => rule.shares_keys(depth, item, other))
}

// An ascending list of just the numbers below `end` that pass a test has one item for each.
proof fn size_is_count(items: [Size], end: Size, passes: fn(Int) -> Bool) {
  require ascends(items), every item: Size { items.has(item) == (item < end and passes(item)) }
  decreases end
  claim range_list(0, end).count(passes) == items.size

  if end > 0 {
    if passes(end - 1) {
      prove items.has(items[items.size - 1])
      size_is_count(items[..items.size - 1], end - 1, passes)
    } else {
      size_is_count(items, end - 1, passes)
    }
  }
}
