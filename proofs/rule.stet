// Why the items that a rule pairs, skips or sets apart are the ones that their keys would suggest.
part of rule

proof fn produced_items_match(rule: Rule, a: Size, b: Size) {
  claim if rule.kind is :same_key(keys) and keys.produces(a, b) { keys.key.matches(a, b) }

  if rule.kind is :same_key(keys) {
    prove every depth: Int, group: List<Size> {
      if keys.is_group(depth, group) and group.has(a) and group.has(b) { keys.key.matches(a, b) }
    } by {
      members_share_keys(keys, depth, group, a, b)
    }
  }
}

proof fn sharers_are_paired_or_skipped(rule: Rule, a: Size, b: Size) {
  claim if rule.kind is :same_key(keys) and keys.shares_keys(keys.split_by.size, a, b) {
    keys.produces(a, b)
      or any group: List<Size> { keys.skips(group) and group.has(a) and group.has(b) }
  }

  if rule.kind is :same_key(keys) and keys.shares_keys(keys.split_by.size, a, b) {
    stay_together(keys, keys.split_by.size, a, b)
  }
}

internal proof fn skipped_items_share_keys(rule: Rule, group: [Size], a: Size, b: Size) {
  require rule.skips(group), group.has(a)
  claim if group.has(b) { rule.must_pair(a, b) }
  claim if rule.must_pair(a, b) and not rule.has_lists() { group.has(b) }

  if rule.kind is :same_key(keys) {
    if group.has(b) { members_share_keys(keys, keys.split_by.size, group, a, b) }
    if rule.must_pair(a, b) and not rule.has_lists() {
      sharers_are_members(keys, keys.split_by.size, group, a, b)
    }
  }
}

internal proof fn blank_is_paired_or_set_apart(
  rule: Rule,
  depth: Int,
  blank: Size,
  other: Size,
  old_count: Size,
) {
  require rule.meets_blank(depth, blank, other), max(blank, other) >= old_count
  claim rule.sets_apart(depth, blank, old_count)
    or (rule.produces(blank, other) and rule.produces(other, blank))

  if rule.kind is :same_key(keys) { stay_together(keys, depth, blank, other) }
}
