// The two reports: the groups that were skipped for their size, and the items that were set apart.
// A rule's outcome only has lists of items, and this is where each gets the rule's index.
part of rule

// A group that a rule skipped for its size. `rule` is the rule's index, and `items` are the indexes
// of the group's items, in ascending order.
pub data OversizedGroup { rule: Size, items: List<Size> }

// The items that a rule parted from others of their group because they lack one of its further
// keys. `further_key` is that key's index in `split_by`, and `items` are in ascending order. An old
// item is only listed if it was parted from a new one.
pub data SetApart { rule: Size, further_key: Size, items: List<Size> }

internal fn oversized_entries(rule: Size, groups: [List<Size>]) -> List<OversizedGroup> {
  groups.map(items => OversizedGroup { rule, items })
}

// `by_key` has a list for each of the rule's further keys. One that's empty gets no entry.
internal fn set_apart_entries(rule: Size, take by_key: List<List<Size>>) -> List<SetApart> {
  claim go_by_rule_and_key(result)
  claim every entry in result {
    entry.rule == rule
      and entry.further_key < (old by_key).size
      and entry.items == (old by_key)[entry.further_key]
      and entry.items.size > 0
  }

  claim every further_key, items in old by_key {
    every item in items { is_in_set_apart(result, rule, further_key, item) }
  }

  var entries = List<SetApart>()
  for further_key, items in take by_key {
    if not items.is_empty() { entries.push(SetApart { rule, further_key, items }) }
  }

  entries
}

// The claims are written in terms of these definitions, which are never compiled.

// Whether these are all the groups that the rules skip, and no others.
pub spec fn are_skipped_by(rules: [Rule], groups: [OversizedGroup]) -> Bool {
  (every group in groups {
    group.rule < rules.size and rules[group.rule].skips(group.items)
  })
    and every index in 0..rules.size {
      every items: List<Size> {
        if rules[index].skips(items) { groups.has(OversizedGroup { rule: index, items }) }
      }
    }
}

// A loose bound on `are_skipped_by`, for a law in proved.stet.
pub spec fn are_too_large(rules: [Rule], groups: [OversizedGroup]) -> Bool {
  every group in groups {
    group.rule < rules.size and rules[group.rule].is_too_large(group.items)
  }
}

// Whether a group that's reported under this rule has both items.
pub spec fn are_in_oversized(groups: [OversizedGroup], rule: Int, a: Size, b: Size) -> Bool {
  any group in groups {
    group.rule == rule and group.items.has(a) and group.items.has(b)
  }
}

// Whether there's one entry, in order, for each rule and further key that set anything apart, and
// it lists just those items.
pub spec fn are_set_apart_by(rules: [Rule], entries: [SetApart], old_count: Size) -> Bool {
  (every entry in entries {
    entry.rule < rules.size and is_entry_of(rules[entry.rule], entry, old_count)
  })
    and go_by_rule_and_key(entries)
    and every index in 0..rules.size {
      every depth: Size, item: Size {
        if rules[index].sets_apart(depth, item, old_count) {
          is_in_set_apart(entries, index, depth, item)
        }
      }
    }
}

// Whether the entry has some items, in ascending order, and they're just those that its further key
// sets apart under this rule.
spec fn is_entry_of(rule: Rule, entry: SetApart, old_count: Size) -> Bool {
  entry.items.size > 0 and ascends(entry.items) and every item: Size {
    entry.items.has(item) == rule.sets_apart(entry.further_key, item, old_count)
  }
}

spec fn go_by_rule_and_key(entries: [SetApart]) -> Bool {
  every i, later in entries {
    every earlier in entries[..i] {
      (earlier.rule, earlier.further_key) < (later.rule, later.further_key)
    }
  }
}

// Whether the entry for this rule and further key lists the item.
pub spec fn is_in_set_apart(entries: [SetApart], rule: Int, further_key: Int, item: Size) -> Bool {
  any entry in entries {
    entry.rule == rule and entry.further_key == further_key and entry.items.has(item)
  }
}
