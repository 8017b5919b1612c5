// A rule on a shared key: which groups it makes, and how it subdivides those that are too large.
part proofs/key_rule

import ./grouping { Grouping, ascends, has_groups, has_part }

pub data KeyRule { key: Grouping, max_group: Int, split_by: List<Grouping> } where max_group >= 1

// `groups` are those of two or more items that are left once the large ones are subdivided, whether
// or not they fit. `set_apart` has a list of items for each further key.
pub data Division { groups: List<List<Size>>, set_apart: List<List<Size>> }

pub fn KeyRule.division(self, old_count: Size) -> Division {
  proved require every key in @split_by { key.item_count() == @key.item_count() }
  claim every a: Size, b: Size {
    if a != b {
      fit_together(result.groups, @max_group, a, b) == @produces(a, b)
    }
  }

  claim every group: List<Size> {
    (result.groups.has(group) and group.size > @max_group) == @skips(group)
  }

  claim result.set_apart.size == @split_by.size and @sets_apart_just(result.set_apart, old_count)

  var groups = @key.divide(@key.items_with_key()), set_apart = List<List<Size>>()
  for depth, key in @split_by {
    // Each group shares the keys so far, or else fitted before it came to them.
    invariant @is_divided_to(depth, groups)

    // The lists have just what those keys set apart.
    invariant set_apart.size == depth and @sets_apart_just(set_apart, old_count)

    proof finds_what_is_set_apart(self, depth, groups, old_count)
    set_apart.push(set_apart_by(groups, key, @max_group, old_count))

    spec before = groups
    groups = subdivided(groups, key, @max_group)

    // Different values may leave the same items in a part. Its copies would each be reported, and
    // would multiply at each further key.
    if @has_lists() { groups = without_repeats(groups) }
    proof divides_further(self, depth, before, groups)
  }

  proof pairs_what_fits(self, groups)
  Division { groups, set_apart }
}

// Returns the items that lack the key, from each group that's too large and has an item with it. An
// old item is left out unless that other one is new, since only then does its blank cost a pair.
fn set_apart_by(
  groups: [List<Size>],
  key: Grouping,
  max_group: Int,
  old_count: Size,
) -> List<Size> {
  claim ascends(result)
  claim every item: Size {
    result.has(item) == is_apart_in(groups, key, max_group, old_count, item)
  }

  var is_apart = List.filled(key.item_count(), false)
  for at, group in groups {
    invariant every item: Size {
      (item < is_apart.size and is_apart[item])
        == is_apart_in(groups[..at], key, max_group, old_count, item)
    }

    if group.size <= max_group or group.all(item => key.is_blank(item)) { continue }
    new_item_has_key = group.any(item => item >= old_count and not key.is_blank(item))
    spec before = is_apart
    for done, item in group {
      invariant every each in 0..is_apart.size {
        is_apart[each]
          == (before[each]
            or (group[..done].has(each)
              and not key.has_key(each)
              and (each >= old_count or new_item_has_key)))
      }

      invariant every each in group[..done] { each < is_apart.size }

      if key.is_blank(item) and (item >= old_count or new_item_has_key) { is_apart[item] = true }
    }
  }

  var items = List<Size>()
  for item in 0..is_apart.size {
    if is_apart[item] { items.push(item) }
  }

  items
}

fn subdivided(take groups: List<List<Size>>, key: Grouping, max_group: Int) -> List<List<Size>> {
  proved require every group in groups {
    ascends(group) and every item in group { item < key.item_count() }
  }

  claim is_subdivision(old groups, key, max_group, result)

  var parts = List<List<Size>>()
  for group in take groups {
    if group.size <= max_group { parts.push(group) } else { parts.append(key.divide(group)) }
  }

  parts
}

pub fn KeyRule.has_lists(self) -> Bool { @key.has_lists() or @split_by.any(key => key.has_lists()) }

fn without_repeats(groups: [List<Size>]) -> List<List<Size>> {
  claim every group: List<Size> { result.has(group) == groups.has(group) }

  Set.of(groups).keys()
}

// The claims are written in terms of these definitions, which are never compiled.

// Whether `group` is one of the key's groups, at a `depth` of 0, or else a part that the further
// key at `depth - 1` makes of a group that's too large.
pub spec fn KeyRule.is_group(self, depth: Int, group: [Size]) -> Bool {
  decreases depth
  claim if result {
    ascends(group) and every item in group { item < @key.item_count() }
  }

  if depth <= 0 { return depth == 0 and @key.is_group(group) }
  depth <= @split_by.size and any whole: List<Size> {
    @is_group(depth - 1, whole)
      and whole.size > @max_group
      and @split_by[depth - 1].is_part_of(whole, group)
  }
}

// Two items are paired if some number of the further keys, even none, leaves them in a group that
// fits.
pub spec fn KeyRule.produces(self, a: Size, b: Size) -> Bool {
  any depth in 0..=@split_by.size {
    any group: List<Size> {
      @is_group(depth, group) and group.size <= @max_group and group.has(a) and group.has(b)
    }
  }
}

// A part is skipped if every further key has been used, and it still doesn't fit.
pub spec fn KeyRule.skips(self, group: [Size]) -> Bool {
  @is_group(@split_by.size, group) and group.size > @max_group
}

// An item is set apart if a group that it's in is subdivided by a key that it lacks, and another
// there has, unless both are old.
pub spec fn KeyRule.sets_apart(self, depth: Int, item: Size, old_count: Size) -> Bool {
  0 <= depth < @split_by.size and not @split_by[depth].has_key(item) and any group: List<Size> {
    @is_group(depth, group) and group.size > @max_group and group.has(item) and any other in group {
      @split_by[depth].has_key(other) and max(item, other) >= old_count
    }
  }
}

// Whether two items share a value of the key, and agree in the first `depth` of the further keys.
pub spec fn KeyRule.shares_keys(self, depth: Int, a: Int, b: Int) -> Bool {
  @key.matches(a, b) and every i in 0..min(depth, @split_by.size) { @split_by[i].agree(a, b) }
}

pub spec fn KeyRule.meets_blank(self, depth: Int, blank: Size, other: Size) -> Bool {
  0 <= depth < @split_by.size
    and @shares_keys(depth, blank, other)
    and not @split_by[depth].has_key(blank)
    and @split_by[depth].has_key(other)
}

// Whether each list has, in ascending order, just the items that the further key at its index sets
// apart.
pub spec fn KeyRule.sets_apart_just(self, lists: [List<Size>], old_count: Size) -> Bool {
  every depth, items in lists {
    ascends(items) and every item: Size { items.has(item) == @sets_apart(depth, item, old_count) }
  }
}

// Whether a group that isn't too large has both items.
pub spec fn fit_together(groups: [List<Size>], max_group: Int, a: Size, b: Size) -> Bool {
  any group in groups { group.size <= max_group and group.has(a) and group.has(b) }
}
