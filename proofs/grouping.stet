// Why sorting by number gathers just the items that share a value.
part of grouping

spec fn is_membership_in(lists: [List<Size>], member: Membership) -> Bool {
  member.item < lists.size
    and if lists[member.item].is_empty() {
      member.number == blank
    } else {
      any number in lists[member.item] { number == member.number }
    }
}

spec fn go_by_item(found: [Membership]) -> Bool {
  every j in 0..found.size {
    every i in 0..j {
      found[i].number != found[j].number or found[i].item < found[j].item
    }
  }
}

// Whether the entries that have the same number are in ascending order of item.
spec fn ties_ascend<T: Exact>(entries: [T], number: fn(T) -> Int, item: fn(T) -> Size) -> Bool {
  every j in 0..entries.size {
    every i in 0..j {
      number(entries[i]) != number(entries[j]) or item(entries[i]) < item(entries[j])
    }
  }
}

// Whether `group` lists, in ascending order, just the items of the entries whose number is `n`.
spec fn is_gathering<T: Exact>(
  entries: [T],
  number: fn(T) -> Int,
  item: fn(T) -> Size,
  n: Int,
  group: [Size],
) -> Bool {
  ascends(group) and every each: Size {
    group.has(each) == any entry in entries { number(entry) == n and item(entry) == each }
  }
}

pub proof fn same_items(a: [Size], b: [Size]) {
  require ascends(a), ascends(b), every item: Size { a.has(item) == b.has(item) }
  claim a == b
}

// Two items that agree are in some part together.
pub proof fn has_part(key: Grouping, items: List<Size>, a: Size, b: Size) {
  require ascends(items), items.has(a), items.has(b), key.agree(a, b)

  // Without this, the lemma isn't proved when a caller's own claim relies on it.
  require items.size <= Size.max_items()
  claim any part: List<Size> { key.is_part_of(items, part) and part.has(a) and part.has(b) }

  prove every number: Int {
    if key.goes_in(a, number) and key.goes_in(b, number) {
      any part: List<Size> { key.is_part_of(items, part) and part.has(a) and part.has(b) }
    }
  } by {
    spec found = items.filter(item => key.goes_in(item, number))
    prove ascends(found)
  }

  prove key.matches(a, b) or (key.goes_in(a, blank) and key.goes_in(b, blank))
}

// Two items that have a value in common are in some group together.
pub proof fn has_groups(key: Grouping) {
  claim every a: Size, b: Size {
    if key.matches(a, b) {
      any group: List<Size> { key.is_group(group) and group.has(a) and group.has(b) }
    }
  } by {
    spec all = indexes(key.item_count())
    has_part(key, all, a, b)
  }
}

spec fn indexes(count: Size) -> List<Size> {
  claim result.size == count and every i, index in result { index == i }
  claim every index: Size { result.has(index) == (index < count) }

  if count == 0 { [] } else { indexes(count - 1) + [Size(count - 1)] }
}

proof fn dedup_leaves_no_ties(groups: [List<Size>]) {
  require groups.sorted((a, b) => a < b)
  decreases groups.size
  claim groups.deduped().strictly_sorted((a, b) => a < b)

  if groups.size > 0 {
    dedup_leaves_no_ties(groups[..groups.size - 1])
    spec kept = groups[..groups.size - 1].deduped()
    spec last = groups[groups.size - 1]
    if kept.size > 0 and last != kept[kept.size - 1] {
      prove kept[kept.size - 1] < last
      prove every group in kept { group < last }
    }
  }
}

proof fn has_just_these_groups(key: Grouping, groups: [List<Size>]) {
  require every group in groups { ascends(group) }
  require key.is_numbering_of(groups)

  claim every group: List<Size> {
    if group.size > 0 { key.is_group(group) == groups.has(group) }
  }

  prove every group: List<Size>, number: Int {
    if group.size > 0
        and ascends(group)
        and (every item: Size { group.has(item) == key.has_value(item, number) }) {
      groups.has(group)
    }
  } by {
    same_items(group, groups[number])
  }
}

proof fn matches_in_groups(key: Grouping, groups: [List<Size>], a: Size, b: Size) {
  require key.is_numbering_of(groups)

  claim key.matches(a, b) == together(groups, a, b)
}

pub proof fn same_numbering(a: Grouping, b: Grouping, groups: [List<Size>]) {
  require a.is_numbering_of(groups), b.is_numbering_of(groups), a.item_count() == b.item_count()
  claim identical(a, b)

  if a.numbers is :several(xs) and b.numbers is :several(ys) {
    prove every item in 0..xs.size { xs[item] == ys[item] } by {
      prove every number: Size { xs[item].has(number) == ys[item].has(number) } by {
        prove a.has_value(item, number) == b.has_value(item, number)
      }

      same_items(xs[item], ys[item])
    }
  }
}
