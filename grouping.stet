// The items' keys, reduced to numbers so that the rest of the package needn't know their type.
part proofs/grouping

// Says which items share a key's values. Equal values have equal numbers, and a blank has none.
//
// The numbers decide the order of the groups, and so of the pairs, which saved pieces rely on. `by`
// numbers the values as they first appear, and `by_each` sorts the groups by their lists of items.
// When each item has at most one value, no two groups start with the same item, so both put the
// groups in order of their first items. That's why a caller can change from one to the other and
// keep its pieces, which tests/pinned.tests checks.
pub type Grouping { numbers: Numbers }
  claim if @numbers is :several(lists) {
    every list in lists { ascends(list) }
  }

// `one_each` is only there to save time and memory, as plain.stet explains.
type Numbers = one_each(List<Size?>) | several(List<List<Size>>)

// Stands for the number of the part that blanks go in, which comes before the others.
const blank = -1

// Groups the items by a key, which is computed once for each. Return none for an item that has no
// key, or all the blank ones will match each other.
pub fn Grouping.by<T, K: Key + Copy, E>(items: [T], key: fn(T) -> K? fails E) -> Grouping fails E {
  claim if succeeds { result.item_count() == items.size and not result.has_lists() }
  claim if succeeds {
    every a in 0..items.size {
      result.has_key(a) == (key(items[a]) is not none)
        and every b in 0..items.size { result.agree(a, b) == (key(items[a]) == key(items[b])) }
    }
  }

  var known = Map<K, Size>(), numbers = List<Size?>()
  for at, item in items {
    invariant numbers.size == at
    invariant every i in 0..at {
      if key(items[i]) is some(value) {
        known.has(value) and numbers[i] == known.get(value)
      } else {
        numbers[i] is none
      }
    }

    invariant every value, number in known {
      number < known.size and every other, n in known { (n == number) == (other == value) }
    }

    if key(item) is some(value) {
      numbers.push(known.get_or_insert(value, known.size))
    } else {
      numbers.push(none)
    }
  }

  Grouping { numbers: :one_each(numbers) }
}

// Groups the items by a key that has a list of values, which is computed once for each. An item is
// in a group for each of its different values, whatever their order. An empty list is a blank.
// Leave missing values out of the list, or they'll all match each other.
pub fn Grouping.by_each<T, K: Key + Copy, E>(
  items: [T],
  values: fn(T) -> List<K> fails E,
) -> Grouping fails E {
  claim if succeeds { result.item_count() == items.size }
  claim if succeeds {
    every a in 0..items.size {
      result.has_key(a) == not values(items[a]).is_empty() and every b in 0..items.size {
        result.matches(a, b) == any value in values(items[a]) { values(items[b]).has(value) }
      }
    }
  }

  // Each value makes a group of the items that have it, and there are no other groups.
  claim if succeeds {
    every group: List<Size> {
      if group.size > 0 {
        result.is_group(group) == is_value_group(items, values, group)
      }
    }
  }

  // So it depends on nothing but which items have which values.
  claim if succeeds {
    any sorted: List<List<Size>> {
      are_value_groups(items, values, sorted) and result.is_numbering_of(sorted)
    }
  }

  groups = value_groups(items, values)
  grouping = numbered(groups, items.size)
  prove every a in 0..items.size {
    every b in 0..items.size {
      grouping.matches(a, b) == any value in values(items[a]) { values(items[b]).has(value) }
    }
  } by {
    matches_in_groups(grouping, groups, a, b)
  }

  prove every a in 0..items.size { grouping.has_key(a) == not values(items[a]).is_empty() } by {
    prove values(items[a]).is_empty() or values(items[a]).has(values(items[a])[0])
  }

  proof has_just_these_groups(grouping, groups)

  grouping
}

// Returns the group for each value. Their order decides the order of the pairs, so it can't depend
// on how an item's values were listed. They're sorted by their items, and values that the same
// items have share one.
fn value_groups<T, K: Key + Copy, E>(
  items: [T],
  values: fn(T) -> List<K> fails E,
) -> List<List<Size>> fails E {
  claim if succeeds { are_value_groups(items, values, result) }
  claim if succeeds {
    every group in result { is_value_group(items, values, group) }
  }

  claim if succeeds {
    every a in 0..items.size {
      every value in values(items[a]) {
        any group in result { are_holders(items, values, value, group) }
      }
    }
  }

  var known = Map<K, Size>(), groups = List<List<Size>>()
  for at, item in items {
    invariant known.size == groups.size
    invariant every i, entry in known.entry_list() { entry.value == i }
    invariant every _, number in known { groups[number].size > 0 and ascends(groups[number]) }
    invariant every value, number in known {
      every i: Size {
        groups[number].has(i) == (i < at and values(items[i]).has(value))
      }
    }

    invariant every i in 0..at {
      every value in values(items[i]) { known.has(value) }
    }

    own = values(item)
    for done, value in own {
      invariant known.size == groups.size
      invariant every i, entry in known.entry_list() { entry.value == i }
      invariant every _, number in known { groups[number].size > 0 and ascends(groups[number]) }
      invariant every each, number in known {
        every i: Size {
          groups[number].has(i)
            == ((i < at and values(items[i]).has(each)) or (i == at and own[..done].has(each)))
        }
      }

      invariant every i in 0..at {
        every each in values(items[i]) { known.has(each) }
      }

      invariant every each in own[..done] { known.has(each) }

      number = known.get_or_insert(value, groups.size)
      if number == groups.size { groups.push([]) }
      if groups[number].last() != at { groups[number].push(at) }
    }
  }

  prove every value, number in known { are_holders(items, values, value, groups[number]) }
  prove every group in groups { is_value_group(items, values, group) }
  prove every a in 0..items.size {
    every value in values(items[a]) {
      any group in groups { are_holders(items, values, value, group) }
    }
  }

  prove every group: List<Size> {
    if is_value_group(items, values, group) { group.size > 0 and groups.has(group) }
  } by {
    prove every other in groups {
      if (every item: Size { group.has(item) == other.has(item) }) { group == other }
    } by {
      same_items(group, other)
    }
  }

  sorted_once(groups)
}

fn sorted_once(take groups: List<List<Size>>) -> List<List<Size>> {
  claim result.strictly_sorted((a, b) => a < b)
  claim every group: List<Size> { result.has(group) == (old groups).has(group) }

  groups.sort()
  proof dedup_leaves_no_ties(groups)
  groups.dedup()
  groups
}

// Gives each item the indexes of the groups that it's in.
fn numbered(groups: [List<Size>], item_count: Size) -> Grouping {
  proved require every group in groups { ascends(group) }
  claim result.item_count() == item_count and result.is_numbering_of(groups)

  var lists = List.filled(item_count, List<Size>())
  for number, group in groups {
    invariant lists.size == item_count and every list in lists { ascends(list) }
    invariant every n in 0..number {
      every each in groups[n] { each < item_count }
    }

    for done, item in group {
      invariant every each in group[..done] { each < item_count }
      invariant every each in 0..item_count {
        every n: Size {
          lists[each].has(n)
            == ((n < number and groups[n].has(each)) or (n == number and group[..done].has(each)))
        }
      }

      lists[item].push(number)
    }
  }

  Grouping { numbers: :several(lists) }
}

internal fn Grouping.item_count(self) -> Size {
  match @numbers {
    :one_each(numbers) => numbers.size
    :several(lists) => lists.size
  }
}

internal fn Grouping.has_lists(self) -> Bool { @numbers is :several(_) }

internal fn Grouping.is_blank(self, item: Size) -> Bool {
  match @numbers {
    :one_each(numbers) => numbers[item] is none
    :several(lists) => lists[item].is_empty()
  }
}

internal fn Grouping.items_with_key(self) -> List<Size> {
  claim every item: Size { result.has(item) == @has_key(item) }
  claim ascends(result)

  var items = List<Size>()
  for item in 0..@item_count() {
    if not @is_blank(item) { items.push(item) }
  }

  items
}

// Returns the groups of two or more of these items that have the same value, or that all lack one.
// They come in order of number, so the blanks are first.
internal fn Grouping.divide(self, take items: List<Size>) -> List<List<Size>> {
  proved require ascends(items) and every item in items { item < @item_count() }
  claim every group in result { group.size >= 2 and @is_part_of(old items, group) }
  claim every group: List<Size> {
    if group.size >= 2 and @is_part_of(old items, group) { result.has(group) }
  }

  match @numbers {
    :one_each(numbers) => gathered(items, item => number_of(numbers, item), item => item)
    :several(lists) => {
      found = memberships(lists, items)
      prove every n: Int, item: Size {
        (items.has(item) and @goes_in(item, n)) == found.has(Membership { number: n, item })
      }

      gathered(found, member => member.number, member => member.item)
    }
  }
}

// A sort's key has to be defined for any item, though `divide` is proved to pass only those in
// range.
fn number_of(numbers: [Size?], item: Size) -> Int {
  if item < numbers.size and numbers[item] is some(number) { number } else { blank }
}

// Says that the item goes in the part that has this number.
data Membership { number: Int, item: Size }

fn memberships(lists: [List<Size>], items: [Size]) -> List<Membership> {
  proved require ascends(items) and every list in lists { ascends(list) }
  claim every item in items { item < lists.size }
  claim every member: Membership {
    result.has(member) == (items.has(member.item) and is_membership_in(lists, member))
  }

  claim go_by_item(result)

  var found = List<Membership>()
  for item in items {
    if lists[item].is_empty() { found.push(Membership { number: blank, item }) }
    for number in lists[item] { found.push(Membership { number, item }) }
  }

  found
}

// Returns a group of items for each number that two or more entries have, in order of number.
fn gathered<T>(
  take entries: List<T>,
  number: fn(T) -> Int,
  item: fn(T) -> Size,
) -> List<List<Size>> {
  proved require ties_ascend(entries, number, item)
  claim every group in result {
    group.size >= 2 and any n: Int { is_gathering(old entries, number, item, n, group) }
  }

  claim every n: Int, group: List<Size> {
    if group.size >= 2 and is_gathering(old entries, number, item, n, group) { result.has(group) }
  }

  entries.sort_by_int(number)

  var groups = List<List<Size>>(), start = 0
  for at, entry in entries {
    invariant 0 <= start <= at
      and (start < entries.size or at == entries.size)
      and (at < entries.size or start == at)
    invariant every i in start..min(at + 1, entries.size) {
      number(entries[i]) == number(entries[start])
    }

    invariant every i in 0..start {
      every j in start..entries.size { number(entries[i]) < number(entries[j]) }
    }

    invariant every i in 0..start {
      every group: List<Size> {
        if group.size >= 2 and is_gathering(old entries, number, item, number(entries[i]), group) {
          groups.has(group)
        }
      }
    }

    end = at + 1
    if end < entries.size and number(entries[end]) == number(entry) { continue }
    prove is_gathering(entries, number, item, number(entry), entries[start..end].map(item))
    prove is_gathering(old entries, number, item, number(entry), entries[start..end].map(item))
    prove every group: List<Size> {
      if is_gathering(old entries, number, item, number(entry), group) {
        group == entries[start..end].map(item)
      }
    } by {
      same_items(group, entries[start..end].map(item))
    }

    if end - start > 1 { groups.push(entries[start..end].map(item)) }
    start = end
  }

  groups
}

// Whether `group` lists, in ascending order, just the items that have this value.
pub spec fn are_holders<T: Exact, K: Exact>(
  items: [T],
  values: fn(T) -> List<K>,
  value: K,
  group: [Size],
) -> Bool {
  ascends(group) and every i: Size {
    group.has(i) == (i < items.size and values(items[i]).has(value))
  }
}

// Whether `group` is the group for one of the items' values.
pub spec fn is_value_group<T: Exact, K: Exact>(
  items: [T],
  values: fn(T) -> List<K>,
  group: [Size],
) -> Bool {
  any i in 0..items.size {
    any value in values(items[i]) { are_holders(items, values, value, group) }
  }
}

// Whether these are the groups for all the items' values, sorted, and each once.
pub spec fn are_value_groups<T: Exact, K: Exact>(
  items: [T],
  values: fn(T) -> List<K>,
  groups: [List<Size>],
) -> Bool {
  groups.strictly_sorted((a, b) => a < b)
    and every group: List<Size> { groups.has(group) == is_value_group(items, values, group) }
}

// Whether each item has a list of just the indexes of the groups that it's in.
pub spec fn Grouping.is_numbering_of(self, groups: [List<Size>]) -> Bool {
  @has_lists() and every item: Int, number: Int {
    @has_value(item, number)
      == (0 <= number < groups.size and any each in groups[number] { each == item })
  }
}

// Whether the item has the value with this number.
pub spec fn Grouping.has_value(self, item: Int, number: Int) -> Bool {
  0 <= item < @item_count() and match @numbers {
    :one_each(numbers) => numbers[item] is some(own) and own == number
    :several(lists) => any own in lists[item] { own == number }
  }
}

pub spec fn Grouping.has_key(self, item: Int) -> Bool {
  claim every number: Int {
    if @has_value(item, number) { result }
  }

  claim if result { @has_value(item, @first_number(item)) }

  @first_number(item) != blank
}

spec fn Grouping.first_number(self, item: Int) -> Int {
  if not (0 <= item < @item_count()) { return blank }
  match @numbers {
    :one_each(numbers) => numbers[item] else blank
    :several(lists) => lists[item].first() else blank
  }
}

// Whether two items have a value in common.
pub spec fn Grouping.matches(self, a: Int, b: Int) -> Bool {
  any number: Int { @has_value(a, number) and @has_value(b, number) }
}

// Whether two items have a value in common, or both lack one.
pub spec fn Grouping.agree(self, a: Int, b: Int) -> Bool {
  @matches(a, b) or not (@has_key(a) or @has_key(b))
}

// Whether the item goes in the part with this number.
pub spec fn Grouping.goes_in(self, item: Int, number: Int) -> Bool {
  if number == blank { not @has_key(item) } else { @has_value(item, number) }
}

// Whether `group` lists, in ascending order, just the items that have some one value.
pub spec fn Grouping.is_group(self, group: [Size]) -> Bool {
  ascends(group) and any number: Int {
    every item: Size { group.has(item) == @has_value(item, number) }
  }
}

// Whether `part` lists, in ascending order, just those of the items that have some one value, or
// just those that have none.
pub spec fn Grouping.is_part_of(self, items: [Size], part: [Size]) -> Bool {
  any number: Int { @is_part(items, number, part) }
}

spec fn Grouping.is_part(self, items: [Size], number: Int, part: [Size]) -> Bool {
  ascends(part) and every item: Size {
    part.has(item) == (items.has(item) and @goes_in(item, number))
  }
}

pub spec fn together(groups: [List<Size>], a: Size, b: Size) -> Bool {
  any group in groups { group.has(a) and group.has(b) }
}

pub spec fn ascends(items: [Size]) -> Bool {
  every j in 0..items.size {
    every i in 0..j { items[i] < items[j] }
  }
}
