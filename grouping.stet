// The items' keys, reduced to numbers so that the rest of the package needn't know their type.

// Says which items share a key's values. Equal values have equal numbers, and a blank has none.
pub type Grouping { numbers: Numbers }

type Numbers = one_each(List<Size?>) | several(List<List<Size>>)

// Stands for the number of the part that blanks go in, which comes before the others.
const blank = -1

// Groups the items by a key, which is computed once for each. Return none for an item that has no
// key, or all the blank ones will match each other.
pub fn Grouping.by<T, K: Key + Copy, E>(items: [T], key: fn(T) -> K? fails E) -> Grouping fails E {
  claim if succeeds { result.item_count() == items.size }
  claim if succeeds {
    every a in 0..items.size {
      result.has_key(a) == (key(items[a]) is not none)
        and every b in 0..items.size { result.agree(a, b) == (key(items[a]) == key(items[b])) }
    }
  }

  var known = Map<K, Size>(), numbers = List<Size?>()
  for at, item in items {
    invariant numbers.size == at
    invariant every i in 0..at {
      if key(items[i]) is some(value) {
        known.has(value) and numbers[i] == known.get(value)
      } else {
        numbers[i] is none
      }
    }

    invariant every value, number in known {
      number < known.size and every other, n in known { (n == number) == (other == value) }
    }

    if key(item) is some(value) {
      numbers.push(known.get_or_insert(value, known.size))
    } else {
      numbers.push(none)
    }
  }

  Grouping { numbers: :one_each(numbers) }
}

// Groups the items by a key that has a list of values, which is computed once for each. An item is
// in a group for each of its different values, whatever their order. An empty list is a blank.
pub fn Grouping.by_each<T, K: Key + Copy, E>(
  items: [T],
  values: fn(T) -> List<K> fails E,
) -> Grouping fails E {
  var known = Map<K, Size>(), groups = List<List<Size>>()
  for at, item in items {
    for value in values(item) {
      number = known.get_or_insert(value, groups.size)
      if number == groups.size { groups.push([]) }
      if groups[number].last() != at { groups[number].push(at) }
    }
  }

  // The numbers decide the order of the pairs, so they can't go by the order in which the values
  // came. They go by which items have them, and values that the same items have share one.
  groups.sort()
  groups.dedup()

  var lists = List.filled(items.size, List<Size>())
  for number, group in groups {
    for item in group { lists[item].push(number) }
  }

  Grouping { numbers: :several(lists) }
}

internal fn Grouping.item_count(self) -> Size {
  match @numbers {
    :one_each(numbers) => numbers.size
    :several(lists) => lists.size
  }
}

internal fn Grouping.has_lists(self) -> Bool { @numbers is :several(_) }

internal fn Grouping.is_blank(self, item: Size) -> Bool {
  match @numbers {
    :one_each(numbers) => numbers[item] is none
    :several(lists) => lists[item].is_empty()
  }
}

internal fn Grouping.items_with_key(self) -> List<Size> {
  claim every item: Size { result.has(item) == @has_key(item) }
  claim ascends(result)

  var items = List<Size>()
  for item in 0..@item_count() {
    if not @is_blank(item) { items.push(item) }
  }

  items
}

// Returns the groups of two or more of these items that have the same value, or that all lack one.
// Each group keeps its items in the order given.
internal fn Grouping.divide(self, take items: List<Size>) -> List<List<Size>> {
  claim every a: Size, b: Size {
    if a != b {
      together(result, a, b) == ((old items).has(a) and (old items).has(b) and @agree(a, b))
    }
  }

  claim if ascends(old items) {
    every group in result { @is_part_of(old items, group) }
  }

  match @numbers {
    :one_each(numbers) => gathered(items, item => numbers[item] else blank, item => item)
    :several(lists) => gathered(places(lists, items), place => place.number, place => place.item)
  }
}

// An item's place in the part that has this number.
data Place { number: Int, item: Size }

fn places(lists: [List<Size>], items: [Size]) -> List<Place> {
  var found = List<Place>()
  for item in items {
    if lists[item].is_empty() { found.push(Place { number: blank, item }) }
    for number in lists[item] { found.push(Place { number, item }) }
  }

  found
}

// Returns a group of items for each number that two or more entries have, in order of number.
fn gathered<T>(
  take entries: List<T>,
  number: fn(T) -> Int,
  item: fn(T) -> Size,
) -> List<List<Size>> {
  entries.sort_by_int(number)

  var groups = List<List<Size>>(), start = 0
  for at, entry in entries {
    end = at + 1
    if end < entries.size and number(entries[end]) == number(entry) { continue }
    if end - start > 1 { groups.push(entries[start..end].map(item)) }
    start = end
  }

  groups
}

// Whether the item has the value with this number.
pub spec fn Grouping.has_value(self, item: Int, number: Int) -> Bool {
  0 <= item < @item_count() and match @numbers {
    :one_each(numbers) => numbers[item] is some(own) and own == number
    :several(lists) => any own in lists[item] { own == number }
  }
}

pub spec fn Grouping.has_key(self, item: Int) -> Bool {
  any number: Int { @has_value(item, number) }
}

// Whether two items have a value in common.
pub spec fn Grouping.matches(self, a: Int, b: Int) -> Bool {
  any number: Int { @has_value(a, number) and @has_value(b, number) }
}

// Whether two items have a value in common, or both lack one.
pub spec fn Grouping.agree(self, a: Int, b: Int) -> Bool {
  @matches(a, b) or not (@has_key(a) or @has_key(b))
}

// How many items have this one's key, including itself.
pub spec fn Grouping.group_size(self, item: Int) -> Int {
  range_list(0, @item_count()).count(other => @matches(item, other))
}

pub spec fn together(groups: [List<Size>], a: Size, b: Size) -> Bool {
  any group in groups { group.has(a) and group.has(b) }
}

// Whether `part` lists, in ascending order, just those of the items that agree with its first.
pub spec fn Grouping.is_part_of(self, items: [Size], part: [Size]) -> Bool {
  part.size > 0 and ascends(part) and every item: Size {
    part.has(item) == (items.has(item) and @agree(part[0], item))
  }
}

pub spec fn ascends(items: [Size]) -> Bool {
  every j in 0..items.size {
    every i in 0..j { items[i] < items[j] }
  }
}
