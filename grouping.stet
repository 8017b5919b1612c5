// The items' keys, reduced to numbers so that the rest of the package needn't know their type.

// Says which items share a key. Equal keys have equal numbers, and a missing key has none.
pub type Grouping { numbers: List<Size?> }

// Groups the items by a key, which is computed once for each. Return none for an item that has no
// key, or all the blank ones will match each other.
pub fn Grouping.by<T, K: Key + Copy, E>(items: [T], key: fn(T) -> K? fails E) -> Grouping fails E {
  claim if succeeds { result.item_count() == items.size }
  claim if succeeds {
    every a in 0..items.size {
      result.has_key(a) == (key(items[a]) is not none)
        and every b in 0..items.size { result.agree(a, b) == (key(items[a]) == key(items[b])) }
    }
  }

  var known = Map<K, Size>(), numbers = List<Size?>()
  for at, item in items {
    invariant numbers.size == at
    invariant every i in 0..at {
      if key(items[i]) is some(value) {
        known.has(value) and numbers[i] == known.get(value)
      } else {
        numbers[i] is none
      }
    }

    invariant every value, number in known {
      number < known.size and every other, n in known { (n == number) == (other == value) }
    }

    if key(item) is some(value) {
      numbers.push(known.get_or_insert(value, known.size))
    } else {
      numbers.push(none)
    }
  }

  Grouping { numbers }
}

internal fn Grouping.item_count(self) -> Size { @numbers.size }

internal fn Grouping.is_blank(self, item: Size) -> Bool { @numbers[item] is none }

internal fn Grouping.items_with_key(self) -> List<Size> {
  claim every item: Size { result.has(item) == @has_key(item) }
  claim ascends(result)

  var items = List<Size>()
  for item, number in @numbers {
    if number is not none { items.push(item) }
  }

  items
}

// Returns the groups of two or more of these items that have the same key, or that all lack one.
// Each group keeps its items in the order given.
internal fn Grouping.divide(self, take items: List<Size>) -> List<List<Size>> {
  claim every a: Size, b: Size {
    if a != b {
      together(result, a, b) == ((old items).has(a) and (old items).has(b) and @agree(a, b))
    }
  }

  claim if ascends(old items) {
    every group in result { @is_part_of(old items, group) }
  }

  items.sort_by_int(item => @numbers[item] else -1)

  var groups = List<List<Size>>(), start = 0
  for at, item in items {
    invariant 0 <= start <= at
      and (start < items.size or at == items.size)
      and (at < items.size or start == at)
    invariant every i in start..min(at + 1, items.size) { @agree(items[i], items[start]) }
    invariant every i in 0..start {
      every j in start..items.size { not @agree(items[i], items[j]) }
    }

    invariant every a: Size, b: Size {
      if a != b {
        together(groups, a, b) == (items[..start].has(a) and items[..start].has(b) and @agree(a, b))
      }
    }

    end = at + 1
    if end < items.size and @numbers[items[end]] == @numbers[item] { continue }
    prove every b: Size {
      items[start..end].has(b) == (items.has(b) and @agree(items[start], b))
    }

    prove if ascends(old items) { @is_part_of(old items, items[start..end]) }
    if end - start > 1 { groups.push(copy items[start..end]) }
    start = end
  }

  groups
}

pub spec fn Grouping.has_key(self, item: Int) -> Bool {
  0 <= item < @numbers.size and @numbers[item] is not none
}

// Whether two items have the same key, or both lack one.
pub spec fn Grouping.agree(self, a: Int, b: Int) -> Bool { @numbers.get(a) == @numbers.get(b) }

pub spec fn Grouping.matches(self, a: Int, b: Int) -> Bool { @has_key(a) and @agree(a, b) }

// How many items have this one's key, including itself.
pub spec fn Grouping.group_size(self, item: Int) -> Int {
  range_list(0, @item_count()).count(other => @matches(item, other))
}

pub spec fn together(groups: [List<Size>], a: Size, b: Size) -> Bool {
  any group in groups { group.has(a) and group.has(b) }
}

// Whether `part` lists, in ascending order, just those of the items that agree with its first.
pub spec fn Grouping.is_part_of(self, items: [Size], part: [Size]) -> Bool {
  part.size > 0 and ascends(part) and every item: Size {
    part.has(item) == (items.has(item) and @agree(part[0], item))
  }
}

pub spec fn ascends(items: [Size]) -> Bool {
  every j in 0..items.size {
    every i in 0..j { items[i] < items[j] }
  }
}
