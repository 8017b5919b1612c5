// The items' keys, reduced to numbers so that the rest of the package needn't know their type.

// Says which items share a key. Equal keys have equal numbers, and a missing key has none.
pub type Grouping { numbers: List<Size?> }

// Groups the items by a key, which is computed once for each. Return none for an item that has no
// key, or all the blank ones will match each other.
pub fn Grouping.by<T, K: Key + Copy, E>(items: [T], key: fn(T) -> K? fails E) -> Grouping fails E {
  var known = Map<K, Size>(), numbers = List<Size?>()
  for item in items {
    if key(item) is some(value) {
      numbers.push(known.get_or_insert(value, known.size))
    } else {
      numbers.push(none)
    }
  }

  Grouping { numbers }
}

internal fn Grouping.item_count(self) -> Size { @numbers.size }

internal fn Grouping.items_with_key(self) -> List<Size> {
  var items = List<Size>()
  for item, number in @numbers {
    if number is not none { items.push(item) }
  }

  items
}

// Returns the groups of two or more of these items that have the same key, or that all lack one.
// Each group keeps its items in the order given.
internal fn Grouping.divide(self, take items: List<Size>) -> List<List<Size>> {
  items.sort_by_int(item => @numbers[item] else -1)
  var groups = List<List<Size>>()
  for group in items.chunks_by(item => @numbers[item]) {
    if group.size > 1 { groups.push(copy group) }
  }

  groups
}
