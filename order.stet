// The items' sorted order, reduced to indexes so that the rest of the package needn't know the type
// of the key.

// Says where items fall in a sort. `sorted` has the index of the item at each place, so an item is
// there once for each of its values.
pub type Order { internal readonly item_count: Size, internal readonly sorted: List<Size> }

// Sorts the items by a key, which is computed once for each. Items that tie stay in the order of
// the list. Return none for an item that has no key, and it's left out of the order. A key with a
// NaN anywhere in it sorts last.
pub fn Order.by<T, K: Ordered + Copy, E>(items: [T], key: fn(T) -> K? fails E) -> Order fails E {
  claim if succeeds { result.item_count == items.size }
  claim if succeeds {
    every index in 0..items.size { result.sorted.has(index) == (key(items[index]) is not none) }
  }

  claim if succeeds {
    every i, later in result.sorted {
      later < items.size and every earlier in result.sorted[..i] {
        earlier < items.size
          and key(items[earlier]) is some(a)
          and key(items[later]) is some(b)
          and (a < b or (a == b and earlier < later))
      }
    }
  }

  var keyed = List<(K, Size)>()
  for index, item in items {
    invariant every i, entry in keyed {
      entry.1 < index
        and key(items[entry.1]) == entry.0
        and every j in 0..i { keyed[j].1 < entry.1 }
    }

    invariant every done in 0..index {
      key(items[done]) is none or any entry in keyed { entry.1 == done }
    }

    if key(item) is some(value) { keyed.push((value, index)) }
  }

  keyed.sort_by(entry => entry.0)
  Order { item_count: items.size, sorted: keyed.map(entry => entry.1) }
}

// Sorts the items by a key that has a list of values, which is computed once for each. An item
// stands in the order once for each of its different values, so an empty list leaves it out. Items
// that tie stay in the order of the list. An item's values that have a NaN count as one, which
// sorts last.
pub fn Order.by_each<T, K: Ordered + Copy, E>(items: [T], values: fn(T) -> List<K> fails E) -> Order
    fails E {
  claim if succeeds { result.item_count == items.size }
  claim if succeeds {
    any entries: List<(K, Size)> {
      are_places(items, values, entries) and result.sorted == entries.map(entry => entry.1)
    }
  }

  Order { item_count: items.size, sorted: places(items, values).map(entry => entry.1) }
}

// Returns the value and the item's index for each place in the order.
fn places<T, K: Ordered + Copy, E>(items: [T], values: fn(T) -> List<K> fails E) -> List<(K, Size)>
    fails E {
  claim if succeeds { are_places(items, values, result) }

  var keyed = List<(K, Size)>()
  for index, item in items {
    invariant every i, entry in keyed {
      entry.1 < index
        and values(items[entry.1]).has(entry.0)
        and every j in 0..i { keyed[j].1 <= entry.1 }
    }

    invariant every done in 0..index {
      every value in values(items[done]) {
        any entry in keyed { entry.0 == value and entry.1 == done }
      }
    }

    var has_nan = false
    own = values(item)
    spec before = keyed
    for at, value in own {
      invariant keyed == before + own[..at].map(each => (each, index))

      // Only a value with a NaN in it differs from itself, so `dedup` would keep its repeats.
      if value != value {
        if has_nan { continue }
        has_nan = true
      }

      keyed.push((value, index))
    }
  }

  keyed.sort_by(entry => entry.0)
  prove keyed.sorted((a, b) => a < b)
  keyed.dedup()
  keyed
}

// Whether there's just one entry for each item's index and each of its different values, in order
// of value and then of index.
pub spec fn are_places<T: Exact, K: Exact + Ordered>(
  items: [T],
  values: fn(T) -> List<K>,
  entries: [(K, Size)],
) -> Bool {
  entries.strictly_sorted((a, b) => a < b)
    and (every entry in entries { entry.1 < items.size and values(items[entry.1]).has(entry.0) })
    and every index in 0..items.size {
      every value in values(items[index]) {
        any entry in entries { entry.0 == value and entry.1 == index }
      }
    }
}
