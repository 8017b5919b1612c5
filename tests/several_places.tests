// Windows over an order in which an item has several values.
import pairs { Order, Plan, Rule }
import ./helpers { in_any_order }

fn in_window<K: Ordered + Copy>(lists: [List<K>], size: pairs.WindowSize) -> Text {
  in_any_order(Plan.new(lists.size, [Rule.window(Order.by_each(lists, values => values), size)]))
}

const surnames: List<List<Text>> = [
  ["Adams", "Young"],
  ["Baker"],
  ["Moss", "Moss"],
  ["Zane", "Young"],
  [],
]

test "an item stands in the order once for each of its different values" {
  expect in_window(surnames, 2) == "0-1/0 0-2/0 0-3/0 1-2/0"
  expect in_window(surnames, 3) == "0-1/0 0-2/0 0-3/0 1-2/0 2-3/0"
}

test "an item's own places take room in a window" {
  lists: List<List<Int>> = [[1], [2, 3], [4]]
  expect in_window(lists, 3) == "0-1/0 1-2/0"
  expect in_window(lists, 4) == "0-1/0 0-2/0 1-2/0"
}

test "a window over several values may be wider than the order" {
  expect in_window(surnames, Int.max_value()) == "0-1/0 0-2/0 0-3/0 1-2/0 1-3/0 2-3/0"
}

test "an item's values that have a NaN count as one, which goes last" {
  nan = 0.0 / 0.0
  numbers: List<List<F64>> = [[nan], [nan, 1.0, -nan, nan], [nan], [2.0]]
  tuples: List<List<(Int, F64)>> = [
    [(9, nan)],
    [(0, nan), (1, 1.0), (5, nan)],
    [(0, nan)],
    [(2, 2.0)],
  ]

  // The places are items 1, 3, 0, 1 and 2.
  expect in_window(numbers, 2) == "0-1/0 0-3/0 1-2/0 1-3/0"
  expect in_window(numbers, 3) == "0-1/0 0-2/0 0-3/0 1-2/0 1-3/0"
  expect in_window(tuples, 3) == in_window(numbers, 3)
}

test "the two zeros are one value" {
  numbers: List<List<F64>> = [[-1.0], [0.0, -0.0], [1.0]]
  expect in_window(numbers, 3) == "0-1/0 0-2/0 1-2/0"
}

test "a list of sort values is computed once for each item" {
  numbers = List.filled_by(50, index => index)
  var seen = List<Int>()
  _ = Order.by_each(numbers, number => {
    seen.push(number)
    [number % 3, number % 5]
  })

  expect seen == numbers
}
