// These tests walk layouts in which an item has any number of places.

const item_count = 5

type Item = Int where 0 <= it < item_count
type Items = List<Item> where it.size <= 12
type Width = Int where 1 <= it <= 12

// Some items that are added to a layout together, as a group or an order is.
data Stretch { items: Items, window: Width }
type Stretches = List<Stretch> where it.size <= 4
type Rules = List<Stretches> where it.size <= 3

fn laid_out(stretches: [Stretch]) -> Layout {
  var layout = Layout.new(item_count)
  for stretch in stretches {
    layout.add(stretch.items.map(item => Size(item)), stretch.window)
  }

  layout
}

fn walked(walk: Walk) -> List<Pair> {
  var at = start, found = List<Pair>()
  while walk.next_pair(edit at, walk.end()) is some(pair) { found.push(pair) }
  found
}

// Looks in every window, and remembers the pairs that it has seen.
fn remembered(rules: [Stretches]) -> List<Pair> {
  var seen = Set<(Int, Int)>(), found = List<Pair>()
  for rule, stretches in rules {
    for stretch in stretches {
      for at, a in stretch.items {
        for b in stretch.items[at..].first_items(stretch.window) {
          (first, second) = (min(a, b), max(a, b))
          if a != b and seen.add((first, second)) { found.push(Pair { first, second, rule }) }
        }
      }
    }
  }

  found
}

test "the walk finds each pair just where its items first meet" (rules: Rules) {
  old_count = each(0..=item_count)
  layouts = rules.map(laid_out)
  walk = Walk.new(layouts, old_count)
  expected = remembered(rules).filter(pair => pair.second >= old_count)
  expect walked(walk) == expected
  for rule in 0..rules.size {
    expect walk.row_sizes(rule).sum() == expected.count(pair => pair.rule == rule)
  }
}

test "an item that meets itself isn't a pair" {
  layout = laid_out([Stretch { items: [0, 0, 1, 0, 1], window: 3 }])
  expect walked(Walk.new([layout], old_count: 0)) == [Pair { first: 0, second: 1, rule: 0 }]
}
