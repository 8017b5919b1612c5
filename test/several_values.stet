// Times plans whose items have several values, and checks their counts and pieces. The argument is
// the number of items, and is a million if it's left out.
import pairs { Grouping, Order, Plan, Rule }
import ./helpers { has_pairs }

fn same(lists: [List<Int>]) -> Rule { Rule.same_key(Grouping.by_each(lists, list => list)) }

fn near(lists: [List<Int>], size: pairs.WindowSize) -> Rule {
  Rule.window(Order.by_each(lists, list => list), size)
}

// Item i has i, i + 1 and i + 2. So it shares a value with the next two items, which are also the
// later ones that a window of 4 holds it with.
fn chain(count: Size) -> Bool {
  lists = List<List<Int>>.filled_by(count, i => [i, i + 1, i + 2])
  expected = 2 * count - 3
  has_pairs("three values each", expected, () => Plan.new(count, [same(lists)]))
    and has_pairs("a window, then the same value", expected, () => {
      Plan.new(count, [near(lists, 4), same(lists)])
    })
}

// The first item shares a value with each of the others. That mustn't take time for all its values
// at each of its pairs.
fn hub(count: Size) -> Bool {
  var lists = List<List<Int>>.filled_by(count, i => [i])
  lists[0] = List.filled_by(count, i => i)
  has_pairs("one item with every value", count - 1, () => {
    Plan.new(count, [same(lists), near(lists, 2)])
  })
}

// Two items with many values, who meet only in the last half of them. Each meeting mustn't look
// through the first half again.
fn late_twins(count: Size) -> Bool {
  lists = List<List<Int>>.filled_by(4, item => {
    if item >= 2 {
      return List.filled_by(count / 2, i => i * 4 + (item - 2) * 2 + 1)
    }

    List.filled_by(count, i => if i < count / 2 { i * 4 + item * 2 } else { i * 4 })
  })

  has_pairs("two items that meet late", 5, () => Plan.new(4, [near(lists, 2), near(lists, 2)]))
}

fn main() -> u8 {
  count = helpers.item_count(least: 4) else return 2
  if chain(count) and hub(count) and late_twins(count) { 0 } else { 1 }
}
