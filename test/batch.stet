// Times plans in which most items are old, and checks their counts and pieces. The argument is the
// number of items, and is a million if it's left out.
import pairs { Grouping, Order, Plan, Rule }
import ./helpers { has_pairs, piece_count }

// Item i has i, i + 1 and i + 2, so each new item is paired with the two before it.
fn chain(count: Size, new_count: Size) -> Bool {
  lists = List<List<Int>>.filled_by(count, i => [i, i + 1, i + 2])
  has_pairs("three values each", 2 * new_count, () => {
    rule = Rule.same_key(Grouping.by_each(lists, list => list))
    Plan.new(count, [rule], old_count: count - new_count)
  })
}

// The rule pairs every two items. The whole plan is counted and cut without looking at each pair,
// so a batch has to be too. That takes milliseconds, where looking would take minutes.
fn crowd(name: Str, rule: Rule, count: Size, new_count: Size) -> Bool {
  old_count = count - new_count
  plan = Plan.new(count, [rule], old_count)
  expected = old_count * new_count + new_count * (new_count - 1) / 2
  start = Clock.monotonic()
  is_right = plan.count() == expected and plan.pieces(piece_count).size == piece_count
  taken = Clock.monotonic() - start
  Console.print("{name}: {taken.ms()} ms to count and cut")
  if is_right and taken < 20s { return true }

  Log.line("{name}: expected {expected} pairs, counted and cut in under 20 s")
  false
}

fn main() -> u8 {
  count = helpers.item_count(least: 100) else return 2
  new_count = count / 100
  numbers = List.filled_by(count, i => i)
  group = Rule.same_key(Grouping.by(numbers, _ => true))
  window = Rule.window(Order.by(numbers, number => number % 1000), count)
  is_right = chain(count, new_count)
    and crowd("one group", group, count, new_count)
    and crowd("one window", window, count, new_count)
  if is_right { 0 } else { 1 }
}
