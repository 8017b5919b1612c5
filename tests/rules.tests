import pairs { Grouping, Order, Pair, Plan, Rule }
import ./model { Items, ModelRules }

test "a run yields the model's pairs, each once" (items: Items, rules: ModelRules) {
  found = model.plan_for(items, rules).pairs().list()
  expect model.in_order(found) == model.expected_pairs(items, rules)
}

fn listed(plan: Plan) -> Text {
  plan.pairs().map(pair => "{pair.first}-{pair.second}/{pair.rule}").join(" ")
}

// A rule's key here is one letter of a word, and "_" is a missing key.
fn letter(words: [Str], at: Size) -> Grouping {
  Grouping.by(words, word => if word[at] == '_' { none } else { word[at] })
}

test "a pair that shares two keys comes once, under the first" {
  words = ["ax", "ax", "bx", "by"]
  plan = Plan.new(4, [Rule.same_key(letter(words, 0)), Rule.same_key(letter(words, 1))])
  expect listed(plan) == "0-1/0 2-3/0 0-2/1 1-2/1"
}

test "items without a key don't share one" {
  expect listed(Plan.new(4, [Rule.same_key(letter(["_", "a", "_", "a"], 0))])) == "1-3/0"
}

test "there are no pairs without two items and a rule" {
  expect listed(Plan.new(0, [Rule.same_key(letter([], 0))])) == ""
  expect listed(Plan.new(1, [Rule.same_key(letter(["a"], 0))])) == ""
  expect listed(Plan.new(2, [])) == ""
}

data Person { name: Text, year: Int }

test "a key can borrow from its item, be a tuple, or never be missing" {
  people = [Person { name: "Ann", year: 1 }, Person { name: "Ann", year: 2 }]
  both = Rule.same_key(Grouping.by(people, person => (person.name[..], person.year)))
  name = Rule.same_key(Grouping.by(people, person => person.name[..]))
  expect Plan.new(2, [both, name]).pairs().list() == [Pair { first: 0, second: 1, rule: 1 }]
}

data NotANumber {}

test "a key's failure reaches the caller" {
  expect Grouping.by(["1", "x"], text => text.to_int() else fail NotANumber {}) fails NotANumber {}
}

fn window(words: [Str], size: pairs.WindowSize) -> Rule {
  Rule.window(Order.by(words, word => if word == "_" { none } else { word }), size)
}

test "a window pairs neighbors in the sort" {
  words = ["d", "b", "a", "c"]
  expect listed(Plan.new(4, [window(words, 2)])) == "1-2/0 1-3/0 0-3/0"
  expect listed(Plan.new(4, [window(words, 3)])) == "1-2/0 2-3/0 1-3/0 0-1/0 0-3/0"
}

test "ties keep the list's order, and an item without a key takes no room in the window" {
  expect listed(Plan.new(4, [window(["a", "_", "a", "a"], 2)])) == "0-2/0 2-3/0"
}

test "a window may be wider than the list" {
  expect listed(Plan.new(3, [window(["a", "b", "c"], Int.max_value())])) == "0-1/0 0-2/0 1-2/0"
}

test "a key that's NaN sorts last, and doesn't upset the others" {
  order = Order.by([2.0, 0.0 / 0.0, 1.0, 3.0], number => number)
  expect listed(Plan.new(4, [Rule.window(order, 2)])) == "0-2/0 0-3/0 1-3/0"
}
