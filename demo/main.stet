// A small duplicate finder. It plans its comparisons, runs them in three pieces, and stops each
// piece after every two pairs, as a worker might when it saves its progress.
import json
import pairs { Grouping, Order, Pair, Piece, Plan, Rule }

const pairs_per_save = 2

data Person { name: Text, town: Text, born: Int, email: Text? = none }

const people = [
  Person { name: "Ann Lee", town: "York", born: 1980, email: "ann@example.com" },
  Person { name: "Lee, Ann", town: "York", born: 1980, email: "ann@example.com" },
  Person { name: "Bo Diaz", town: "London", born: 1975 },
  Person { name: "Robert Diaz", town: "London", born: 1975 },
  Person { name: "Cy Young", town: "London", born: 1990 },
  Person { name: "Di Moss", town: "London", born: 1990 },
  Person { name: "Ed Park", town: "London", born: 1990 },
  Person { name: "Ed Parks", town: "Leeds", born: 1990 },
]

// These are in the order of the rules.
const reasons = ["same email", "same town", "near by name"]

fn rules() -> List<Rule> {
  email = Grouping.by(people, person => person.email)
  town = Grouping.by(people, person => person.town)
  born = Grouping.by(people, person => person.born)
  name = Order.by(people, person => person.name)
  [Rule.same_key(email), Rule.same_key_up_to(town, 2, split_by: [born]), Rule.window(name, 2)]
}

fn compare(pair: Pair) {
  Console.print("  {people[pair.first].name} / {people[pair.second].name}: {reasons[pair.rule]}")
}

// Compares a saved piece's next few pairs. Returns what to save for next time, unless it's done.
fn work_on(plan: Plan, saved: Str) -> Text? {
  var run = plan.run(json.decode<Piece>(saved))
  for _ in 0..pairs_per_save { compare(try run.next()) }
  json.encode(run.rest)
}

fn main() {
  (plan, skipped) = Plan.skipping_oversized(people.size, rules())
  for group in skipped {
    names = group.items.map(item => people[item].name).join(", ")
    Console.print("Too many for \"{reasons[group.rule]}\": {names}")
  }

  for index, piece in plan.pieces(3) {
    Console.print("Piece {index + 1}")
    var saved = json.encode(piece)
    while work_on(plan, saved) is some(rest) { saved = rest }
  }
}
