import pairs { Grouping, Order, Plan, Rule }

data Person { name: Text, surname: Text, town: Text, born: Int?, emails: List<Text> = [] }

const people = [
  Person { name: "Ann", surname: "Lee", town: "York", born: 1980, emails: ["ann@example.com"] },
  Person { name: "Anne", surname: "Lee", town: "Hull", born: 1980, emails: ["ann@example.com"] },
  Person { name: "Bo", surname: "Diaz", town: "York", born: 1975 },
  Person { name: "Bo", surname: "Dias", town: "Leeds", born: none },
]

fn main() {
  email = Grouping.by_each(people, person => person.emails)
  town = Grouping.by(people, person => person.town)
  born = Grouping.by(people, person => person.born)
  by_surname = Order.by(people, person => person.surname)
  plan = Plan.new(people.size, [
    Rule.same_key(email),  // Rule 0 pairs people who have an email in common.
    Rule.same_key_up_to(town, 100, split_by: [born]),  // Rule 1 pairs those in the same town.
    Rule.window(by_surname, 2),  // Rule 2 pairs neighbors in the order of surnames.
  ])

  for entry in plan.set_apart {
    Log.line("rule {entry.rule} set apart {entry.items.size} people with no year of birth")
  }

  for pair in plan.pairs() {
    (a, b) = (people[pair.first], people[pair.second])
    Console.print("{a.name} {a.surname} / {b.name} {b.surname}, by rule {pair.rule}")
  }
}
