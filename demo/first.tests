import pairs { Pair }
import parallel
import system { FakeLog, FakeStdout }

const readme: Str = embed "../README.md"
const source: Str = embed "first.stet"
const these_tests: Str = embed "first.tests"

test "README.md shows this program, and what it prints" {
  expect readme.contains(source.replace("import pairs", "import acme/pairs"))

  var stdout = FakeStdout.new()
  code = with Console = edit stdout, Log = FakeLog.new() { main() }
  expect code == 0
  expect readme.contains("```text\n{stdout.out.utf8_lossy()}```")
}

fn score(pair: Pair) -> Int { Int(people[pair.first].name == people[pair.second].name) }

test "README.md's shorter examples work on this program's people" {
  town = Grouping.by(people, person => person.town)
  born = Grouping.by(people, person => person.born)
  by_surname = Order.by(people, person => person.surname)
  surname = Grouping.by(people, person => person.surname)
  initial = Grouping.by(people, person => person.name.char_list().first())
  plan = Plan.new(people.size, [
    Rule.window(by_surname, 10),
    Rule.same_key(surname),  // This finds the Smiths that the window doesn't reach.
    Rule.same_key_up_to(town, 200, split_by: [born]),
    Rule.same_key_up_to(town, 200, split_by: [initial]),  // This finds a mistyped or missing year.
  ])

  scores = parallel.map(plan.pieces(64), piece => plan.run(piece).map(pair => score(pair)))
  expect scores.flatten() == [1, 0, 0, 0, 0, 0]

  least_email = Grouping.by(people, person => person.emails.min())
  expect Plan.new(people.size, [Rule.same_key(least_email)]).count() == 1
}

// An example that has no import isn't a whole program, so the test above has to hold its lines.
test "those are the shorter examples that README.md shows" {
  for after_fence in readme.split_text("```stet\n").list()[1..] {
    (example, _) = after_fence.cut_text("```")
    if example.starts_with("import") { continue }
    for line in example.lines() { expect these_tests.contains("  {line}\n") }
  }
}
