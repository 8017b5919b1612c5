import system { FakeStdout }

const readme: Str = embed "../README.md"
const source: Str = embed "nightly.stet"

fn Contacts.add_emails(edit self, emails: Str) {
  for email in emails.words() { @add(Contact { name: email, email }) }
}

// Merges every pair, and returns the night's emails, how many were old, and its pairs.
fn Contacts.run_night(edit self) -> (Text, Int, Text) {
  (emails, plan) = (@all().map(contact => contact.email), @plan())
  found = plan.pairs().list()
  @finish_night(found)
  (emails.join(" "), plan.old_count, found.map(pair => "{pair.first}-{pair.second}").join(" "))
}

test "a duplicate that's added after a merge is paired" {
  var contacts = Contacts {}
  contacts.add_emails("A A B")
  expect contacts.run_night() == ("A A B", 0, "0-1")

  contacts.add_emails("B C")
  expect contacts.run_night() == ("A B B C", 2, "1-2")

  contacts.add_emails("C")
  expect contacts.run_night() == ("A B C C", 3, "2-3")
}

test "a contact that a merge changes goes to the end, and is compared again" {
  var contacts = Contacts {}
  contacts.add_emails("A A B")
  contacts.add(Contact { name: "with a phone", email: "A", phone: "555 0101" })
  contacts.finish_night([Pair { first: 0, second: 3, rule: 0 }])
  expect contacts.all().map(contact => contact.phone else "-") == ["-", "-", "555 0101"]
  expect contacts.run_night() == ("A B A", 2, "0-2")
}

test "the example prints what its comment says" {
  var stdout = FakeStdout.new()
  code = with Console = edit stdout { main() }
  expect code == 0
  expect stdout.out.utf8_lossy().lines() == ["0-1, 0 old", "1-2, 2 old", "2-3, 3 old"]
}

// Users copy the example, so it has to be the program that's tested here.
test "README.md's nightly example is this program" {
  expect readme.contains(source.replace("import pairs", "import acme/pairs"))
}

// With so few values, generated contacts often share one.
type Value = Int where 0 <= it <= 2

// A night adds contacts with these emails and phones, and merges the pairs that `picks` choose.
data Night { added: Added, picks: Picks }
type Added = List<(Value, Value?)> where it.size <= 5
type Picks = List<u8> where it.size <= 4
type Nights = List<Night> where it.size <= 8

// This doesn't ask which contacts are old. Each has its own name, and one that a merge has changed
// is no longer equal to the one that was compared.
test "whatever is merged, every two contacts with one email are compared once, as they now are" (
  nights: Nights,
) {
  var contacts = Contacts {}, compared = Set<(Contact, Contact)>()
  for night_index, night in nights + [Night { added: [], picks: [] }] {
    for index, (email, phone) in night.added {
      name = "{night_index}.{index}"
      contacts.add(Contact { name, email: "{email}", phone: phone.map(number => "{number}") })
    }

    (all, found) = (contacts.all(), contacts.plan().pairs().list())
    for pair in found {
      expect compared.add((all[pair.first], all[pair.second]))
      expect compared.add((all[pair.second], all[pair.first]))
    }

    for second, b in all {
      expect all[..second].all(a => a.email != b.email or compared.has((a, b)))
    }

    duplicates = night.picks.filter_map(pick => found.get(Int(pick) % max(found.size, 1)))
    contacts.finish_night(duplicates)

    // Nor is a contact lost, unless it was merged into another.
    for index, contact in all {
      expect duplicates.any(pair => pair.second == index)
        or contacts.all().any(left => left.name == contact.name)
    }
  }
}
