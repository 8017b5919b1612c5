import system { FakeStdout }

fn Contacts.add_emails(edit self, emails: Str) {
  for email in emails.words() { @add(Contact { email }) }
}

// Merges every pair, and returns the night's emails, how many were old, and its pairs.
fn Contacts.run_night(edit self) -> (Text, Int, Text) {
  (emails, plan) = (@all().map(contact => contact.email), @plan())
  found = plan.pairs().list()
  @finish_night(found)
  (emails.join(" "), plan.old_count, found.map(pair => "{pair.first}-{pair.second}").join(" "))
}

test "a duplicate that's added after a merge is paired" {
  var contacts = Contacts {}
  contacts.add_emails("A A B")
  expect contacts.run_night() == ("A A B", 0, "0-1")

  contacts.add_emails("B C")
  expect contacts.run_night() == ("A B B C", 2, "1-2")

  contacts.add_emails("C")
  expect contacts.run_night() == ("A B C C", 3, "2-3")
}

test "the example prints what its comment says" {
  var stdout = FakeStdout.new()
  code = with Console = edit stdout { main() }
  expect code == 0
  expect stdout.out.utf8_lossy().lines() == ["0-1, 0 old", "1-2, 2 old", "2-3, 3 old"]
}
