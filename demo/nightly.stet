import pairs { Grouping, Pair, Plan, Rule }

data Contact { name: Text, email: Text, phone: Text? = none }

// A contact stays in `checked` only while it's just as it was when it was compared.
type Contacts { checked: List<Contact> = [], unchecked: List<Contact> = [] }

fn Contacts.add(edit self, take contact: Contact) { @unchecked.push(contact) }

// A pair's indexes are in this list, which has the old contacts first.
fn Contacts.all(self) -> List<Contact> { @checked + @unchecked }

fn Contacts.plan(self) -> Plan {
  all = @all()
  email = Grouping.by(all, contact => contact.email)
  Plan.new(all.size, [Rule.same_key(email)], old_count: @checked.size)
}

// Call this once all the plan's pairs have been compared, even if none was a duplicate.
fn Contacts.finish_night(edit self, duplicates: [Pair]) {
  compared = @all()

  // A contact that's merged away leaves a gap for now, so that the later pairs' indexes still hold.
  var merged: List<Contact?> = compared.map(contact => some(contact))
  for pair in duplicates {
    kept = merged[pair.first] else continue
    removed = merged[pair.second].take() else continue
    merged[pair.first] = Contact { ..kept, phone: kept.phone else removed.phone }
  }

  // A contact that a merge has changed goes to the end, as new.
  self = Contacts {}
  for index, left in merged {
    contact = left else continue
    if contact == compared[index] { @checked.push(contact) } else { @add(contact) }
  }
}

fn main() {
  var contacts = Contacts {}

  // This gives 0-1 with none old, then 1-2 with two old, and then 2-3 with three old.
  for tonight in ["ann ann bo", "bo cy", "cy"] {
    for name in tonight.words() { contacts.add(Contact { name, email: "{name}@example.com" }) }
    plan = contacts.plan()

    // Your own comparison goes here. This takes every pair for a duplicate.
    duplicates = plan.pairs().list()
    for pair in duplicates {
      Console.print("{pair.first}-{pair.second}, {plan.old_count} old")
    }

    contacts.finish_night(duplicates)
  }
}
