// Times each stage on made-up records, and checks that the pieces add up to a single run. The
// argument is the number of records, and is a million if it's left out.
import pairs { Grouping, Order, Plan, Rule, Run }
import parallel
import random
import ./helpers { piece_count }

data Record { email: Text, town: Int, year: Int, name: Text }

// A town has about 100 records, but one in ten records are in the capital, which has to be
// subdivided. Names follow towns, so the window's pairs overlap with the towns'.
fn records(count: Int) -> List<Record> {
  var rng = random.new(1)
  List.filled_by(count, _ => {
    town = if rng.below(10) == 0 { 0 } else { 1 + rng.below(count.ceil_div(110)) }
    Record {
      email: "user{rng.below(count)}@example.com",
      town,
      year: rng.below(count.ceil_div(1000)),
      name: "{town} {rng.below(count)}",
    }
  })
}

// The checksum doesn't depend on the order of the pairs.
data Tally { count: Int = 0, checksum: u64 = 0 }

fn tally(take run: Run) -> Tally {
  var total = Tally {}
  for pair in take run {
    total.count += 1
    total.checksum = total.checksum +% u64(pair.first) *% u64(pair.second) +% u64(pair.rule)
  }

  total
}

fn timed<T, E>(stage: Str, work: fn() -> T fails E) -> T fails E {
  start = Clock.monotonic()
  answer = work()
  Console.print("{stage}: {(Clock.monotonic() - start).ms()} ms")
  answer
}

fn main() -> u8 {
  count = helpers.item_count(least: 1) else return 2
  items = records(count)
  rules = timed("rules", () => [
    Rule.same_key(Grouping.by(items, item => item.email[..])),
    Rule.same_key_up_to(Grouping.by(items, item => item.town), 500, split_by: [
      Grouping.by(items, item => item.year),
    ]),
    Rule.window(Order.by(items, item => item.name[..]), 50),
  ])

  plan = timed("plan", () => Plan.new(items.size, rules))
  pieces = timed("cutting", () => plan.pieces(piece_count))
  whole = timed("a single run", () => tally(plan.pairs()))
  parts = timed("the pieces", () => parallel.map(pieces, piece => tally(plan.run(piece))))
  Console.print("{whole.count.with_commas()} pairs")

  var checksum: u64 = 0
  for part in parts { checksum = checksum +% part.checksum }
  is_even = parts.all(part => 0 <= part.count - whole.count / piece_count <= 1)
  if is_even and (Tally { count: parts.sum(part => part.count), checksum }) == whole { return 0 }

  Log.line("the pieces are uneven, or don't add up to a single run")
  1
}
