// What the scripts in this folder share.
import pairs { Plan }
import parallel

pub const piece_count = 64

// The script's argument, or a million if it's left out. If that isn't a number of at least `least`,
// it says so and returns none.
pub fn item_count(least: Size) -> Size? {
  argument = Env.args().first() else return 1_000_000
  if argument.to_int() is some(count) and count >= least { return count }

  Log.line("the number of items has to be {least} or more")
  none
}

// Whether the plan has this many pairs, however they're counted, and cuts them evenly.
pub fn has_pairs<E>(name: Str, expected: Int, make_plan: fn() -> Plan fails E) -> Bool {
  start = Clock.monotonic()
  plan = make_plan()
  planned = Clock.monotonic()
  sizes = parallel.map(plan.pieces(piece_count), piece => plan.run(piece).count())
  is_right = plan.count() == expected
    and plan.pairs().count() == expected
    and sizes == List.filled_by(
      piece_count,
      at => expected / piece_count + Int(at < expected % piece_count),
    )

  (planning, the_rest) = ((planned - start).ms(), (Clock.monotonic() - planned).ms())
  Console.print("{name}: {planning} ms to plan, {the_rest} ms to cut, count and run twice")
  if not is_right {
    Log.line("{name}: expected {expected} pairs, in even pieces")
  }

  is_right
}
