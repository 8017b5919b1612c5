// A saved piece that's been changed can't be read, is refused, or yields what it did before.
import bytes
import json
import pairs { Grouping, Pair, Piece, Plan, Rule, WrongPlan }
import ./helpers { plan_for, written }
import ./model { Items, ModelRules }

// Five items with one key.
fn plan_of_five() -> Plan {
  Plan.new(5, [Rule.same_key(Grouping.by([0; 5], key => key))])
}

// What a piece yields, or none if it wasn't read or is refused.
fn yield_of(plan: Plan, piece: Piece?) -> List<Pair>? {
  run = plan.run(try piece) catch WrongPlan {} { return none }
  run.list()
}

fn with_bit_flipped(saved: [u8], bit: Size) -> List<u8> {
  var changed = copy saved
  changed[bit / 8] ^= u8(1) << (bit % 8)
  changed
}

// The one-bit changes to a piece's bytes that make it yield other pairs.
fn harmful_bits(plan: Plan, piece: Piece) -> List<Size> {
  (saved, expected) = (bytes.encode(piece), plan.run(piece).list())
  List<Size>.filled_by(saved.size * 8, bit => bit).filter(bit => {
    changed = bytes.try_decode<Piece>(with_bit_flipped(saved, bit))
    yield_of(plan, changed) is some(found) and found != expected
  })
}

test "a piece whose end has moved up a row doesn't run" {
  plan = plan_of_five()
  saved = json.encode(plan.pieces(2)[0])
  expect written(plan.run(json.decode<Piece>(saved)).list()) == "0-1/0 0-2/0 0-3/0 0-4/0 1-2/0"

  changed = saved.replace(`"to":{"rule":0,"row":1,`, `"to":{"rule":0,"row":0,`)
  expect changed != saved
  expect yield_of(plan, json.try_decode<Piece>(changed)) is none
  expect json.decode<Piece>(changed) fails e and "{e}".contains("must match its checksum")
}

test "no one-bit change to a piece's bytes makes it yield other pairs" {
  plan = plan_of_five()
  piece = plan.pieces(2)[each(0..2)]
  expect plan.run(piece).count() == 5
  expect harmful_bits(plan, piece) == []
}

test "no change of one digit in a piece's JSON makes it yield other pairs" {
  plan = plan_of_five()
  piece = plan.pieces(2)[each(0..2)]
  (saved, expected) = (json.encode(piece), plan.run(piece).list())
  for at, byte in saved.bytes {
    if not byte.is_digit() { continue }
    for digit in 0..10 {
      changed = "{saved[..at]}{digit}{saved[at + 1..]}"
      if yield_of(plan, json.try_decode<Piece>(changed)) is some(found) { expect found == expected }
    }
  }
}

test "the rest of a stopped run resumes, and no one-bit change makes it yield other pairs" {
  plan = plan_of_five()
  var run = plan.run(plan.pieces(2)[0])
  expect written([try run.next(), try run.next()]) == "0-1/0 0-2/0"

  again = plan_of_five()
  rest = try bytes.try_decode<Piece>(bytes.encode(run.rest))
  expect written(again.run(rest).list()) == "0-3/0 0-4/0 1-2/0"
  expect harmful_bits(again, run.rest) == []
}

test "a piece's JSON can be spaced, reordered or escaped" {
  piece = plan_of_five().pieces(2)[0]
  saved = json.encode(piece)
  changed = each(
    json.pretty(saved),
    saved.replace(`"rule":0,"row":1`, `"row":1,"rule":0`),
    saved.replace("row", `r\u006fw`),
  )

  expect changed != saved and json.decode<Piece>(changed) == piece
}

type Format = as_json | as_bytes

fn Format.save(self, piece: Piece) -> List<u8> {
  match self {
    :as_json => json.encode(piece).into_bytes()
    :as_bytes => bytes.encode(piece)
  }
}

fn Format.read(self, saved: [u8]) -> Piece? {
  match self {
    :as_json => json.try_decode<Piece>(try saved.utf8())
    :as_bytes => bytes.try_decode<Piece>(saved)
  }
}

type Damage = flip(u8) | add(u8) | drop | repeat | swap_with(u8) | cut_off

fn Damage.applied(self, saved: [u8], at: Size) -> List<u8> {
  var changed = copy saved
  match self {
    :flip(bits) => changed[at] ^= bits
    :add(amount) => changed[at] = changed[at] +% amount
    :drop => _ = changed.remove(at)
    :repeat => changed.insert(at, saved[at])
    :swap_with(distance) => changed.swap(at, (at + Int(distance)) % saved.size)
    :cut_off => changed.truncate(at)
  }

  changed
}

type Count = Int where 1 <= it <= 4
type Steps = Int where 0 <= it <= 5

// One of a plan's pieces, and what's left of it after a few pairs.
data Job { items: Items, rules: ModelRules, count: Count, index: u8, steps: Steps }

fn Job.started(self) -> (Plan, Piece, Piece) {
  plan = plan_for(@items, @rules)
  piece = plan.pieces(@count)[Int(@index) % @count]
  var run = plan.run(piece)
  for _ in 0..@steps { _ = run.next() }
  rest = run.rest
  (plan, piece, rest)
}

test "a piece that's damaged anywhere yields its own pairs or doesn't run" (
  job: Job,
  format: Format,
  damage: Damage,
) {
  (plan, _, rest) = job.started()
  (saved, expected) = (format.save(rest), plan.run(rest).list())
  expect yield_of(plan, format.read(saved)) == expected
  for at in 0..saved.size {
    changed = format.read(damage.applied(saved, at))
    if yield_of(plan, changed) is some(found) { expect found == expected }
  }
}

test "a rest that's half written over its piece yields the pairs of one of them or doesn't run" (
  job: Job,
  format: Format,
) {
  (plan, piece, rest) = job.started()
  (before, after) = (format.save(piece), format.save(rest))
  for at in 0..min(before.size, after.size) {
    if yield_of(plan, format.read(after[..at] + before[at..])) is some(found) {
      expect found == plan.run(piece).list() or found == plan.run(rest).list()
    }
  }
}
