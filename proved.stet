// The laws that take several calls to state. This file is only here for its proofs, and the
// package's users can't import it.
import bytes
import json
import ./grouping { are_value_groups, ascends, same_numbering }
import ./order { are_places }
import ./pairs {
  Grouping, Order, OversizedGroup, Pair, Piece, PieceCount, Plan, Rule, Run, are_skipped_by,
  are_too_large,
}
import ./rule {
  are_in_oversized, blank_is_paired_or_set_apart, is_in_set_apart, skipped_items_share_keys,
}
import ./walk

// A single run ends, and yields each of the plan's pairs once, and nothing else. `count` says how
// many that is.
pub fn single_run(plan: Plan) -> List<Pair> {
  claim every pair: Pair { result.count_of(pair) == Int(plan.has(pair)) }
  claim result.size == plan.size()
  claim if plan.count() returns count { result.size == count }
  claim terminates

  var run = plan.pairs(), found = List<Pair>()
  while run.next() is some(next) {
    decreases run.count_left()
    invariant found.size + run.count_left() == plan.size()
    invariant every pair: Pair {
      found.count_of(pair) + Int(run.has_left(pair)) == Int(plan.has(pair))
    }

    found.push(next)
  }

  found
}

// A single run yields the same pairs if it's stopped and resumed after every one.
pub fn resumed_single_run(plan: Plan) -> List<Pair> {
  claim succeeds and every pair: Pair { result.count_of(pair) == Int(plan.has(pair)) }

  one_pair_at_a_time(plan, plan.pairs().rest)
}

// Resuming always gets further, so any piece finishes, however often it's stopped.
fn one_pair_at_a_time(plan: Plan, piece: Piece) -> List<Pair> {
  proved require plan.owns(piece)
  claim succeeds and every pair: Pair { result.count_of(pair) == Int(plan.has_in(piece, pair)) }
  claim terminates

  var rest = piece, found = List<Pair>()
  loop {
    decreases plan.size_of(rest)
    invariant every pair: Pair {
      found.count_of(pair) + Int(plan.has_in(rest, pair)) == Int(plan.has_in(piece, pair))
    }

    var run = plan.run(rest)
    found.push(run.next() else return found)
    rest = run.rest
  }
}

// The checksum never turns away a piece that's intact.
pub proof fn saved_piece_reads_back(piece: Piece) {
  claim bytes.try_decode<Piece>(bytes.encode(piece)) == piece
  claim json.try_decode<Piece>(json.encode(piece)) == piece
}

// Two items come up once at most, whichever way round and under whichever rule, and never as one.
pub proof fn no_pair_is_repeated(plan: Plan, a: Pair, b: Pair) {
  require plan.has(a), plan.has(b)
  claim a.first != a.second
  claim if a.first == b.first and a.second == b.second { a == b }
  claim not (a.first == b.second and a.second == b.first)
}

// The pieces yield what a single run does, however many there are, in any order and wherever they
// stop. Each turn resumes the piece at that index for one pair, and the result is none if the turns
// leave a piece unfinished.
pub fn in_turns(plan: Plan, count: Size, turns: [Size]) -> List<Pair>? {
  proved require every turn in turns { turn < count }
  claim succeeds
  claim if succeeds and result is some(found) {
    every pair: Pair { found.count_of(pair) == Int(plan.has(pair)) }
  }

  var pieces = plan.pieces(count), found = List<Pair>()
  for turn in turns {
    invariant pieces.size == count and every piece in pieces { plan.owns(piece) }
    invariant every pair: Pair {
      found.count_of(pair) + pieces.count(piece => plan.has_in(piece, pair)) == Int(plan.has(pair))
    }

    var run = plan.run(pieces[turn])
    if run.next() is some(next) { found.push(next) }
    pieces[turn] = run.rest
  }

  for at, piece in pieces {
    invariant every pair: Pair {
      every i in 0..at { not plan.has_in(pieces[i], pair) }
    }

    var run = plan.run(piece)
    if run.next() is not none { return none }
  }

  found
}

// Any two pieces yield the same number of pairs, give or take one, and each yields its share of a
// single run.
pub fn yields_of_two(plan: Plan, count: PieceCount, a: Size, b: Size) -> (Int, Int) {
  require a < count, b < count
  claim succeeds and -1 <= result.0 - result.1 <= 1
  claim succeeds and result.0 == plan.size() / count + Int(a < plan.size() % count)

  pieces = plan.pieces(count)
  (yield_of(plan.run(pieces[a])), yield_of(plan.run(pieces[b])))
}

fn yield_of(take run: Run) -> Int {
  claim result == (old run).count_left()

  var found = 0
  while run.next() is not none {
    invariant found + run.count_left() == (old run).count_left()

    found += 1
  }

  found
}

// A pair has what the rule that it names asks for.
pub proof fn no_pair_is_invented(plan: Plan, rules: [Rule], skipped: [OversizedGroup], pair: Pair) {
  require plan.follows(rules, skipped), plan.has(pair)
  claim pair.rule < rules.size and rules[pair.rule].may_pair(pair.first, pair.second)
}

// Two items that a rule has to pair come under that rule or an earlier one, or else are both in a
// group that was reported for it, unless both are old.
pub proof fn no_pair_is_lost(plan: Plan, rules: [Rule], skipped: [OversizedGroup], pair: Pair) {
  require plan.follows(rules, skipped), pair.first < pair.second, pair.rule < rules.size
  require rules[pair.rule].must_pair(pair.first, pair.second), pair.second >= plan.old_count
  claim are_in_oversized(skipped, pair.rule, pair.first, pair.second)
    or any earlier in 0..=pair.rule { plan.has(Pair { ..pair, rule: earlier }) }

  walk.some_rule_is_first(plan.walk(), pair)
}

// A blank isn't a different value. Two items that a rule can only tell apart by one's blank come
// under that rule or an earlier one, or else the one with the blank is reported as set apart. That
// holds whichever of them is new.
pub proof fn no_pair_is_lost_to_a_blank(
  plan: Plan,
  rules: [Rule],
  skipped: [OversizedGroup],
  pair: Pair,
  further_key: Size,
  blank: Size,
  other: Size,
) {
  require plan.follows(rules, skipped), pair.rule < rules.size
  require pair.first == min(blank, other), pair.second == max(blank, other)
  require rules[pair.rule].meets_blank(further_key, blank, other), pair.second >= plan.old_count
  claim is_in_set_apart(plan.set_apart, pair.rule, further_key, blank)
    or any earlier in 0..=pair.rule { plan.has(Pair { ..pair, rule: earlier }) }

  blank_is_paired_or_set_apart(rules[pair.rule], further_key, blank, other, plan.old_count)
  walk.some_rule_is_first(plan.walk(), pair)
}

// A plan has a pair exactly when it has a new item, its rule produces it and no earlier rule does.
// So a group that fits its rule's limit is paired whole, whatever further keys the rule has.
pub proof fn pairs_are_exact(plan: Plan, rules: [Rule], skipped: [OversizedGroup], pair: Pair) {
  require plan.follows(rules, skipped)
  claim plan.has(pair)
    == (pair.first < pair.second
      and pair.second >= plan.old_count
      and pair.rule < rules.size
      and rules[pair.rule].produces(pair.first, pair.second)
      and every earlier in 0..pair.rule { not rules[earlier].produces(pair.first, pair.second) })
}

// A batch yields just those pairs of the whole plan that have a new item, each once and under the
// same rule. The result is the whole plan's pairs, and then the batch's.
pub fn whole_and_batch(
  item_count: Size,
  rules: [Rule],
  old_count: Size,
) -> (List<Pair>, List<Pair>) {
  claim every pair: Pair {
    result.1.count_of(pair)
      == Int(result.0.has(pair) and (pair.first >= old_count or pair.second >= old_count))
  }

  (whole, whole_skipped) = Plan.skipping_oversized(item_count, rules)
  (batch, batch_skipped) = Plan.skipping_oversized(item_count, rules, old_count)
  prove every pair: Pair {
    batch.has(pair) == (whole.has(pair) and pair.second >= old_count)
  } by {
    pairs_are_exact(whole, rules, whole_skipped, pair)
    pairs_are_exact(batch, rules, batch_skipped, pair)
  }

  (single_run(whole), single_run(batch))
}

// A batch reports the whole plan's oversized groups. It sets apart the same new items, and no old
// one that the whole plan doesn't.
pub proof fn batch_keeps_reports(
  whole: Plan,
  whole_skipped: [OversizedGroup],
  batch: Plan,
  batch_skipped: [OversizedGroup],
  rules: [Rule],
) {
  require whole.follows(rules, whole_skipped), whole.old_count == 0
  require batch.follows(rules, batch_skipped)
  claim every group: OversizedGroup { batch_skipped.has(group) == whole_skipped.has(group) }
  claim every index: Size, key: Size, item: Size {
    if item >= batch.old_count or is_in_set_apart(batch.set_apart, index, key, item) {
      is_in_set_apart(batch.set_apart, index, key, item)
        == is_in_set_apart(whole.set_apart, index, key, item)
    }
  }
}

// No group that fits its rule's limit is reported, whether by a plan or by `Plan.new`'s failure.
pub proof fn no_small_group_is_skipped(rules: [Rule], skipped: [OversizedGroup]) {
  require are_skipped_by(rules, skipped)
  claim are_too_large(rules, skipped)
}

// A report holds no unrelated item and leaves out no related one, so it can't excuse a lost pair.
pub proof fn reports_are_whole_groups(
  plan: Plan,
  rules: [Rule],
  skipped: [OversizedGroup],
  group: OversizedGroup,
  a: Size,
  b: Size,
) {
  require plan.follows(rules, skipped), skipped.has(group), group.items.has(a)
  claim group.rule < rules.size and rules[group.rule].skips(group.items)
  claim if group.items.has(b) { rules[group.rule].must_pair(a, b) }

  // With several values, b may be related to a by one that doesn't belong to this group.
  claim if rules[group.rule].must_pair(a, b) and not rules[group.rule].has_lists() {
    group.items.has(b)
  }

  claim ascends(group.items)

  skipped_items_share_keys(rules[group.rule], group.items, a, b)
}

// Reordering or repeating an item's values gives the very same key and order. A plan is made from
// nothing else, so its pairs, their order, its reports and its pieces are the same too.
pub fn regrouped(a: [List<Int>], b: [List<Int>]) -> (Grouping, Grouping) {
  proved require have_same_values(a, b)
  claim identical(result.0, result.1)

  (first, second) = (Grouping.by_each(a, list => list), Grouping.by_each(b, list => list))
  prove every x: List<List<Size>>, y: List<List<Size>> {
    if are_value_groups(a, list => list, x)
        and first.is_numbering_of(x)
        and are_value_groups(b, list => list, y)
        and second.is_numbering_of(y) {
      identical(first, second)
    }
  } by {
    has_each_group(a, b, x, y)
    has_each_group(b, a, y, x)
    same_members_sorted(x, y, (p, q) => p < q)
    same_numbering(first, second, x)
  }

  (first, second)
}

proof fn has_each_group(a: [List<Int>], b: [List<Int>], x: [List<Size>], y: [List<Size>]) {
  require have_same_values(a, b),
    are_value_groups(a, list => list, x),
    are_value_groups(b, list => list, y)
  claim every group in x { y.has(group) }
}

pub fn resorted(a: [List<Int>], b: [List<Int>]) -> (Order, Order) {
  proved require have_same_values(a, b)
  claim identical(result.0, result.1)

  prove every x: List<(Int, Size)>, y: List<(Int, Size)> {
    if are_places(a, list => list, x) and are_places(b, list => list, y) { x == y }
  } by {
    same_members_sorted(x, y, (p, q) => p < q)
  }

  (Order.by_each(a, list => list), Order.by_each(b, list => list))
}

pub spec fn have_same_values(a: [List<Int>], b: [List<Int>]) -> Bool {
  a.size == b.size and every i in 0..a.size {
    every value: Int { a[i].has(value) == b[i].has(value) }
  }
}

// A generic function's claims are proved for the types that something calls it with.
pub fn group_by_number(items: [Int?]) -> Grouping { Grouping.by(items, item => item) }
pub fn group_by_text(items: [Text?]) -> Grouping { Grouping.by(items, item => item) }
pub fn sort_by_number(items: [Int?]) -> Order { Order.by(items, item => item) }
pub fn sort_by_text(items: [Text?]) -> Order { Order.by(items, item => item) }

// These keys are like most callers': a record's field, which may be borrowed, or a tuple of them.
pub data Person { name: Text, born: Int, email: Text? }

pub fn group_by_field(people: [Person]) -> Grouping { Grouping.by(people, person => person.email) }
pub fn sort_by_field(people: [Person]) -> Order { Order.by(people, person => person.name[..]) }

pub fn group_by_tuple(people: [Person]) -> Grouping {
  Grouping.by(people, person => (person.name[..], person.born))
}

pub fn sort_by_tuple(people: [Person]) -> Order {
  Order.by(people, person => (person.name[..], person.born))
}

pub fn group_by_numbers(lists: [List<Int>]) -> Grouping { Grouping.by_each(lists, list => list) }
pub fn group_by_texts(lists: [List<Text>]) -> Grouping { Grouping.by_each(lists, list => list) }
pub fn sort_by_numbers(lists: [List<Int>]) -> Order { Order.by_each(lists, list => list) }
pub fn sort_by_texts(lists: [List<Text>]) -> Order { Order.by_each(lists, list => list) }
