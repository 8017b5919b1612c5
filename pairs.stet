// Lists the pairs of items that are worth comparing, each pair once, under the first rule that
// produces it.

pub module

import bytes { Bytes }
import json { Json }
import ./cuts
import ./fingerprint { Fingerprint }
import ./grouping
import ./layout { Layout, are_same_size }
import ./order
import ./rule { Outcome, oversized_entries, set_apart_entries }
import ./walk { Position, Walk }

// A caller that saves one of these types records the name of the module that declares it. So moving
// one to another module can stop that caller from building.
pub type Grouping = grouping.Grouping
pub type GroupSize = rule.GroupSize
pub type Order = order.Order
pub type OversizedGroup = rule.OversizedGroup
pub type Pair = walk.Pair
pub type Rule = rule.Rule
pub type SetApart = rule.SetApart
pub type WindowSize = rule.WindowSize

// The pairs that some rules produce. It holds neither the items nor the pairs, and never changes.
pub type Plan {
  internal readonly layouts: List<Layout>,
  fingerprint: Fingerprint,
  // How many items at the start of the list are old. No pair has two of them.
  pub readonly old_count: Size,
  // The items that a rule parted from others for lack of a further key, by rule and then by key. An
  // old item is only listed if it was parted from a new one.
  pub readonly set_apart: List<SetApart>,
}
  claim are_same_size(@layouts)

internal fn Plan.walk(self) -> Walk { Walk.new(@layouts, @old_count) }

// `Plan.new` would have had to skip these groups.
pub data Oversized { groups: List<OversizedGroup> }

Oversized is Shown {
  fn text(self) -> Text {
    largest = @groups.max_by(group => group.items.size) else return "no group is over max_group"
    "max_group is exceeded by {@groups.size.with_noun("group", "groups")}, and the largest has "
      + "{largest.items.size} items, under rule {largest.rule}"
  }
}

// Makes a plan from rules that were all made from the same list of `item_count` items. It fails if
// any group is too large for its rule, so that none is skipped unnoticed. Setting items apart
// doesn't make it fail, so look at the plan's `set_apart` too.
//
// If the first `old_count` items have already been compared, the plan has only the pairs with a
// later item. The rules still see the whole list, so old items count toward a group's limit. Count
// them afresh for each plan, from the compared items that remain unchanged, since a count that's
// too high loses pairs with no warning.
pub fn Plan.new(item_count: Size, rules: [Rule], old_count: Size = 0) -> Plan fails Oversized {
  // Otherwise it panics.
  claim every each in rules { each.is_for(item_count) }
  claim old_count <= item_count

  claim if succeeds { result.old_count == old_count and result.follows(rules, []) }
  claim if fails Oversized { groups: refused } {
    not refused.is_empty() and are_skipped_by(rules, refused)
  }

  (plan, groups) = Plan.skipping_oversized(item_count, rules, old_count)
  if not groups.is_empty() { fail Oversized { groups } }
  plan
}

// Makes a plan that leaves out the groups that are too large, and returns them with it. Another
// rule may still pair their items. `old_count` is as for `Plan.new`.
pub fn Plan.skipping_oversized(
  item_count: Size,
  rules: [Rule],
  old_count: Size = 0,
) -> (Plan, List<OversizedGroup>) {
  require rules.all(each => each.is_for(item_count))
  require old_count <= item_count
  claim result.0.old_count == old_count and result.0.follows(rules, result.1)

  var layouts = List<Layout>(), skipped = List<OversizedGroup>(), set_apart = List<SetApart>()
  for index, each in rules {
    invariant layouts.size == index

    // The layouts have just the pairs of the rules so far.
    invariant every i in 0..index { rules[i].is_laid_out_in(layouts[i]) }

    // The reports have just what those rules skip and set apart.
    invariant are_skipped_by(rules[..index], skipped)
    invariant are_set_apart_by(rules[..index], set_apart, old_count)

    Outcome { layout, oversized, set_apart: by_key } = each.lay_out(item_count, old_count)
    layouts.push(layout)
    skipped.append(oversized_entries(index, oversized))
    set_apart.append(set_apart_entries(index, by_key))
  }

  checksum = fingerprint.of(Walk.new(layouts, old_count))
  (Plan { layouts, fingerprint: checksum, old_count, set_apart }, skipped)
}

// Returns a single run of all the pairs, rule by rule.
pub fn Plan.pairs(self) -> Run {
  claim every pair: Pair { result.has_left(pair) == @has(pair) }
  claim result.count_left() == @size()

  // It can be stopped and resumed like any piece.
  claim result.is_of(self) and @owns(result.rest)

  @run_of(@piece(walk.start, @walk().end()))
}

// Returns how many pairs a single run yields. It's quicker than the run, and uses every core.
pub fn Plan.count(self) -> Int {
  claim result == @size()

  @walk().count()
}

// A stretch of a plan's pairs. It can be saved or sent, and then run on any plan that was made from
// the same items, in the same order, by the same rules, with as many of them old. If it's damaged
// on the way, it can't be read.
pub type Piece { plan: Fingerprint, from: Position, to: Position }
Piece is Equal
pub Piece is Json, Bytes

// What every format writes for a piece. The checksum is only worked out as a piece is saved or
// read, so a run doesn't have to keep it up to date.
data SavedPiece { plan: Fingerprint, from: Position, to: Position, checksum: Fingerprint }

pub Piece is StandIn {
  rejection = "must match its checksum"

  fn stand_in(self) -> SavedPiece {
    checksum = fingerprint.of_piece(@plan, @from, @to)
    SavedPiece { plan: @plan, from: @from, to: @to, checksum }
  }

  fn from_stand_in(take saved: SavedPiece) -> Piece? {
    piece = Piece { plan: saved.plan, from: saved.from, to: saved.to }
    if piece.stand_in() == saved { piece } else { none }
  }
}

// The piece was cut from a plan with other pairs or another number of old items, so running it here
// could repeat or miss some.
pub data WrongPlan {}

WrongPlan is Shown {
  fn text(self) -> Text {
    "the piece is from a plan with different items, different rules or another number of old items"
  }
}

// A number of pieces that any plan can be cut into.
pub type PieceCount = Size where it >= 1

// Cuts the pairs into exactly `count` pieces, whose numbers of pairs differ by at most one. It
// counts them and then walks up to each cut, so very many pieces add about a single run's time.
// Asking for no pieces gives an empty list if there are no pairs, and otherwise panics.
pub fn Plan.pieces(self, count: Size) -> List<Piece> {
  claim result.size == count and every piece in result { @owns(piece) }

  // Each of the plan's pairs is in one piece, and no pair is in two.
  claim every pair: Pair {
    @has(pair) == any piece in result { @has_in(piece, pair) }
  }

  claim every pair: Pair {
    every i in 0..count {
      every j in 0..i { not (@has_in(result[i], pair) and @has_in(result[j], pair)) }
    }
  }

  // The pairs are shared out equally, and the earliest pieces get one each of those left over.
  claim every i, piece in result {
    @size_of(piece) == @size() / count + Int(i < @size() % count)
  }

  bounds = cuts.even_cuts(@walk(), count)
  pieces = List.filled_by(count, at => @piece(bounds[at], bounds[at + 1]))
  prove every pair: Pair {
    if @has(pair) {
      any i in 0..count { @has_in(pieces[i], pair) }
    }
  } by {
    walk.candidate_is_before(@walk(), bounds[count], pair)
    cuts.leave_no_gap(@walk(), bounds, count, pair)
  }

  pieces
}

// Returns a run of one piece's pairs. Runs share nothing that changes, so any number can go at
// once.
pub fn Plan.run(self, piece: Piece) -> Run fails WrongPlan {
  from self
  claim succeeds == @owns(piece)
  claim if succeeds { result.is_of(self) and result.rest == piece }
  claim if succeeds { result.count_left() == @size_of(piece) }
  claim if succeeds {
    every pair: Pair { result.has_left(pair) == @has_in(piece, pair) }
  }

  if piece.plan != @fingerprint { fail WrongPlan {} }
  @run_of(piece)
}

fn Plan.piece(self, from: Position, to: Position) -> Piece {
  Piece { plan: @fingerprint, from, to }
}

fn Plan.run_of(self, piece: Piece) -> Run {
  from self

  Run { walk: @walk(), rest: piece }
}

// An iterator over pairs. `rest` is the piece that it has yet to yield, which a later run can
// resume. It's unique, since running a copy would leave `rest` behind, and repeat pairs.
pub unique type Run { walk: Walk, pub readonly rest: Piece }

pub Run is Iterator {
  fn next(edit self) -> Pair? {
    // These hold for any piece, even a forged one.
    claim never panics
    claim terminates

    // So a run can't remember past pairs.
    claim never allocates

    // The pair that's returned was left, and is the only one that no longer is.
    claim every pair: Pair {
      (old self).has_left(pair) == (result == pair or @has_left(pair))
    }

    claim if result is some(pair) { not @has_left(pair) }
    claim if result is none {
      every pair: Pair { not @has_left(pair) }
    }

    claim (result is none) == ((old self).count_left() == 0)
    claim @count_left() == (old self).count_left() - Int(result is not none)
    claim identical(@walk, old @walk) and @rest.plan == old @rest.plan

    proof walk.rank_ascends(@walk, @rest.to, @rest.from)
    pair = @walk.next_in_run(edit @rest.from, @rest.to)
    proof walk.rank_ascends(@walk, @rest.from, @rest.to)
    pair
  }
}

// The claims are written in terms of these definitions, which are never compiled.

// Whether the pair is of two different items, of which the later is new, and names the first rule
// that pairs them.
pub spec fn Plan.has(self, pair: Pair) -> Bool { @walk().is_candidate(pair) }

pub spec fn Plan.has_in(self, piece: Piece, pair: Pair) -> Bool {
  @walk().lies_between(piece.from, piece.to, pair)
}

// Whether the plan has just the pairs that the rules produce and the items that they set apart, and
// `skipped` has what they skip.
pub spec fn Plan.follows(self, rules: [Rule], skipped: [OversizedGroup]) -> Bool {
  @layouts.size == rules.size
    and (every i in 0..rules.size { rules[i].is_laid_out_in(@layouts[i]) })
    and are_skipped_by(rules, skipped)
    and are_set_apart_by(rules, @set_apart, @old_count)
}

// The next three let a caller's claims name the definitions in reports.stet.

pub spec fn are_skipped_by(rules: [Rule], groups: [OversizedGroup]) -> Bool {
  rule.are_skipped_by(rules, groups)
}

pub spec fn are_too_large(rules: [Rule], groups: [OversizedGroup]) -> Bool {
  rule.are_too_large(rules, groups)
}

pub spec fn are_set_apart_by(rules: [Rule], entries: [SetApart], old_count: Size) -> Bool {
  rule.are_set_apart_by(rules, entries, old_count)
}

// How many pairs the plan has.
pub spec fn Plan.size(self) -> Int { @walk().count_in_rules(@layouts.size) }

pub spec fn Plan.size_of(self, piece: Piece) -> Int { @walk().count_between(piece.from, piece.to) }

pub spec fn Plan.owns(self, piece: Piece) -> Bool { piece.plan == @fingerprint }

pub spec fn Run.is_of(self, plan: Plan) -> Bool { identical(@walk, plan.walk()) }

pub spec fn Run.has_left(self, pair: Pair) -> Bool {
  @walk.lies_between(@rest.from, @rest.to, pair)
}

// How many pairs the run has yet to yield.
pub spec fn Run.count_left(self) -> Int { @walk.count_between(@rest.from, @rest.to) }
