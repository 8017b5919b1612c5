// Walks the layouts' pairs in a fixed order. It finds each where its two items first meet, and
// passes over those of two old items, and those that an earlier layout has.
part plain, proofs/walk

import parallel
import ./layout { Layout, are_plain, are_same_size }

// Two items, by their indexes in the caller's list, and the index of the first rule that pairs
// them. `first` is less than `second`.
pub data Pair { first: Size, second: Size, rule: Size }

// A point in the walk: the places `row` and `column` in the line of one rule's layout. Any three
// numbers make a position, and most positions have no pair. The fields have no defaults, so that a
// saved position that has lost one is refused.
pub data Position { rule: Size, row: Size, column: Size }
Position is Ordered

// All that decides a plan's pairs and their order: a layout for each rule, and how many items at
// the start of the list are old. Old items have places in a layout like any others, so only the
// walk tells them apart.
pub type Walk { pub readonly layouts: [Layout], pub readonly old_count: Size, is_plain: Bool }
  claim are_same_size(@layouts) and @is_plain == are_plain(@layouts)

pub fn Walk.new(layouts: [Layout], old_count: Size) -> Walk {
  proved require are_same_size(layouts)

  Walk { layouts, old_count, is_plain: are_plain(layouts) }
}

pub const start = Position { rule: 0, row: 0, column: 0 }

// A position that comes after every pair.
pub fn Walk.end(self) -> Position { Position { rule: @layouts.size, row: 0, column: 0 } }

// Returns the first pair that's at or after `at` and before `stop`, and moves `at` just past it. If
// there's none, it moves `at` to `stop`. `all_plain` only makes it faster, as plain.stet explains.
pub inline fn Walk.next_pair(
  self,
  edit at: Position,
  stop: Position,
  all_plain: Bool = false,
) -> Pair? {
  proved require if all_plain { @is_plain }
  claim every pair: Pair {
    @lies_between(old at, stop, pair) == (result == pair or @lies_between(at, stop, pair))
  }

  claim if result is some(pair) { not @lies_between(at, stop, pair) }
  claim if result is none {
    every pair: Pair { not @lies_between(at, stop, pair) }
  }

  claim if old at <= stop { old at <= at <= stop }
  claim if old at <= stop { @rank(at) == @rank(old at) + Int(result is not none) }
  claim if result is none { at == stop } else { old at < stop }
  claim terminates

  while at < stop and at.rule < @layouts.size {
    decreases (@layouts.size - at.rule, max(@layouts[at.rule].line.size - at.row, 0))
    invariant every pair: Pair {
      @lies_between(old at, stop, pair) == @lies_between(at, stop, pair)
    }

    invariant @rank(min(at, stop)) == @rank(min(old at, stop))

    layout = @layouts[at.rule]
    if at.row >= layout.line.size {
      proof passes_rule(self, at, stop)
      at = Position { rule: at.rule + 1, row: 0, column: 0 }
      continue
    }

    a = layout.line[at.row]
    reach = if all_plain { layout.spans.only(a).end } else { layout.reach(at.row) }
    end = if at.rule == stop.rule and at.row == stop.row { min(reach, stop.column) } else { reach }
    for column in max(at.column, at.row + 1)..end {
      invariant every passed in max(at.column, at.row + 1)..column {
        not @has_pair_at(at.rule, at.row, passed)
      }

      b = layout.line[column]
      if not @has_new_item(a, b) { continue }
      earlier = @layouts[..at.rule]
      is_pair = if all_plain {
        is_free_in_plain(earlier, a, b)
      } else {
        layout.is_first_meeting(at.row, column) and is_free(earlier, a, b)
      }

      if is_pair {
        proof finds_pair(self, at, column)
        at.column = column + 1
        return Pair { first: min(a, b), second: max(a, b), rule: at.rule }
      }
    }

    proof passes_row(self, at, stop, end)
    at = Position { rule: at.rule, row: at.row + 1, column: 0 }
  }

  at = stop
  none
}

pub fn Walk.count(self) -> Int {
  claim result == @count_in_rules(@layouts.size)

  var total = 0
  for rule in 0..@layouts.size { total += @row_sizes(rule).sum() }

  total
}

// Returns how many pairs the walk finds in each row of one rule.
pub fn Walk.row_sizes(self, rule: Size) -> List<Int> {
  claim rule < @layouts.size and result.size == @layouts[rule].line.size
  claim every row, size in result { size == @count_in_row(rule, row, result.size) }
  claim result.sum() == @count_in_rows(rule, result.size)

  layout = @layouts[rule]
  if rule > 0 or not layout.is_plain() {
    return parallel.filled_by(layout.line.size, row => @row_size(rule, row))
  }

  new_before = if @old_count == 0 { List<Int>() } else { @new_places_before(layout) }
  parallel.filled_by(layout.line.size, row => @quick_row_size(new_before, row))
}

inline fn Walk.row_size(self, rule: Size, row: Size) -> Int {
  claim result == @count_in_row(rule, row, @row_count(rule))

  layout = @layouts[rule]
  earlier = @layouts[..rule]
  a = layout.line[row]
  reach = layout.reach(row)
  var size = 0
  for column in row + 1..reach {
    b = layout.line[column]
    size += Int(
      @has_new_item(a, b) and layout.is_first_meeting(row, column) and is_free(earlier, a, b)
    )
  }

  size
}

fn Walk.has_new_item(self, a: Size, b: Size) -> Bool { max(a, b) >= @old_count }

inline fn is_free(earlier: [Layout], a: Size, b: Size) -> Bool {
  not earlier.any(layout => layout.joins(a, b))
}

// Whether a rule before this one pairs the two items.
pub spec fn Walk.is_taken(self, rule: Int, a: Int, b: Int) -> Bool {
  any earlier in 0..min(rule, @layouts.size) { @layouts[earlier].overlaps(a, b) }
}

// Whether the pair is of two different items, of which the later is new, and names the first rule
// that pairs them.
pub spec fn Walk.is_candidate(self, pair: Pair) -> Bool {
  pair.first < pair.second
    and pair.rule < @layouts.size
    and pair.second >= @old_count
    and @layouts[pair.rule].overlaps(pair.first, pair.second)
    and not @is_taken(pair.rule, pair.first, pair.second)
}

// Whether the pair is a candidate whose position is at or after `from`, and before `to`.
pub spec fn Walk.lies_between(self, from: Position, to: Position, pair: Pair) -> Bool {
  if not @is_candidate(pair) { return false }
  a = @layouts[pair.rule].first_place(pair.first, pair.second)
  b = @layouts[pair.rule].first_place(pair.second, pair.first)
  position = Position { rule: pair.rule, row: min(a, b), column: max(a, b) }
  from <= position < to
}

pub spec fn Walk.count_between(self, from: Position, to: Position) -> Int {
  max(@rank(to) - @rank(from), 0)
}

// How many pairs come before this position.
pub spec fn Walk.rank(self, at: Position) -> Int {
  @count_in_rules(at.rule)
    + @count_in_rows(at.rule, at.row)
    + @count_in_row(at.rule, at.row, at.column)
}

// How many pairs the rules before `end` have.
pub spec fn Walk.count_in_rules(self, end: Int) -> Int {
  claim result >= 0

  range_list(0, min(end, @layouts.size)).sum(rule => @count_in_rows(rule, @row_count(rule)))
}

// How many pairs a rule has in the rows before `end`.
pub spec fn Walk.count_in_rows(self, rule: Int, end: Int) -> Int {
  claim result >= 0

  rows = @row_count(rule)
  range_list(0, min(end, rows)).sum(row => @count_in_row(rule, row, rows))
}

// How many pairs a row has in the columns before `end`.
pub spec fn Walk.count_in_row(self, rule: Int, row: Int, end: Int) -> Int {
  claim result >= 0

  if not (0 <= row < @row_count(rule)) { return 0 }
  range_list(row + 1, min(end, @layouts[rule].end_at(row)))
    .count(column => @has_pair_at(rule, row, column))
}

// Whether two items first meet at these places, they aren't both old, and no earlier rule pairs
// them.
pub spec fn Walk.has_pair_at(self, rule: Int, row: Int, column: Int) -> Bool {
  0 <= rule < @layouts.size
    and @layouts[rule].meets_first(row, column)
    and max(@layouts[rule].line[row], @layouts[rule].line[column]) >= @old_count
    and not @is_taken(rule, @layouts[rule].line[row], @layouts[rule].line[column])
}

pub spec fn Walk.row_count(self, rule: Int) -> Int {
  if 0 <= rule < @layouts.size { @layouts[rule].line.size } else { 0 }
}

// If a rule pairs two items, and one is new, then some rule is the first to.
pub proof fn some_rule_is_first(walk: Walk, pair: Pair) {
  require pair.first < pair.second, pair.second >= walk.old_count, pair.rule < walk.layouts.size
  decreases pair.rule
  claim if walk.layouts[pair.rule].overlaps(pair.first, pair.second) {
    any rule in 0..=pair.rule { walk.is_candidate(Pair { ..pair, rule }) }
  }

  if walk.layouts[..pair.rule].find_where(layout => layout.overlaps(pair.first, pair.second))
      is some(rule) {
    some_rule_is_first(walk, Pair { ..pair, rule })
  }
}
