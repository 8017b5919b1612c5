// How each move of the walk changes its rank.
part of walk

pub proof fn rank_ascends(walk: Walk, from: Position, to: Position) {
  claim if from <= to { walk.rank(from) <= walk.rank(to) }

  rows = walk.row_count(from.rule)
  count_in_row_ascends(walk, from.rule, from.row, from.column, to.column)
  count_in_row_ascends(walk, from.rule, from.row, from.column, rows)
  count_in_rows_ascends(walk, from.rule, from.row + 1, to.row)
  count_in_rows_ascends(walk, from.rule, from.row + 1, rows)
}

proof fn count_in_row_ascends(walk: Walk, rule: Int, row: Int, from: Int, to: Int) {
  claim if from <= to or walk.row_count(rule) <= to {
    walk.count_in_row(rule, row, from) <= walk.count_in_row(rule, row, to)
  }
}

proof fn count_in_rows_ascends(walk: Walk, rule: Int, from: Int, to: Int) {
  claim if from <= to or walk.row_count(rule) <= to {
    walk.count_in_rows(rule, from) <= walk.count_in_rows(rule, to)
  }
}

pub proof fn adds_row(walk: Walk, rule: Int, row: Size) {
  claim walk.count_in_rows(rule, row + 1)
    == walk.count_in_rows(rule, row) + walk.count_in_row(rule, row, walk.row_count(rule))
}

pub proof fn adds_rule(walk: Walk, rule: Size) {
  claim walk.count_in_rules(rule + 1)
    == walk.count_in_rules(rule) + walk.count_in_rows(rule, walk.row_count(rule))
}

// So cutting the walk short loses no pair, if all that it counts come before the cut.
pub proof fn candidate_is_before(walk: Walk, cut: Position, pair: Pair) {
  require walk.is_candidate(pair), walk.rank(cut) == walk.count_in_rules(walk.layouts.size)
  claim walk.lies_between(start, cut, pair)

  a = walk.layouts[pair.rule].first_place(pair.first, pair.second)
  b = walk.layouts[pair.rule].first_place(pair.second, pair.first)
  (row, column) = (min(a, b), max(a, b))
  at = Position { rule: pair.rule, row, column }
  finds_pair(walk, at, column)
  rank_ascends(walk, cut, at)
  rank_ascends(walk, Position { ..at, column: column + 1 }, walk.end())
}

// Whether the row has no pair from this position up to the column `end`.
spec fn Walk.is_empty_until(self, at: Position, end: Int) -> Bool {
  at.row < @row_count(at.rule)
    and end <= @layouts[at.rule].end_at(at.row)
    and every column in max(at.column, at.row + 1)..end {
      not @has_pair_at(at.rule, at.row, column)
    }
}

proof fn passes_columns(walk: Walk, at: Position, end: Int) {
  require walk.is_empty_until(at, end)
  claim walk.count_in_row(at.rule, at.row, max(at.column, end))
    == walk.count_in_row(at.rule, at.row, at.column)
}

proof fn finds_pair(walk: Walk, at: Position, column: Size) {
  require walk.is_empty_until(at, column)
  require max(at.column, at.row + 1) <= column < walk.layouts[at.rule].end_at(at.row)
  require walk.has_pair_at(at.rule, at.row, column)
  claim walk.rank(Position { ..at, column: column + 1 }) == walk.rank(at) + 1

  // The one pair that it passes is that of the two items there.
  spec a = walk.layouts[at.rule].line[at.row]
  spec b = walk.layouts[at.rule].line[column]
  claim every pair: Pair {
    walk.lies_between(at, Position { ..at, column: column + 1 }, pair)
      == (pair == Pair { first: min(a, b), second: max(a, b), rule: at.rule })
  } by {
    if walk.is_candidate(pair) { candidate_has_a_position(walk, pair) }
  }
}

// The walk has a candidate where its two items first meet.
proof fn candidate_has_a_position(walk: Walk, pair: Pair) {
  require walk.is_candidate(pair)

  spec layout = walk.layouts[pair.rule]
  spec a = layout.first_place(pair.first, pair.second)
  spec b = layout.first_place(pair.second, pair.first)
  claim max(a, b) < layout.line.size
    and layout.line[a] == pair.first
    and layout.line[b] == pair.second
  claim max(a, b) < layout.end_at(min(a, b)) and walk.has_pair_at(pair.rule, min(a, b), max(a, b))
}

proof fn passes_row(walk: Walk, at: Position, stop: Position, end: Int) {
  require at < stop, walk.is_empty_until(at, end)
  require end == walk.layouts[at.rule].end_at(at.row)
    or (at.rule == stop.rule and at.row == stop.row and end == stop.column)
  claim walk.rank(min(Position { rule: at.rule, row: at.row + 1, column: 0 }, stop))
    == walk.rank(at)

  // This spares `next_pair` a long search.
  claim every pair: Pair {
    walk.lies_between(at, stop, pair)
      == walk.lies_between(Position { rule: at.rule, row: at.row + 1, column: 0 }, stop, pair)
  } by {
    if walk.is_candidate(pair) { candidate_has_a_position(walk, pair) }
  }

  if at.rule == stop.rule and at.row == stop.row { passes_columns(walk, at, min(end, stop.column)) }
}

proof fn passes_rule(walk: Walk, at: Position, stop: Position) {
  require at < stop, at.rule < walk.layouts.size, at.row >= walk.row_count(at.rule)
  claim walk.rank(min(Position { rule: at.rule + 1, row: 0, column: 0 }, stop)) == walk.rank(at)
}

// How many of the places before `end` have a new item.
spec fn Walk.count_new(self, layout: Layout, end: Int) -> Int {
  layout.line[..end.clamp(0, layout.line.size)].count(item => item >= @old_count)
}

// In a first rule that's plain, a new item is paired with every place that it meets, and an old one
// with those of new items.
proof fn counts_first_row(walk: Walk, row: Int, end: Int) {
  require walk.layouts.size > 0,
    walk.layouts[0].is_plain(),
    0 <= row < end <= walk.layouts[0].end_at(row)
  decreases end
  claim walk.count_in_row(0, row, end)
    == if walk.layouts[0].line[row] >= walk.old_count {
      end - row - 1
    } else {
      walk.count_new(walk.layouts[0], end) - walk.count_new(walk.layouts[0], row + 1)
    }

  if end > row + 1 {
    counts_first_row(walk, row, end - 1)
    prove walk.layouts[0].meets_first(row, end - 1)
  }
}
