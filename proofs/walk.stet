// How each move of the walk changes its rank.
part of walk

pub proof fn rank_ascends(layouts: [Layout], from: Position, to: Position) {
  claim if from <= to { rank(layouts, from) <= rank(layouts, to) }

  rows = row_count(layouts, from.rule)
  row_count_ascends(layouts, from.rule, from.row, from.column, to.column)
  row_count_ascends(layouts, from.rule, from.row, from.column, rows)
  rows_count_ascends(layouts, from.rule, from.row + 1, to.row)
  rows_count_ascends(layouts, from.rule, from.row + 1, rows)
}

proof fn row_count_ascends(layouts: [Layout], rule: Int, row: Int, from: Int, to: Int) {
  claim if from <= to or row_count(layouts, rule) <= to {
    count_in_row(layouts, rule, row, from) <= count_in_row(layouts, rule, row, to)
  }
}

proof fn rows_count_ascends(layouts: [Layout], rule: Int, from: Int, to: Int) {
  claim if from <= to or row_count(layouts, rule) <= to {
    count_in_rows(layouts, rule, from) <= count_in_rows(layouts, rule, to)
  }
}

pub proof fn adds_row(layouts: [Layout], rule: Int, row: Size) {
  claim count_in_rows(layouts, rule, row + 1)
    == count_in_rows(layouts, rule, row)
      + count_in_row(layouts, rule, row, row_count(layouts, rule))
}

pub proof fn adds_rule(layouts: [Layout], rule: Size) {
  claim count_in_rules(layouts, rule + 1)
    == count_in_rules(layouts, rule) + count_in_rows(layouts, rule, row_count(layouts, rule))
}

// So a walk whose count is 0 has no pair to lose.
pub proof fn candidate_is_counted(layouts: [Layout], pair: Pair) {
  claim if is_candidate(layouts, pair) { count_in_rules(layouts, layouts.size) >= 1 }

  if not is_candidate(layouts, pair) { return }
  a = layouts[pair.rule].first_place(pair.first, pair.second)
  b = layouts[pair.rule].first_place(pair.second, pair.first)
  (row, column) = (min(a, b), max(a, b))
  at = Position { rule: pair.rule, row, column }
  finds_pair(layouts, at, column)
  rank_ascends(layouts, Position { ..at, column: column + 1 }, end_of(layouts))
}

// Whether the row has no pair from this position up to the column `end`.
spec fn is_empty_until(layouts: [Layout], at: Position, end: Int) -> Bool {
  at.row < row_count(layouts, at.rule)
    and end <= layouts[at.rule].end_at(at.row)
    and every column in max(at.column, at.row + 1)..end {
      not has_pair_at(layouts, at.rule, at.row, column)
    }
}

proof fn passes_columns(layouts: [Layout], at: Position, end: Int) {
  require is_empty_until(layouts, at, end)
  claim count_in_row(layouts, at.rule, at.row, max(at.column, end))
    == count_in_row(layouts, at.rule, at.row, at.column)
}

proof fn finds_pair(layouts: [Layout], at: Position, column: Size) {
  require is_empty_until(layouts, at, column)
  require max(at.column, at.row + 1) <= column < layouts[at.rule].end_at(at.row)
  require has_pair_at(layouts, at.rule, at.row, column)
  claim rank(layouts, Position { ..at, column: column + 1 }) == rank(layouts, at) + 1
}

proof fn passes_row(layouts: [Layout], at: Position, stop: Position, end: Int) {
  require at < stop, is_empty_until(layouts, at, end)
  require end == layouts[at.rule].end_at(at.row)
    or (at.rule == stop.rule and at.row == stop.row and end == stop.column)
  claim rank(layouts, min(Position { rule: at.rule, row: at.row + 1, column: 0 }, stop))
    == rank(layouts, at)

  if at.rule == stop.rule and at.row == stop.row {
    passes_columns(layouts, at, min(end, stop.column))
  }
}

proof fn passes_rule(layouts: [Layout], at: Position, stop: Position) {
  require at < stop, at.rule < layouts.size, at.row >= row_count(layouts, at.rule)
  claim rank(layouts, min(Position { rule: at.rule + 1, row: 0, column: 0 }, stop))
    == rank(layouts, at)
}

// How many of the places before `end` have a new item.
spec fn count_new(layout: Layout, end: Int) -> Int {
  layout.line[..end.clamp(0, layout.line.size)].count(item => item >= layout.old_count)
}

// In a first rule that's plain, a new item is paired with every place that it meets, and an old one
// with those of new items.
proof fn counts_first_row(layouts: [Layout], row: Int, end: Int) {
  require layouts.size > 0, layouts[0].is_plain(), 0 <= row < end <= layouts[0].end_at(row)
  decreases end
  claim count_in_row(layouts, 0, row, end)
    == if layouts[0].line[row] >= layouts[0].old_count {
      end - row - 1
    } else {
      count_new(layouts[0], end) - count_new(layouts[0], row + 1)
    }

  if end > row + 1 {
    counts_first_row(layouts, row, end - 1)
    prove layouts[0].meets_first(row, end - 1)
  }
}
