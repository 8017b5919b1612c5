// Finds where to cut the walk so that each piece has the same number of pairs.
import ./layout { Layout }
import ./walk { Pair, Position }

// Returns `count + 1` positions, from the walk's start to its end. The pieces lie between them.
pub fn even_cuts(layouts: [Layout], count: Size) -> List<Position> {
  require count >= 1
  claim result.size == count + 1
    and result[0] == walk.start
    and result[count] == walk.end_of(layouts)
  claim ascends_to(result, walk.end_of(layouts))
  claim are_even(layouts, result, count)

  sizes = List.filled_by(layouts.size, rule => walk.row_sizes(layouts, rule))
  total = sizes.sum(rows => rows.sum())

  prove sizes.map(rows => rows.sum()) == range_list(0, layouts.size)
    .map(rule => walk.count_in_rows(layouts, rule, walk.row_count(layouts, rule)))
  prove total == walk.count_in_rules(layouts, layouts.size)

  // Only a row that has a cut in it is walked, and only as far as its last cut.
  var cuts: List<Position> = [walk.start], passed = 0
  for rule, rows in sizes {
    // `passed` counts the pairs before this point, and the walk never passes the next cut's share.
    invariant passed == walk.count_in_rules(layouts, rule)
    invariant are_even(layouts, cuts, count) and 1 <= cuts.size <= count
    invariant cuts.size == count or passed <= share_before(cuts.size, count, total)

    for row, size in rows {
      invariant passed
        == walk.count_in_rules(layouts, rule) + walk.count_in_rows(layouts, rule, row)

      proof walk.adds_row(layouts, rule, row)
      row_end = passed + size
      next_row = Position { rule, row: row + 1, column: 0 }
      var at = Position { rule, row, column: 0 }
      while cuts.size < count and pairs_before(cuts.size, count, total) < row_end {
        invariant passed == walk.rank(layouts, at) and row_end == walk.rank(layouts, next_row)
        invariant cuts.size == count or passed <= share_before(cuts.size, count, total)

        for done in passed..pairs_before(cuts.size, count, total) {
          invariant passed == done
            and passed == walk.rank(layouts, at)
            and at <= next_row
            and ascends_to(cuts, at)

          _ = walk.next_pair(layouts, edit at, next_row)
          passed += 1
        }

        cuts.push(at)
      }

      passed = row_end
    }

    proof walk.adds_rule(layouts, rule)
  }

  cuts.grow_to(count + 1, walk.end_of(layouts))
  cuts
}

// How many pairs the pieces before this one have. The earliest pieces get the pairs left over.
fn pairs_before(piece: Int, count: Int, total: Int) -> Int {
  claim if count >= 1 { result == share_before(piece, count, total) }

  piece * (total / count) + min(piece, total % count)
}

// Whether each cut has its share of the pairs before it.
pub spec fn are_even(layouts: [Layout], cuts: [Position], count: Int) -> Bool {
  total = walk.count_in_rules(layouts, layouts.size)
  every piece, cut in cuts { walk.rank(layouts, cut) == share_before(piece, count, total) }
}

pub spec fn share_before(piece: Int, count: Int, total: Int) -> Int {
  if count < 1 { return 0 }
  piece * (total / count) + min(piece, total % count)
}

// Whether the cuts are in order, and none comes after `last`.
pub spec fn ascends_to(cuts: [Position], last: Position) -> Bool {
  every i in 0..cuts.size {
    cuts[i] <= last and every j in 0..i { cuts[j] <= cuts[i] }
  }
}

// Whatever lies between the first cut and the last lies between two neighboring cuts.
pub proof fn leave_no_gap(layouts: [Layout], cuts: [Position], last: Int, pair: Pair) {
  require 0 <= last < cuts.size
  claim if walk.lies_between(layouts, cuts[0], cuts[last], pair) {
    any i in 0..last { walk.lies_between(layouts, cuts[i], cuts[i + 1], pair) }
  }

  if last > 0 { leave_no_gap(layouts, cuts, last - 1, pair) }
}
