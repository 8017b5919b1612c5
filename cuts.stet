// Finds where to cut the walk so that each piece has the same number of pairs.
import ./walk { Pair, Position, Walk, adds_row, adds_rule, start }

// Returns `count + 1` positions, from the walk's start to one that has every pair before it. The
// pieces lie between them. It panics if there are pairs, and no pieces to hold them.
pub fn even_cuts(walk: Walk, count: Size) -> List<Position> {
  claim result.size == count + 1 and result[0] == start
  claim walk.rank(result[count]) == walk.count_in_rules(walk.layouts.size)
  claim if count >= 1 { result[count] == walk.end() }
  claim ascends_to(result, walk.end())
  claim are_even(walk, result, count)

  sizes = List.filled_by(walk.layouts.size, rule => walk.row_sizes(rule))
  total = sizes.sum(rows => rows.sum())

  // As a `require`, this would draw a slow-guard warning wherever a caller works out the count.
  if count == 0 and total > 0 { panic("a plan that has pairs can't be cut into no pieces") }

  prove sizes.map(rows => rows.sum())
    == range_list(0, walk.layouts.size).map(rule => walk.count_in_rows(rule, walk.row_count(rule)))
  prove total == walk.count_in_rules(walk.layouts.size)

  // Only a row that has a cut in it is walked, and only as far as its last cut.
  var cuts: List<Position> = [start], passed = 0
  for rule, rows in sizes {
    // `passed` counts the pairs before this point, and the walk never passes the next cut's share.
    invariant passed == walk.count_in_rules(rule)
    invariant are_even(walk, cuts, count) and 1 <= cuts.size <= max(count, 1)
    invariant cuts.size >= count or passed <= share_before(cuts.size, count, total)

    if cuts.size >= count { break }
    for row, size in rows {
      invariant passed == walk.count_in_rules(rule) + walk.count_in_rows(rule, row)

      proof adds_row(walk, rule, row)
      row_end = passed + size
      next_row = Position { rule, row: row + 1, column: 0 }
      var at = Position { rule, row, column: 0 }
      while cuts.size < count and pairs_before(cuts.size, count, total) < row_end {
        invariant passed == walk.rank(at) and row_end == walk.rank(next_row)
        invariant cuts.size >= count or passed <= share_before(cuts.size, count, total)

        for done in passed..pairs_before(cuts.size, count, total) {
          invariant passed == done
            and passed == walk.rank(at)
            and at <= next_row
            and ascends_to(cuts, at)

          _ = walk.next_pair(edit at, next_row)
          passed += 1
        }

        cuts.push(at)
      }

      passed = row_end
    }

    proof adds_rule(walk, rule)
  }

  cuts.grow_to(count + 1, walk.end())
  cuts
}

// How many pairs the pieces before this one have. The earliest pieces get the pairs left over.
fn pairs_before(piece: Int, count: Int, total: Int) -> Int {
  claim if count >= 1 { result == share_before(piece, count, total) }

  piece * (total / count) + min(piece, total % count)
}

// Whether each cut has its share of the pairs before it.
pub spec fn are_even(walk: Walk, cuts: [Position], count: Int) -> Bool {
  total = walk.count_in_rules(walk.layouts.size)
  every piece, cut in cuts { walk.rank(cut) == share_before(piece, count, total) }
}

pub spec fn share_before(piece: Int, count: Int, total: Int) -> Int {
  if count < 1 { return 0 }
  piece * (total / count) + min(piece, total % count)
}

// Whether the cuts are in order, and none comes after `last`.
pub spec fn ascends_to(cuts: [Position], last: Position) -> Bool {
  every i in 0..cuts.size {
    cuts[i] <= last and every j in 0..i { cuts[j] <= cuts[i] }
  }
}

// Whatever lies between the first cut and the last lies between two neighboring cuts.
pub proof fn leave_no_gap(walk: Walk, cuts: [Position], last: Int, pair: Pair) {
  require 0 <= last < cuts.size
  claim if walk.lies_between(cuts[0], cuts[last], pair) {
    any i in 0..last { walk.lies_between(cuts[i], cuts[i + 1], pair) }
  }

  if last > 0 { leave_no_gap(walk, cuts, last - 1, pair) }
}
