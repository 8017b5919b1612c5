// Finds where to cut the walk so that each piece has the same number of pairs.
import ./layout { Layout }
import ./walk { Position }

// Returns `count + 1` positions, from the walk's start to its end. The pieces lie between them.
pub fn even_cuts(layouts: [Layout], count: Size) -> List<Position> {
  require count >= 1

  sizes = List.filled_by(layouts.size, rule => walk.row_sizes(layouts, rule))
  total = sizes.sum(rows => rows.sum())
  end = walk.end_of(layouts)

  // Only a row that has a cut in it is walked, and only as far as its last cut.
  var cuts: List<Position> = [walk.start], passed = 0
  for rule, rows in sizes {
    for row, size in rows {
      row_end = passed + size
      var at = Position { rule, row, column: 0 }
      while cuts.size < count and pairs_before(cuts.size, count, total) < row_end {
        for _ in passed..pairs_before(cuts.size, count, total) {
          _ = walk.next_pair(layouts, edit at, end)
          passed += 1
        }

        cuts.push(at)
      }

      passed = row_end
    }
  }

  cuts.grow_to(count + 1, end)
  cuts
}

// How many pairs the pieces before this one have. The earliest pieces get the pairs left over.
fn pairs_before(piece: Int, count: Int, total: Int) -> Int {
  piece * (total / count) + min(piece, total % count)
}
