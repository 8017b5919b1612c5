// Walks the layouts' pairs in a fixed order, and passes over those that an earlier layout has.
import ./layout { Layout }

// Two items, by their indexes in the caller's list, and the index of the first rule that pairs
// them. `first` is less than `second`.
pub data Pair { first: Size, second: Size, rule: Size }

// A point in the walk: the places `row` and `column` in the line of one rule's layout.
pub data Position { rule: Size = 0, row: Size = 0, column: Size = 0 }

// Returns the first pair at or after `at`, and moves `at` just past it.
pub fn next_pair(layouts: [Layout], edit at: Position) -> Pair? {
  while at.rule < layouts.size {
    layout = layouts[at.rule]
    if at.row >= layout.line.size {
      at = Position { rule: at.rule + 1 }
      continue
    }

    a = layout.line[at.row]
    for column in max(at.column, at.row + 1)..layout.reach(at.row) {
      b = layout.line[column]
      if is_new(layouts[..at.rule], a, b) {
        at.column = column + 1
        return Pair { first: min(a, b), second: max(a, b), rule: at.rule }
      }
    }

    at = Position { rule: at.rule, row: at.row + 1 }
  }

  none
}

fn is_new(earlier: [Layout], a: Size, b: Size) -> Bool {
  not earlier.any(layout => layout.joins(a, b))
}
