// The short cuts for a plain layout, in which no item has two places. None of them changes an
// answer.
//
// Most keys have one value for each item. The code for several would handle those too, but with a
// list for each item, which takes about four times the memory, and a search of two lists for each
// pair. So this much of "one or several" stays:
// - A Grouping and a layout's Spans each hold one flat list if they can. A Grouping knows that from
//   whether `by` made it. Spans can't know until they're all added, since several values may still
//   leave each item with one place.
// - A Grouping says which form it has by a variant. Spans has two private lists instead, of which
//   one is empty, since testing a variant's case for each pair makes a run about a tenth slower.
// - A run whose layouts are all plain has its own copy of the walk's loop, by `next_in_run`. With
//   one copy for both, such a run takes about twice as long.
// - A first rule that's plain is counted by the row, and not by the pair, in `quick_row_size`.
//
// test/scale.stet times plain layouts, and test/several_values.stet times the others.
part of walk

// Does what `next_pair` does, and is compiled into the caller's loop. The literal `true` leaves
// only the plain half of `next_pair` there. That calls nothing, so the position stays in registers.
pub inline fn Walk.next_in_run(self, edit at: Position, stop: Position) -> Pair? {
  if @is_plain { return @next_pair(edit at, stop, all_plain: true) }

  (pair, moved) = @next_out_of_line(at, stop)
  at = moved
  pair
}

// This returns the new position, since passing it by `edit` would keep it in memory.
fn Walk.next_out_of_line(self, from: Position, stop: Position) -> (Pair?, Position) {
  var at = from
  pair = @next_pair(edit at, stop)
  (pair, at)
}

inline fn is_free_in_plain(earlier: [Layout], a: Size, b: Size) -> Bool {
  proved require are_plain(earlier)

  not earlier.any(layout => layout.spans.only(a).meets(layout.spans.only(b)))
}

// In a first rule that's plain, two items that meet are a pair unless both are old. So a row is
// counted without looking at its pairs, however large its group or window is.
inline fn Walk.quick_row_size(self, new_before: [Int], row: Size) -> Int {
  proved require @layouts.size > 0 and @layouts[0].is_plain()
  proved require every place, count in new_before { count == @count_new(@layouts[0], place) }
  claim result == @count_in_row(0, row, @row_count(0))

  layout = @layouts[0]
  reach = layout.reach(row)
  proof counts_first_row(self, row, reach)
  if layout.line[row] >= @old_count { return reach - row - 1 }
  new_before[reach] - new_before[row + 1]
}

// Returns how many new items' places come before each place, and before the end of the line.
fn Walk.new_places_before(self, layout: Layout) -> List<Int> {
  claim result.size == layout.line.size + 1
  claim every place, count in result { count == @count_new(layout, place) }

  var counts = List.filled(layout.line.size + 1, 0)
  for place, item in layout.line { counts[place + 1] = counts[place] + Int(item >= @old_count) }

  counts
}
