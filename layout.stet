// The form that every rule is reduced to.
//
// A layout puts items in a line, where an item may have several places. Each place has a span,
// which starts there and covers the later places that it meets. So the pairs can be listed by
// walking the line, and two items are a pair exactly when a span of one overlaps a span of the
// other. That test is what lets the walk pass over a pair without remembering it, whether an
// earlier rule has it or the two have already met in this line.
import hint
import ./spans { Span, Spans, any_overlap, are_in_order, overlap, up_to }

// `line` has the item at each place.
pub type Layout { pub readonly line: List<Size>, pub readonly spans: Spans }
  claim every place, item in @line {
    item < @spans.item_count() and any span in @spans.of(item) { span.start == place }
  }
  claim every item in 0..@spans.item_count() {
    are_in_order(@spans.of(item)) and every span in @spans.of(item) {
      span.start < span.end <= @line.size and @line[span.start] == item
    }
  }

pub fn Layout.new(item_count: Size) -> Layout {
  claim every a: Size, b: Size { not result.overlaps(a, b) }
  claim result.spans.item_count() == item_count

  Layout { line: [], spans: Spans.new(item_count) }
}

// Adds a place for each of these items, and pairs those that fit in a window of this size. A group
// is a window that's as wide as its items.
pub fn Layout.add(edit self, items: [Size], window: Int) {
  require window >= 1
  claim every a: Size, b: Size {
    @overlaps(a, b) == ((old self).overlaps(a, b) or share_window(items, window, a, b))
  }

  for at, item in items {
    @spans.push(item, Span { start: @line.size, end: @line.size + min(window, items.size - at) })
    @line.push(item)
  }
}

// Whether this layout pairs two different items.
pub inline fn Layout.joins(self, a: Size, b: Size) -> Bool {
  claim result == @overlaps(a, b)

  match @spans {
    // Either half alone is a coin toss, so `and` would be a branch that's often mispredicted.
    :one_each(all) => (all[a].start < all[b].end) & (all[b].start < all[a].end)
    :several(lists) => any_overlap(lists[a], lists[b])
  }
}

// The place just after the last one that `place` meets.
pub inline fn Layout.reach(self, place: Size) -> Size {
  match @spans {
    :one_each(all) => all[@line[place]].end
    :several(lists) => end_of_span_at(lists[@line[place]], place)
  }
}

fn end_of_span_at(own: [Span], place: Size) -> Size {
  hint.no_inline()
  own[up_to(own, place).size - 1].end
}

// Whether no item has two places, so that every meeting is a first.
pub fn Layout.has_no_repeats(self) -> Bool { @spans is :one_each(_) }

// Whether two places that meet have different items, which haven't met earlier in the line.
pub inline fn Layout.is_first_meeting(self, row: Size, column: Size) -> Bool {
  claim result == @meets_first(row, column)

  :several(lists) = @spans else return true
  (a, b) = (@line[row], @line[column])
  a != b and not have_met(lists[a], row, lists[b], column)
}

// Whether two items meet before they do at these places.
fn have_met(a: [Span], a_place: Size, b: [Span], b_place: Size) -> Bool {
  hint.no_inline()
  (a_so_far, b_so_far) = (up_to(a, a_place), up_to(b, b_place))
  any_overlap(a_so_far[..a_so_far.size - 1], b_so_far)
    or any_overlap(a_so_far, b_so_far[..b_so_far.size - 1])
}

pub spec fn Layout.overlaps(self, a: Int, b: Int) -> Bool {
  0 <= a < @spans.item_count()
    and 0 <= b < @spans.item_count()
    and overlap(@spans.of(a), @spans.of(b))
}

// The first of a's places whose span overlaps one of b's.
pub spec fn Layout.first_place(self, a: Int, b: Int) -> Int {
  if not @overlaps(a, b) { return 0 }
  @spans.of(a).first_where(span => overlap([span], @spans.of(b)))?.start else 0
}

pub spec fn Layout.meets_first(self, row: Int, column: Int) -> Bool {
  0 <= row < column < @line.size
    and @line[row] != @line[column]
    and @first_place(@line[row], @line[column]) == row
    and @first_place(@line[column], @line[row]) == column
}

// Whether the layouts are all for the same number of items, so that one can look up another's.
pub spec fn are_same_size(layouts: [Layout]) -> Bool {
  every layout in layouts { layout.spans.item_count() == layouts[0].spans.item_count() }
}

// Whether a window of this size ever holds both items as it slides along the list.
pub spec fn share_window(items: [Size], window: Int, a: Int, b: Int) -> Bool {
  any i in 0..items.size {
    any j in 0..items.size {
      items[i] == a and items[j] == b and i - j < window and j - i < window
    }
  }
}
