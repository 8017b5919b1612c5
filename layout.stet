// The form that every rule is reduced to.
//
// A layout puts items in a line, where an item may have several places. Each place has a span,
// which starts there and covers the later places that it meets. So the pairs can be listed by
// walking the line, and two items are a pair exactly when a span of one overlaps a span of the
// other. That test is what lets the walk pass over a pair without remembering it, whether an
// earlier rule has it or the two have already met in this line.
part proofs/layout

import ./spans { Span, Spans, any_overlap, are_in_order, overlap, up_to }

// `line` has the item at each place.
pub type Layout { pub readonly line: List<Size>, pub readonly spans: Spans }
  claim every place, item in @line {
    item < @spans.item_count() and any span in @spans.listed(item) { span.start == place }
  }
  claim every item in 0..@spans.item_count() {
    are_in_order(@spans.listed(item)) and every span in @spans.listed(item) {
      span.start < span.end <= @line.size and @line[span.start] == item
    }
  }

pub fn Layout.new(item_count: Size) -> Layout {
  claim every a: Size, b: Size { not result.overlaps(a, b) }
  claim result.spans.item_count() == item_count

  Layout { line: [], spans: Spans.new(item_count) }
}

// Adds a place for each of these items, and pairs those that fit in a window of this size. A group
// is a window that's as wide as its items.
pub fn Layout.add(edit self, items: [Size], window: Int) {
  require window >= 1
  claim every a: Size, b: Size {
    @overlaps(a, b) == ((old self).overlaps(a, b) or share_window(items, window, a, b))
  }

  claim @spans.item_count() == (old @spans).item_count()

  spec start = @line.size
  spec end = start + items.size
  for at, item in items {
    invariant is_extended(old @spans, @spans, items[..at], start, window, end)

    @spans.push(item, Span { start: @line.size, end: @line.size + min(window, items.size - at) })
    @line.push(item)
  }
}

// Whether no item has two places, so that every meeting is a first.
pub fn Layout.is_plain(self) -> Bool { @spans.is_plain() }

// The next three functions run for each pair or row, so each has a short cut for a plain layout.

// Whether this layout pairs two different items.
pub inline fn Layout.joins(self, a: Size, b: Size) -> Bool {
  claim result == @overlaps(a, b)

  if @is_plain() { @spans.only(a).meets(@spans.only(b)) } else { @joins_anywhere(a, b) }
}

// The place just after the last one that `place` meets.
pub inline fn Layout.reach(self, place: Size) -> Size {
  claim place < @line.size and result == @end_at(place)

  if @is_plain() { return @spans.only(@line[place]).end }
  own = @spans_up_to(place)
  own[own.size - 1].end
}

// Whether two places that meet have different items, which haven't met earlier in the line.
pub inline fn Layout.is_first_meeting(self, row: Size, column: Size) -> Bool {
  proved require row < column < @end_at(row)
  claim result == @meets_first(row, column)

  // Two places that meet are a pair, so all that's left to ask is whether they met earlier.
  proof meeting_is_overlap(self, row, column)
  @is_plain() or (@line[row] != @line[column] and not @have_met(row, column))
}

fn Layout.joins_anywhere(self, a: Size, b: Size) -> Bool { any_overlap(@spans.of(a), @spans.of(b)) }

// Whether the items at two places have met before they do there.
fn Layout.have_met(self, row: Size, column: Size) -> Bool {
  proved require row < column < @end_at(row) and @line[row] != @line[column]
  claim result == not @meets_first(row, column)

  (a, b) = (@spans_up_to(row), @spans_up_to(column))
  any_overlap(a[..a.size - 1], b) or any_overlap(a, b[..b.size - 1])
}

// Returns the spans of the item at this place, as far as the one that starts here.
fn Layout.spans_up_to(self, place: Size) -> [Span] {
  claim place < @line.size and 1 <= result.size <= @spans.listed(@line[place]).size
  claim result == @spans.listed(@line[place])[..result.size]
  claim result[result.size - 1].start == place and result[result.size - 1].end == @end_at(place)

  up_to(@spans.of(@line[place]), place)
}

pub fn are_plain(layouts: [Layout]) -> Bool { layouts.all(layout => layout.is_plain()) }

pub spec fn Layout.overlaps(self, a: Int, b: Int) -> Bool {
  overlap(@spans.listed(a), @spans.listed(b))
}

// Where the span that starts at this place ends.
pub spec fn Layout.end_at(self, place: Int) -> Int {
  opaque

  claim 0 <= result <= @line.size
  claim if 0 <= place < @line.size {
    place < result
      and every span in @spans.listed(@line[place]) { span.start != place or span.end == result }
  }

  if not (0 <= place < @line.size) { return 0 }
  @spans.listed(@line[place]).first_where(span => span.start == place)?.end else 0
}

// The first of a's places whose span overlaps one of b's.
pub spec fn Layout.first_place(self, a: Int, b: Int) -> Size {
  opaque

  claim if @overlaps(a, b) {
    any x in @spans.listed(a) {
      x.start == result and any y in @spans.listed(b) { x.overlaps(y) }
    }
  }

  claim every x in @spans.listed(a) {
    every y in @spans.listed(b) {
      if x.overlaps(y) { result <= x.start }
    }
  }

  @spans.listed(a).first_where(x => any y in @spans.listed(b) { x.overlaps(y) })?.start else 0
}

// Whether two different items meet at these places, and nowhere before them.
pub spec fn Layout.meets_first(self, row: Int, column: Int) -> Bool {
  0 <= row < column < @line.size
    and @line[row] != @line[column]
    and @first_place(@line[row], @line[column]) == row
    and @first_place(@line[column], @line[row]) == column
}

// Whether the layouts are all for the same number of items, so that one can look up another's.
pub spec fn are_same_size(layouts: [Layout]) -> Bool {
  every layout in layouts { layout.spans.item_count() == layouts[0].spans.item_count() }
}

// Whether a window of this size ever holds both items as it slides along the list.
pub spec fn share_window(items: [Size], window: Int, a: Int, b: Int) -> Bool {
  any i in 0..items.size {
    any j in 0..items.size {
      items[i] == a and items[j] == b and i - j < window and j - i < window
    }
  }
}
