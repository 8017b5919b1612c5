// The form that every rule is reduced to.
//
// A layout puts items in a line, and gives each a span, which starts at its own place and covers
// the later places that it's paired with. So the pairs can be listed by walking the line, and two
// items are a pair exactly when their spans overlap. That test is what lets a later rule pass over
// a pair without remembering it.

// An item that isn't in the line has an empty span at 0, which overlaps nothing.
pub data Span { start: Size = 0, end: Size = 0 }

// `line` has the item at each place, and `spans` has each item's span.
pub type Layout { pub readonly line: List<Size>, pub readonly spans: List<Span> }
  claim every place, item in @line {
    item < @spans.size and @spans[item].start == place and place < @spans[item].end <= @line.size
  }
  claim every item, span in @spans {
    span.end == 0 or (span.start < @line.size and @line[span.start] == item)
  }

pub fn Layout.new(item_count: Size) -> Layout {
  claim every a: Size, b: Size { not result.overlaps(a, b) }
  claim result.spans.size == item_count

  Layout { line: [], spans: List.filled(item_count, Span {}) }
}

// Adds items that aren't in the line yet, and pairs those that fit in a window of this size. A
// group is a window that's as wide as its items.
pub fn Layout.add(edit self, items: [Size], window: Int) {
  require window >= 1
  claim every a: Size, b: Size {
    @overlaps(a, b) == ((old self).overlaps(a, b) or share_window(items, window, a, b))
  }

  spec start = @line.size
  spec end = start + items.size
  for at, item in items {
    invariant every i in 0..at {
      @spans[items[i]].start == start + i and @spans[items[i]].end == min(start + i + window, end)
    }

    invariant every other, span in @spans {
      span == (old @spans)[other]
        or ((old @spans)[other].end == 0 and span.start >= start and span.end > 0)
    }

    if @spans[item].end != 0 { panic("an item is in two groups of one rule") }
    @spans[item] = Span { start: @line.size, end: @line.size + min(window, items.size - at) }
    @line.push(item)
  }
}

// Whether this layout pairs two different items.
pub fn Layout.joins(self, a: Size, b: Size) -> Bool {
  claim result == @overlaps(a, b)

  // Either half alone is a coin toss, so `and` would be a branch that's often mispredicted.
  (@spans[a].start < @spans[b].end) & (@spans[b].start < @spans[a].end)
}

// The place just after the last partner of the item at `place`.
pub fn Layout.reach(self, place: Size) -> Size { @spans[@line[place]].end }

pub spec fn Layout.overlaps(self, a: Int, b: Int) -> Bool {
  0 <= a < @spans.size
    and 0 <= b < @spans.size
    and @spans[a].start < @spans[b].end
    and @spans[b].start < @spans[a].end
}

// Whether the layouts are all for the same number of items, so that one can look up another's.
pub spec fn are_same_size(layouts: [Layout]) -> Bool {
  every layout in layouts { layout.spans.size == layouts[0].spans.size }
}

// Whether a window of this size ever holds both items as it slides along the list.
pub spec fn share_window(items: [Size], window: Int, a: Int, b: Int) -> Bool {
  any i in 0..items.size {
    any j in 0..items.size {
      items[i] == a and items[j] == b and i - j < window and j - i < window
    }
  }
}
