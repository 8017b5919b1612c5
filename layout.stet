// The form that every rule is reduced to.
//
// A layout puts items in a line, and gives each a span, which starts at its own place and covers
// the later places that it's paired with. So the pairs can be listed by walking the line, and two
// items are a pair exactly when their spans overlap. That test is what lets a later rule pass over
// a pair without remembering it.

// An item that isn't in the line has an empty span at 0, which overlaps nothing.
pub data Span { start: Size = 0, end: Size = 0 }

// `line` has the item at each place, and `spans` has each item's span.
pub type Layout { pub readonly line: List<Size>, pub readonly spans: List<Span> }

pub fn Layout.new(item_count: Size) -> Layout {
  Layout { line: [], spans: List.filled(item_count, Span {}) }
}

// Adds items that aren't in the line yet, and pairs those that fit in a window of this size. A
// group is a window that's as wide as its items.
pub fn Layout.add(edit self, items: [Size], window: Int) {
  for at, item in items {
    @spans[item] = Span { start: @line.size, end: @line.size + min(window, items.size - at) }
    @line.push(item)
  }
}

// Whether this layout pairs two different items.
pub fn Layout.joins(self, a: Size, b: Size) -> Bool {
  // Either half alone is a coin toss, so `and` would be a branch that's often mispredicted.
  (@spans[a].start < @spans[b].end) & (@spans[b].start < @spans[a].end)
}

// The place just after the last partner of the item at `place`.
pub fn Layout.reach(self, place: Size) -> Size { @spans[@line[place]].end }
