// Where each item stands in a layout's line, and which later places it's paired with.

// A span starts at an item's own place, and covers the later places that it's paired with.
pub data Span { start: Size = 0, end: Size = 0 }

// Whether two spans overlap. Either half alone is a coin toss, so `and` would be a branch that's
// often mispredicted.
pub inline fn Span.meets(self, other: Span) -> Bool { (@start < other.end) & (other.start < @end) }

// Each item's spans, in the order of the line. They're in `one_each` until some item has two, and
// then they all move to `several`. plain.stet says why, and why this isn't a variant.
pub type Spans { one_each: List<Span>, several: List<List<Span>> = [] }

pub fn Spans.new(item_count: Size) -> Spans { Spans { one_each: List.filled(item_count, Span {}) } }

// Whether no item has two spans.
pub fn Spans.is_plain(self) -> Bool { @several.is_empty() }

pub fn Spans.item_count(self) -> Size {
  if @is_plain() { @one_each.size } else { @several.size }
}

pub fn Spans.of(self, item: Size) -> [Span] {
  claim result == @listed(item)

  if @is_plain() { @one_each[item..item + Int(@one_each[item].end != 0)] } else { @several[item] }
}

// Returns the item's one span. If it has none, that's an empty span at 0, which overlaps nothing.
pub inline fn Spans.only(self, item: Size) -> Span {
  proved require @is_plain()

  @one_each[item]
}

// Gives an item one more span, after those that it has.
pub fn Spans.push(edit self, item: Size, span: Span) {
  require span.end != 0
  claim item < @item_count() and @item_count() == (old self).item_count()
  claim @listed(item) == (old self).listed(item) + [span]
  claim every other: Int { other == item or @listed(other) == (old self).listed(other) }

  if @is_plain() and not @of(item).is_empty() {
    self = Spans { one_each: [], several: List.filled_by(@item_count(), each => copy @of(each)) }
  }

  if @is_plain() { @one_each[item] = span } else { @several[item].push(span) }
}

// Returns the spans that start at or before this place.
pub fn up_to(spans: [Span], place: Int) -> [Span] {
  proved require are_in_order(spans)
  claim result.size <= spans.size and result == spans[..result.size]
  claim every i, span in spans { (i < result.size) == (span.start <= place) }

  spans[..spans.partition_point(span => span.start <= place)]
}

// Whether a span of one list overlaps a span of the other. It takes time for each span of the
// shorter list, so an item with very many doesn't slow down all its pairs.
pub fn any_overlap(a: [Span], b: [Span]) -> Bool {
  proved require are_in_order(a) and are_in_order(b)
  claim result == overlap(a, b)

  (few, many) = if a.size <= b.size { (a, b) } else { (b, a) }

  // Going backward, a search for two items' earlier meetings stops at the last one. So the searches
  // from all their meetings add up to about one pass.
  for span in reverse few {
    if up_to(many, span.end - 1).last() is some(other) and span.start < other.end { return true }
  }

  false
}

pub spec fn Spans.listed(self, item: Int) -> [Span] {
  if not (0 <= item < @item_count()) { return [] }
  if not @is_plain() { return @several[item] }
  if @one_each[item].end == 0 { [] } else { [@one_each[item]] }
}

pub spec fn Span.overlaps(self, other: Span) -> Bool { @start < other.end and other.start < @end }

pub spec fn overlap(a: [Span], b: [Span]) -> Bool {
  any x in a {
    any y in b { x.overlaps(y) }
  }
}

// Whether each span starts after the ones before it, and ends no sooner.
pub spec fn are_in_order(spans: [Span]) -> Bool {
  every j in 0..spans.size {
    every i in 0..j {
      spans[i].start < spans[j].start and spans[i].end <= spans[j].end
    }
  }
}
