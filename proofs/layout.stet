// How adding places changes the spans, and why two places that meet are a pair.
part of layout

// Whether `after` has just the spans of `before`, and one for each of the items, whose places begin
// at `start`.
spec fn is_extended(
  before: Spans,
  after: Spans,
  items: [Size],
  start: Int,
  window: Int,
  end: Int,
) -> Bool {
  (every each: Int {
    every span in before.listed(each) { after.listed(each).has(span) }
  })
    and (every i, item in items {
      any span in after.listed(item) {
        span.start == start + i and span.end == min(start + i + window, end)
      }
    })
    and every each: Int {
      every span in after.listed(each) {
        before.listed(each).has(span)
          or (start <= span.start < start + items.size
            and items[span.start - start] == each
            and span.end == min(span.start + window, end))
      }
    }
}

proof fn meeting_is_overlap(layout: Layout, row: Int, column: Int) {
  require 0 <= row < column < layout.end_at(row)
  claim layout.overlaps(layout.line[row], layout.line[column])
  claim layout.overlaps(layout.line[column], layout.line[row])
}
