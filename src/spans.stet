// The parts of a row that shapes cover.

// The part of a row from `start` to just before `end`.
pub data Span { start: Size, end: Size } where start < end

pub spec fn is_spanned(spans: [Span], x: Int) -> Bool {
  any span in spans { span.start <= x < span.end }
}

// Whether they run from left to right within a row, and don't overlap.
pub spec fn are_apart(spans: [Span], width: Int) -> Bool {
  (every span in spans { span.end <= width }) and every j in 0..spans.size {
    every i in 0..j { spans[i].end <= spans[j].start }
  }
}

// Adds the pixels from `start` to just before `end`, by extending the last span if it can.
pub inline fn add_span(edit spans: List<Span>, start: Size, end: Size) {
  claim every x: Int {
    is_spanned(spans, x) == (is_spanned(old spans, x) or start <= x < end)
  }

  if start >= end { return }
  if edit spans.last() is some(last) and last.start <= start <= last.end {
    last.end = max(last.end, end)
  } else {
    spans.push(Span { start, end })
  }
}

// Returns the same pixels, as far as the row's end, with none of them twice.
pub fn merged(take spans: List<Span>, width: Size) -> List<Span> {
  claim every x in 0..width { is_spanned(result, x) == is_spanned(old spans, x) }
  claim are_apart(result, width)

  if spans is [] or spans is [only] and only.end <= width { return spans }
  spans.sort_by_int(span => span.start)
  var apart = List<Span>()
  for i, span in spans {
    invariant every x in 0..width { is_spanned(apart, x) == is_spanned(spans[..i], x) }
    invariant apart.is_empty() or i > 0 and apart[apart.size - 1].start <= spans[i - 1].start

    add_span(edit apart, span.start, min(span.end, width))
  }

  apart
}

// Returns the pixels of `spans` that aren't in `holes`.
pub fn without(spans: [Span], holes: [Span], width: Size) -> List<Span> {
  proved require are_apart(spans, width)
  claim every x in 0..width {
    is_spanned(result, x) == (is_spanned(spans, x) and not is_spanned(holes, x))
  }

  claim are_apart(result, width)

  gaps(merged(gaps(spans, width) + holes, width), width)
}

// Returns the rest of the row.
fn gaps(spans: [Span], width: Size) -> List<Span> {
  proved require are_apart(spans, width)
  claim every x in 0..width { is_spanned(result, x) == not is_spanned(spans, x) }
  claim are_apart(result, width)

  var found = List<Span>(), start: Size = 0
  for span in spans {
    if start < span.start { found.push(Span { start, end: span.start }) }
    start = span.end
  }

  if start < width { found.push(Span { start, end: width }) }
  found
}
