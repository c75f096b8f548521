type Column = Int where 0 <= it <= 24

fn spans_of(pairs: [(Column, Column)]) -> List<Span> {
  pairs.map(((a, b)) => Span { start: min(a, b), end: max(a, b) + 1 })
}

fn columns_of(spans: [Span]) -> List<Int> {
  spans.flat_map(span => List.filled_by(span.end - span.start, i => span.start + i))
}

test "merged spans have each pixel once, in order" (pairs: List<(Column, Column)>, width: Column) {
  spans = spans_of(pairs)
  expect columns_of(merged(spans, width))
    == Set.of(columns_of(spans)).keys().filter(x => x < width).sorted()
}

test "holes take out just their own pixels" (
  pairs: List<(Column, Column)>,
  hole_pairs: List<(Column, Column)>,
  width: Column,
) {
  (spans, holes) = (merged(spans_of(pairs), width), spans_of(hole_pairs))
  expect columns_of(without(spans, holes, width))
    == columns_of(spans).filter(x => not columns_of(holes).has(x))
}
