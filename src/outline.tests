import ./spans { merged }

fn traced(pairs: [(Int, Int)]) -> Outline? {
  Outline.of(pairs.map(((x, y)) => Corner { x: u16(x), y: u16(y) }))
}

fn Outline.row(self, y: Size) -> List<(Size, Size)> {
  var found = List<Span>()
  @add_spans(y, edit found)
  merged(found, 100_000).map(span => (span.start, span.end))
}

fn rows_of(pairs: [(Int, Int)], height: Size) -> List<List<(Size, Size)>> {
  outline = traced(each(copy pairs, pairs.reversed())) else panic("it isn't straight")
  List.filled_by(height, y => outline.row(y))
}

test "a box's corners cover what the box does" {
  expect rows_of([(2, 1), (5, 1), (5, 3), (2, 3)], 4) == [[], [(2, 5)], [(2, 5)], []]
}

test "an inner loop only leaves a hole if it runs the other way" {
  outer: List<(Int, Int)> = [(0, 0), (6, 0), (6, 3), (0, 3), (0, 0)]
  inner: List<(Int, Int)> = [(2, 1), (4, 1), (4, 2), (2, 2), (2, 1)]
  expect rows_of(outer + inner, 3)[1] == [(0, 6)]
  expect rows_of(outer + inner.reversed(), 3)[1] == [(0, 2), (4, 6)]
}

test "an edge that's traced there and back covers just the centers on it" {
  expect rows_of([(0, 0), (3, 3), (0, 0), (5, 0)], 4) == [[(0, 1)], [(1, 2)], [(2, 3)], []]
}

test "the longest edges are exact" {
  for y, row in rows_of([(0, 0), (40_000, 0), (0, 40_000)], 40_000) {
    expect row == [(0, 40_000 - y)]
  }

  // This one misses the first row's last center by 1 part in 80,000.
  expect rows_of([(0, 0), (39_999, 40_000), (0, 40_000)], 2) == [[], [(0, 1)]]
}

test "corners may repeat, but can't all be on one line" {
  expect traced([]) is none and traced([(1, 1), (1, 1), (1, 1)]) is none
  expect traced([(4, 2), (4, 2), (0, 0), (8, 4)]) is none
  expect traced([(4, 2), (4, 2), (0, 0), (8, 4), (8, 5)]) is not none
}

// This adds up the angles that the edges sweep around a pixel's center, and looks for no crossings.
fn is_circled(pairs: [(Int, Int)], x: Int, y: Int) -> Bool {
  rays = pairs.map(pair => (2 * (pair.0 - x) - 1, 2 * (pair.1 - y) - 1))
  var angle = 0.0
  for i, a in rays {
    b = rays[(i + 1) % rays.size]
    (cross, dot) = (a.0 * b.1 - a.1 * b.0, a.0 * b.0 + a.1 * b.1)
    if cross == 0 and dot < 0 { return true }
    angle += F64(cross).atan2(F64(dot))
  }

  angle.abs() > 1.0
}

type Place = Int where 0 <= it <= 9

test "covers the centers that it goes around or through" (corners: List<(Place, Place)>) {
  pairs = corners.map(((x, y)) => (Int(x), Int(y)))
  outline = traced(pairs) else return
  for y in 0..11 {
    row = outline.row(y)
    for x in 0..11 {
      expect row.any(((start, end)) => start <= x < end) == is_circled(pairs, x, y)
    }
  }
}
