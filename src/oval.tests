import ./spans { merged }

fn Oval.row(self, y: Size) -> List<Span> {
  var found = List<Span>()
  @add_spans(y, edit found)
  merged(found, 100_000)
}

test "an oval is drawn in its box" {
  oval = Oval { left: 2, top: 1, width: 8, height: 4 }
  expect List.filled_by(6, y => oval.row(y).map(span => (span.start, span.end)))
    == [[], [(3, 9)], [(2, 10)], [(2, 10)], [(3, 9)], []]
}

test "a thin oval can pass between the centers of a row" {
  expect Oval { left: 0, top: 0, width: 2, height: 40 }.row(0).is_empty()
  expect Oval { left: 0, top: 0, width: 1, height: 40 }.row(0) == [Span { start: 0, end: 1 }]
}

// This is (x / a)² + (y / b)² <= 1, with its fractions multiplied out.
fn Oval.has_center_of(self, x: i128, y: i128) -> Bool {
  (width, height) = (i128(@width), i128(@height))
  (across, down) = (2 * (x - @left) + 1 - width, 2 * (y - @top) + 1 - height)
  across * across * height * height + down * down * width * width <= width * width * height * height
}

test "each row ends just where the ellipse does, up to the largest size" {
  (width, height) = (each(1, 2, 7, 39_999, 40_000), each(1, 2, 7, 39_999, 40_000))
  corner: Coordinate = each(0, 40_000)
  oval = Oval { left: corner, top: corner, width: u16(width), height: u16(height) }
  for y in Int(corner)..=corner + height {
    if oval.row(y) is [span] {
      expect oval.has_center_of(span.start, y) and not oval.has_center_of(span.start - 1, y)
      expect oval.has_center_of(span.end - 1, y) and not oval.has_center_of(span.end, y)
    } else {
      expect not oval.has_center_of(corner + width / 2, y)
    }
  }
}
