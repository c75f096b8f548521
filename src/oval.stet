// The ellipse that fills a box.
import ./picture { Coordinate, Rect }
import ./spans { Span, add_span, is_spanned }

part proofs/oval

pub data Oval { left: Coordinate, top: Coordinate, width: Coordinate, height: Coordinate }
  where width > 0 and height > 0

pub spec fn Oval.covers(self, x: Int, y: Int) -> Bool {
  is_in_ellipse(2 * (x - @left) + 1 - @width, 2 * (y - @top) + 1 - @height, @width, @height)
}

// `across` and `down` lead from the oval's center to the pixel's, in half pixels.
spec fn is_in_ellipse(across: Int, down: Int, width: Int, height: Int) -> Bool {
  opaque
  square(across * height) + square(down * width) <= square(width * height)
}

spec fn square(n: Int) -> Int { n * n }

pub fn Oval.bounds(self) -> Rect {
  Rect { left: @left, top: @top, right: Int(@left) + @width, bottom: Int(@top) + @height }
}

// Adds the pixels of row y that it covers.
pub fn Oval.add_spans(self, y: Size, edit spans: List<Span>) {
  claim every x: Int {
    is_spanned(spans, x) == (is_spanned(old spans, x) or @covers(x, y))
  }

  (width, height) = (Int(@width), Int(@height))
  if y < @top or y >= @top + height {
    prove every x: Int { not @covers(x, y) } by {
      far_rows_are_empty(2 * (x - @left) + 1 - width, 2 * (y - @top) + 1 - height, width, height)
    }

    return
  }

  // These are in half pixels too.
  down = 2 * (y - @top) + 1 - height
  center = 2 * Int(@left) + width
  root = (width * width * (height * height - down * down)).isqrt()
  reach = root / height
  prove every x: Int { @covers(x, y) == (-reach <= 2 * x + 1 - center <= reach) } by {
    a_row_reaches(2 * (x - @left) + 1 - width, down, width, height, root)
  }

  proof a_row_fits(down, width, height, root)
  add_span(edit spans, (center - reach) / 2, (center + reach + 1) / 2)
}
