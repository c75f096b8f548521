// The ellipse that fills a box.
import ./picture { Coordinate, Rect }
import ./spans { Span, add_span, is_spanned }

pub data Oval { left: Coordinate, top: Coordinate, width: Coordinate, height: Coordinate }
  where width > 0 and height > 0

pub spec fn Oval.covers(self, x: Int, y: Int) -> Bool {
  // These lead from the oval's center to the pixel's, in half pixels.
  across = (2 * x + 1) - (2 * @left + @width)
  down = (2 * y + 1) - (2 * @top + @height)
  square(across * @height) + square(down * @width) <= square(@width * @height)
}

spec fn square(n: Int) -> Int { n * n }

pub fn Oval.bounds(self) -> Rect {
  Rect { left: @left, top: @top, right: Int(@left) + @width, bottom: Int(@top) + @height }
}

// Adds the pixels of row y that it covers.
pub fn Oval.add_spans(self, y: Size, edit spans: List<Span>) {
  claim every x: Int {
    is_spanned(spans, x) == (is_spanned(old spans, x) or @covers(x, y))
  }

  (width, height) = (Int(@width), Int(@height))
  if y < @top or y >= @top + height { return }

  // These are in half pixels too.
  down = 2 * (y - @top) + 1 - height
  center = 2 * Int(@left) + width
  reach = (width * width * (height * height - down * down)).isqrt() / height
  add_span(edit spans, (center - reach) / 2, (center + reach + 1) / 2)
}
