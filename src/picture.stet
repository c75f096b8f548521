// A page's pixels, and the boxes that are drawn on it.
import ./color { Pixel }

pub data Picture { width: Size, rows: List<List<Pixel>> }
  where every row in rows { row.size == width }

pub fn Picture.height(self) -> Size { @rows.size }

// `right` and `bottom` are just outside it. It may reach past the edge of its page.
pub data Rect { left: Size, top: Size, right: Size, bottom: Size }

pub fn Rect.has(self, x: Int, y: Int) -> Bool { @left <= x < @right and @top <= y < @bottom }

// Returns the smallest Rect around both.
pub fn Rect.union(self, other: Rect) -> Rect {
  Rect {
    left: min(@left, other.left),
    top: min(@top, other.top),
    right: max(@right, other.right),
    bottom: max(@bottom, other.bottom),
  }
}

// The part of a row from `start` to just before `end`.
pub data Span { start: Size, end: Size } where start < end

pub spec fn is_boxed(boxes: [Rect], x: Int, y: Int) -> Bool {
  any box in boxes { box.left <= x < box.right and box.top <= y < box.bottom }
}

pub spec fn is_spanned(spans: [Span], x: Int) -> Bool {
  any span in spans { span.start <= x < span.end }
}

// Returns the parts of row y that are in some box. They never overlap, even if the boxes do.
pub fn boxed_spans(boxes: [Rect], y: Int, width: Size) -> List<Span> {
  claim every x in 0..width { is_spanned(result, x) == is_boxed(boxes, x, y) }
  claim every span in result { span.end <= width }
  claim are_apart(result)

  crossing = boxes.filter(box => box.top <= y < box.bottom)
  var spans = List<Span>(), start: Size = 0
  while start < width {
    (is_inside, end) = stretch_from(crossing, start, y, width)
    if is_inside { spans.push(Span { start, end }) }
    start = end
  }

  spans
}

pub spec fn are_apart(spans: [Span]) -> Bool {
  every j in 0..spans.size {
    every i in 0..j { spans[i].end <= spans[j].start }
  }
}

// Returns whether a pixel is in a box, and how far along its row the same is sure to be true.
fn stretch_from(boxes: [Rect], start: Size, y: Int, width: Size) -> (Bool, Size) {
  require start < width
  claim start < result.1 <= width
  claim every x in start..result.1 { is_boxed(boxes, x, y) == result.0 }

  var end = width
  for box in boxes {
    if box.has(start, y) { return (true, min(box.right, width)) }
    if box.left > start and box.top <= y < box.bottom { end = min(end, box.left) }
  }

  (false, end)
}
