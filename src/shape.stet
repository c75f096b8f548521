// The shapes that are drawn on a page. One covers a pixel whose center is inside it or on its edge.
import ./outline { Outline }
import ./oval { Oval }
import ./picture { Rect }
import ./spans { Span, add_span, is_spanned }

pub type Shape = box(Rect) | oval(Oval) | outline(Outline)

pub spec fn Shape.covers(self, x: Int, y: Int) -> Bool {
  match self {
    :box(rect) => rect.left <= x < rect.right and rect.top <= y < rect.bottom
    :oval(oval) => oval.covers(x, y)
    :outline(outline) => outline.covers(x, y)
  }
}

// Returns the smallest box around it.
pub fn Shape.bounds(self) -> Rect {
  match self {
    :box(rect) => rect
    :oval(oval) => oval.bounds()
    :outline(outline) => outline.bounds()
  }
}

// Adds the pixels of row y that it covers.
pub inline fn Shape.add_spans(self, y: Size, edit spans: List<Span>) {
  claim every x: Int {
    is_spanned(spans, x) == (is_spanned(old spans, x) or @covers(x, y))
  }

  match self {
    // Among thousands of boxes, one comparison is mispredicted less often than two.
    :box(rect) => if min(y - rect.top, rect.bottom - 1 - y) >= 0 {
      add_span(edit spans, rect.left, rect.right)
    }
    :oval(oval) => oval.add_spans(y, edit spans)
    :outline(outline) => outline.add_spans(y, edit spans)
  }
}
