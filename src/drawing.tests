// Draws the tests' shapes.
import ./picture { Rect }
import ./recipe { PageShape }

pub fn boxed(rects: [Rect]) -> List<PageShape> {
  rects.map(rect => PageShape { line_number: 1, page: "a.png", shape: :box(rect) })
}
