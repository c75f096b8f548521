// Draws the tests' shapes.
import ./picture { Rect }
import ./recipe { PageShape }

pub fn boxed(rects: [Rect]) -> List<PageShape> {
  rects.map(rect => PageShape { line_number: 1, page: "a.png", shape: :box(rect) })
}

pub fn sparing(rects: [Rect]) -> List<PageShape> {
  boxed(rects).map(placed => PageShape { ..placed, is_spared: true })
}
