// A page's pixels, and the boxes that are drawn on it.
import ./color { Pixel }

pub data Picture { width: Size, rows: List<List<Pixel>> }
  where every row in rows { row.size == width }

pub fn Picture.height(self) -> Size { @rows.size }

// `right` and `bottom` are just outside it. It may reach past the edge of its page.
pub data Rect { left: Size, top: Size, right: Size, bottom: Size }

pub fn Rect.has(self, x: Int, y: Int) -> Bool { @left <= x < @right and @top <= y < @bottom }

// Returns the smallest Rect around both.
pub fn Rect.union(self, other: Rect) -> Rect {
  Rect {
    left: min(@left, other.left),
    top: min(@top, other.top),
    right: max(@right, other.right),
    bottom: max(@bottom, other.bottom),
  }
}

// A number in an oval or an outline.
pub const max_coordinate = 40_000
pub type Coordinate = u16 where it <= max_coordinate
