// Draws a frame around each of some boxes, a row at a time.
import ./color { Color, Pixel }
import ./picture { Picture, Rect }

const thickness = 4
const magenta = Color(255, 0, 255).pixel()

// A page may have many thousands of boxes, so they're filed by the tiers of rows that they reach.
const tier_height = 16

pub type Frames { tiers: List<List<Rect>>, height: Size }

// These are for a page of this height.
pub fn Frames.new(boxes: [Rect], height: Size) -> Frames {
  var tiers = List.filled(height.ceil_div(tier_height), List<Rect>())
  for box in boxes {
    outer = grown(box)
    for tier in outer.top / tier_height..min(outer.bottom, height).ceil_div(tier_height) {
      tiers[tier].push(box)
    }
  }

  Frames { tiers, height }
}

fn grown(box: Rect) -> Rect {
  Rect {
    left: max(box.left - thickness, 0),
    top: max(box.top - thickness, 0),
    right: box.right + thickness,
    bottom: box.bottom + thickness,
  }
}

// Returns false if no frame reaches the row.
pub fn Frames.draw_row(self, edit row: [Pixel], y: Size) -> Bool {
  require y < @height

  var is_reached = false
  for box in @tiers[y / tier_height] {
    outer = grown(box)
    if not (outer.top <= y < outer.bottom) { continue }
    is_reached = true
    if box.top <= y < box.bottom {
      fill(edit row, outer.left, box.left)
      fill(edit row, box.right, outer.right)
    } else {
      fill(edit row, outer.left, outer.right)
    }
  }

  is_reached
}

// It stops at the page's edge.
fn fill(edit row: [Pixel], start: Size, end: Size) {
  for x in start..min(end, row.size) { row[x] = magenta }
}

pub fn draw(edit page: Picture, boxes: [Rect]) {
  frames = Frames(boxes, page.height())
  for y in 0..page.rows.size { _ = frames.draw_row(edit page.rows[y], y) }
}
