// Draws a frame around each of some boxes, a row at a time.
import ./color { Color, Pixel }
import ./picture { Picture, Rect }

const thickness = 4
const magenta = Color(255, 0, 255).pixel()

// A page may have many thousands of boxes, so they're filed by the tiers of rows that they reach.
const tier_height = 16

// Whether some box would gain this pixel by growing 4 on every side.
pub spec fn is_framed(boxes: [Rect], x: Int, y: Int) -> Bool {
  any box in boxes { is_in_frame(box, x, y) }
}

spec fn is_in_frame(box: Rect, x: Int, y: Int) -> Bool {
  box.left - 4 <= x < box.right + 4
    and box.top - 4 <= y < box.bottom + 4
    and not (box.left <= x < box.right and box.top <= y < box.bottom)
}

// Every pixel of a frame is opaque #ff00ff, and every other is as it was.
pub spec fn is_row_marked(before: [Pixel], after: [Pixel], y: Int, boxes: [Rect]) -> Bool {
  after.size == before.size and every x in 0..before.size {
    after[x] == if is_framed(boxes, x, y) { 0xffff_00ff } else { before[x] }
  }
}

pub spec fn is_page_marked(before: [List<Pixel>], after: [List<Pixel>], boxes: [Rect]) -> Bool {
  after.size == before.size
    and every y in 0..before.size { is_row_marked(before[y], after[y], y, boxes) }
}

pub type Frames {
  tiers: List<List<Rect>>,
  pub readonly height: Size,
  pub readonly boxes: ProofOnly<List<Rect>>,
}
  claim @tiers.size == @height.ceil_div(tier_height) and are_filed(@boxes, @tiers)
  claim every box in @boxes { box.left <= box.right }

spec fn are_filed(boxes: [Rect], tiers: [List<Rect>]) -> Bool {
  every i, tier in tiers {
    (every box in tier { boxes.has(box) }) and every box in boxes {
      if reaches(box, i) { tier.has(box) }
    }
  }
}

spec fn reaches(box: Rect, tier: Int) -> Bool {
  box.top - thickness < (tier + 1) * tier_height and tier * tier_height < box.bottom + thickness
}

// These are for a page of this height.
pub fn Frames.new(boxes: [Rect], height: Size) -> Frames {
  require every box in boxes { box.left <= box.right }
  claim result.boxes == boxes and result.height == height

  var tiers = List.filled(height.ceil_div(tier_height), List<Rect>())
  for box in boxes {
    outer = grown(box)
    for tier in outer.top / tier_height..min(outer.bottom.ceil_div(tier_height), tiers.size) {
      tiers[tier].push(box)
    }
  }

  Frames { tiers, height, boxes: proof_only(boxes) }
}

fn grown(box: Rect) -> Rect {
  Rect {
    left: max(box.left - thickness, 0),
    top: max(box.top - thickness, 0),
    right: box.right + thickness,
    bottom: box.bottom + thickness,
  }
}

// Returns false if no frame reaches the row.
pub fn Frames.draw_row(self, edit row: [Pixel], y: Size) -> Bool {
  require y < @height
  claim is_row_marked(old row, row, y, @boxes)
  claim result or row == old row

  var is_reached = false
  tier = @tiers[y / tier_height]
  for i, box in tier {
    invariant is_row_marked(old row, row, y, tier[..i]) and (is_reached or row == old row)

    outer = grown(box)
    if not (outer.top <= y < outer.bottom) { continue }
    is_reached = true
    if box.top <= y < box.bottom {
      fill(edit row, outer.left, box.left)
      fill(edit row, box.right, outer.right)
    } else {
      fill(edit row, outer.left, outer.right)
    }
  }

  is_reached
}

// It stops at the page's edge.
fn fill(edit row: [Pixel], start: Size, end: Size) {
  claim every x, pixel in row {
    pixel == if start <= x < end { magenta } else { (old row)[x] }
  }

  for x in start..min(end, row.size) { row[x] = magenta }
}

pub fn draw(edit page: Picture, boxes: [Rect]) {
  claim page.width == old page.width and is_page_marked(old page.rows, page.rows, boxes)

  frames = Frames(boxes, page.height())
  for y in 0..page.rows.size { _ = frames.draw_row(edit page.rows[y], y) }
}
