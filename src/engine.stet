// Runs either version of the pixel code on a page.
import ./color { Pixel }
import ./fast
import ./picture { Picture, Rect, boxed_spans, is_boxed, is_spanned }
import ./plain
import ./plan { Plan }

pub type Engine = simd | plain

// Returns the number of pixels that changed.
pub fn Engine.recolor_boxes(self, edit page: Picture, boxes: [Rect], plan: Plan) -> Size {
  claim page.width == old page.width and page.rows.size == old page.rows.size
  claim every y in 0..page.rows.size {
    @is_row_right((old page).rows[y], page.rows[y], y, boxes, plan)
  }

  var changed_count: Size = 0
  for y in 0..page.rows.size {
    changed_count += @recolor_row(edit page.rows[y], y, boxes, plan)
  }

  changed_count
}

// Neither engine changes a pixel outside the boxes, and the plain one recolors each pixel inside
// them exactly once.
pub spec fn Engine.is_row_right(
  self,
  before: [Pixel],
  after: [Pixel],
  y: Int,
  boxes: [Rect],
  plan: Plan,
) -> Bool {
  after.size == before.size and every x in 0..before.size {
    if is_boxed(boxes, x, y) {
      self is :simd or after[x] == plain.recolored(before[x], plan)
    } else {
      after[x] == before[x]
    }
  }
}

// Returns the number of pixels that changed.
pub fn Engine.recolor_row(self, edit row: [Pixel], y: Int, boxes: [Rect], plan: Plan) -> Size {
  claim @is_row_right(old row, row, y, boxes, plan)

  spans = boxed_spans(boxes, y, row.size)
  var changed_count: Size = 0
  for i, span in spans {
    invariant every x in 0..row.size {
      if is_spanned(spans[..i], x) {
        self is :simd or row[x] == plain.recolored((old row)[x], plan)
      } else {
        row[x] == (old row)[x]
      }
    }

    changed_count += match self {
      :simd => fast.recolor(edit row[span.start..span.end], plan)
      :plain => plain.recolor(edit row[span.start..span.end], plan)
    }
  }

  changed_count
}

pub fn Engine.mark_similar(self, row: [Pixel], plan: Plan, edit marks: [u8]) {
  require marks.size == row.size

  match self {
    :simd => fast.mark_similar(row, plan, edit marks)
    :plain => plain.mark_similar(row, plan, edit marks)
  }
}
