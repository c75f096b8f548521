// Runs either version of the pixel code on a page.
import ./color { Pixel }
import ./fast { Kernel }
import ./picture { Picture, Rect, boxed_spans, is_boxed, is_spanned }
import ./plain
import ./plan { Plan }

pub type Version = simd | plain

// The plain version has no kernel.
pub type Engine { pub readonly plan: Plan, pub readonly kernel: Kernel? }
  claim if @kernel is some(kernel) { kernel.plan == @plan }

pub fn Engine.new(version: Version, plan: Plan) -> Engine {
  claim result.plan == plan and (result.kernel is none) == (version is :plain)

  Engine { plan, kernel: if version is :plain { none } else { Kernel(plan) } }
}

// Returns the number of pixels that changed.
pub fn Engine.recolor_boxes(self, edit page: Picture, boxes: [Rect]) -> Size {
  claim page.width == old page.width and page.rows.size == old page.rows.size
  claim every y in 0..page.rows.size { @is_row_right((old page).rows[y], page.rows[y], y, boxes) }

  var changed_count: Size = 0
  for y in 0..page.rows.size { changed_count += @recolor_row(edit page.rows[y], y, boxes) }

  changed_count
}

// Neither version changes a pixel outside the boxes, and both recolor each pixel inside them
// exactly once, as the plain one says.
pub spec fn Engine.is_row_right(
  self,
  before: [Pixel],
  after: [Pixel],
  y: Int,
  boxes: [Rect],
) -> Bool {
  after.size == before.size and every x in 0..before.size {
    if is_boxed(boxes, x, y) {
      after[x] == plain.recolored(before[x], @plan)
    } else {
      after[x] == before[x]
    }
  }
}

// Returns the number of pixels that changed.
pub fn Engine.recolor_row(self, edit row: [Pixel], y: Int, boxes: [Rect]) -> Size {
  claim @is_row_right(old row, row, y, boxes)

  spans = boxed_spans(boxes, y, row.size)
  var changed_count: Size = 0
  for i, span in spans {
    invariant every x in 0..row.size {
      if is_spanned(spans[..i], x) {
        row[x] == plain.recolored((old row)[x], @plan)
      } else {
        row[x] == (old row)[x]
      }
    }

    changed_count += match @kernel {
      some(kernel) => kernel.recolor(edit row[span.start..span.end])
      none => plain.recolor(edit row[span.start..span.end], @plan)
    }
  }

  changed_count
}

pub fn Engine.mark_similar(self, pixels: [Pixel], edit marks: [u16]) {
  claim plain.are_marked(pixels, @plan, marks)

  match @kernel {
    some(kernel) => kernel.mark_similar(pixels, edit marks)
    none => plain.mark_similar(pixels, @plan, edit marks)
  }
}
