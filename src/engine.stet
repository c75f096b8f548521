// Runs either version of the pixel code on a page.
import ./color { Pixel }
import ./fast { Kernel }
import ./picture { Picture, Rect, boxed_spans, is_boxed, is_spanned }
import ./plain
import ./plan { Plan }

part proofs/engine

pub type Version = simd | plain

// The plain version has no kernel.
pub type Engine { pub readonly plan: Plan, pub readonly kernel: Kernel? }
  claim if @kernel is some(kernel) { kernel.plan == @plan }

pub fn Engine.new(version: Version, plan: Plan) -> Engine {
  claim result.plan == plan and (result.kernel is none) == (version is :plain)

  Engine { plan, kernel: if version is :plain { none } else { Kernel(plan) } }
}

// Returns the number of pixels that changed.
pub fn Engine.recolor_boxes(self, edit page: Picture, boxes: [Rect]) -> Size {
  claim page.width == old page.width and @is_page_right(old page.rows, page.rows, boxes)
  claim result == @change_count(old page.rows, boxes)
  claim (result == 0) == (page.rows == old page.rows)

  var changed_count: Size = 0
  for y in 0..page.rows.size { changed_count += @recolor_row(edit page.rows[y], y, boxes) }

  changed_count
}

pub spec fn Engine.is_page_right(
  self,
  before: [List<Pixel>],
  after: [List<Pixel>],
  boxes: [Rect],
) -> Bool {
  after.size == before.size
    and every y in 0..before.size { @is_row_right(before[y], after[y], y, boxes) }
}

// The number of boxed pixels that recoloring changes.
pub spec fn Engine.change_count(self, rows: [List<Pixel>], boxes: [Rect]) -> Int {
  last = rows.last() else return 0
  @change_count(rows[..rows.size - 1], boxes)
    + @changes_before(last.size, last, rows.size - 1, boxes)
}

spec fn Engine.changes_before(self, end: Int, row: [Pixel], y: Int, boxes: [Rect]) -> Int {
  pixel = row.get(end - 1) else return 0
  @changes_before(end - 1, row, y, boxes)
    + Int(is_boxed(boxes, end - 1, y) and plain.recolored(pixel, @plan) != pixel)
}

// Neither version changes a pixel outside the boxes, and both recolor each pixel inside them
// exactly once, as the plain one says.
pub spec fn Engine.is_row_right(
  self,
  before: [Pixel],
  after: [Pixel],
  y: Int,
  boxes: [Rect],
) -> Bool {
  after.size == before.size and every x in 0..before.size {
    if is_boxed(boxes, x, y) {
      after[x] == plain.recolored(before[x], @plan)
    } else {
      after[x] == before[x]
    }
  }
}

// Returns the number of pixels that changed.
pub fn Engine.recolor_row(self, edit row: [Pixel], y: Int, boxes: [Rect]) -> Size {
  claim @is_row_right(old row, row, y, boxes)
  claim result == @changes_before(row.size, old row, y, boxes)
  claim (result == 0) == (row == old row) by {
    no_changes_before(self, row.size, old row, row, y, boxes)
  }

  spans = boxed_spans(boxes, y, row.size)
  var changed_count: Size = 0
  for i, span in spans {
    spec done = if i == 0 { 0 } else { spans[i - 1].end }

    invariant changed_count == @changes_before(done, old row, y, boxes)
    invariant every x in 0..row.size {
      if is_spanned(spans[..i], x) {
        row[x] == plain.recolored((old row)[x], @plan)
      } else {
        row[x] == (old row)[x]
      }
    }

    prove row[span.start..span.end] == (old row)[span.start..span.end]
    proof changes_in_gap(self, done, span.start, old row, y, boxes)
    proof changes_in_span(self, span.start, span.end, old row, y, boxes)
    changed_count += match @kernel {
      some(kernel) => kernel.recolor(edit row[span.start..span.end])
      none => plain.recolor(edit row[span.start..span.end], @plan)
    }
  }

  changed_count
}

pub fn Engine.mark_similar(self, pixels: [Pixel], edit marks: [u16]) {
  claim plain.are_marked(pixels, @plan, marks)

  match @kernel {
    some(kernel) => kernel.mark_similar(pixels, edit marks)
    none => plain.mark_similar(pixels, @plan, edit marks)
  }
}
