// Runs either version of the pixel code on a page.
import ./color { Pixel }
import ./fast { Kernel }
import ./picture { Picture }
import ./plain
import ./plan { Plan }
import ./recipe { PageShape }
import ./spans { is_spanned }
import ./stencil { Stencil, is_open }

part proofs/engine

pub type Version = simd | plain

// The plain version has no kernel.
pub type Engine { pub readonly plan: Plan, pub readonly kernel: Kernel? }
  claim if @kernel is some(kernel) { kernel.plan == @plan }

pub fn Engine.new(version: Version, plan: Plan) -> Engine {
  claim result.plan == plan and (result.kernel is none) == (version is :plain)

  Engine { plan, kernel: if version is :plain { none } else { Kernel(plan) } }
}

// Returns the number of pixels that changed.
pub fn Engine.recolor_page(self, edit page: Picture, stencil: Stencil) -> Size {
  claim page.width == old page.width and @is_page_right(old page.rows, page.rows, stencil.shapes)
  claim result == @change_count(old page.rows, stencil.shapes)
  claim (result == 0) == (page.rows == old page.rows)

  var changed_count: Size = 0
  for y in 0..page.rows.size { changed_count += @recolor_row(edit page.rows[y], y, stencil) }

  changed_count
}

pub spec fn Engine.is_page_right(
  self,
  before: [List<Pixel>],
  after: [List<Pixel>],
  shapes: [PageShape],
) -> Bool {
  after.size == before.size
    and every y in 0..before.size { @is_row_right(before[y], after[y], y, shapes) }
}

// The number of pixels that recoloring changes.
pub spec fn Engine.change_count(self, rows: [List<Pixel>], shapes: [PageShape]) -> Int {
  last = rows.last() else return 0
  @change_count(rows[..rows.size - 1], shapes)
    + @changes_before(last.size, last, rows.size - 1, shapes)
}

spec fn Engine.changes_before(self, end: Int, row: [Pixel], y: Int, shapes: [PageShape]) -> Int {
  pixel = row.get(end - 1) else return 0
  @changes_before(end - 1, row, y, shapes)
    + Int(is_open(shapes, end - 1, y) and plain.recolored(pixel, @plan) != pixel)
}

// Neither version changes a pixel that's spared or outside the shapes, and both recolor each other
// pixel exactly once, as the plain one says.
pub spec fn Engine.is_row_right(
  self,
  before: [Pixel],
  after: [Pixel],
  y: Int,
  shapes: [PageShape],
) -> Bool {
  after.size == before.size and every x in 0..before.size {
    if is_open(shapes, x, y) {
      after[x] == plain.recolored(before[x], @plan)
    } else {
      after[x] == before[x]
    }
  }
}

// Returns the number of pixels that changed.
pub fn Engine.recolor_row(self, edit row: [Pixel], y: Size, stencil: Stencil) -> Size {
  claim @is_row_right(old row, row, y, stencil.shapes)
  claim result == @changes_before(row.size, old row, y, stencil.shapes)
  claim (result == 0) == (row == old row) by {
    no_changes_before(self, row.size, old row, row, y, stencil.shapes)
  }

  spans = stencil.open_spans(y, row.size)
  var changed_count: Size = 0
  for i, span in spans {
    spec done = if i == 0 { 0 } else { spans[i - 1].end }

    invariant changed_count == @changes_before(done, old row, y, stencil.shapes)
    invariant every x in 0..row.size {
      if is_spanned(spans[..i], x) {
        row[x] == plain.recolored((old row)[x], @plan)
      } else {
        row[x] == (old row)[x]
      }
    }

    prove row[span.start..span.end] == (old row)[span.start..span.end]
    proof changes_in_gap(self, done, span.start, old row, y, stencil.shapes)
    proof changes_in_span(self, span.start, span.end, old row, y, stencil.shapes)
    changed_count += match @kernel {
      some(kernel) => kernel.recolor(edit row[span.start..span.end])
      none => plain.recolor(edit row[span.start..span.end], @plan)
    }
  }

  changed_count
}

pub fn Engine.mark_similar(self, pixels: [Pixel], edit marks: [u16]) {
  claim plain.are_marked(pixels, @plan, marks)

  match @kernel {
    some(kernel) => kernel.mark_similar(pixels, edit marks)
    none => plain.mark_similar(pixels, @plan, edit marks)
  }
}
