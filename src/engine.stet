// Runs either version of the pixel code on a page.
import ./color { Pixel }
import ./fast { Kernel }
import ./picture { Picture }
import ./plain
import ./plan { Plan }
import ./recipe { PageShape }
import ./spans { Span, are_apart, is_spanned }
import ./stencil { Stencil, Strip, is_open, without_spares }

part proofs/engine

pub type Version = simd | plain

// The plain version has no kernel.
pub type Engine { pub readonly plan: Plan, pub readonly kernel: Kernel? }
  claim if @kernel is some(kernel) { kernel.plan == @plan }

pub fn Engine.new(version: Version, plan: Plan) -> Engine {
  claim result.plan == plan and (result.kernel is none) == (version is :plain)

  Engine { plan, kernel: if version is :plain { none } else { Kernel(plan) } }
}

// How many pixels changed, and how many more would have with no spared places.
pub data Tally { changed: Size = 0, spared: Size = 0 }

pub fn Tally.add(edit self, other: Tally) {
  @changed += other.changed
  @spared += other.spared
}

pub fn Engine.recolor_page(self, edit page: Picture, stencil: Stencil) -> Tally {
  claim page.width == old page.width and @is_page_right(old page.rows, page.rows, stencil.shapes)
  claim @is_tally_right(result, old page.rows, stencil.shapes)
  claim (result.changed == 0) == (page.rows == old page.rows)

  var tally = Tally {}
  for y in 0..page.rows.size {
    tally.add(@recolor_row(edit page.rows[y], stencil.strip(y, page.width)))
  }

  tally
}

pub spec fn Engine.is_tally_right(
  self,
  tally: Tally,
  rows: [List<Pixel>],
  shapes: [PageShape],
) -> Bool {
  tally.changed == @change_count(rows, shapes)
    and tally.changed + tally.spared == @change_count(rows, without_spares(shapes))
}

pub spec fn Engine.is_page_right(
  self,
  before: [List<Pixel>],
  after: [List<Pixel>],
  shapes: [PageShape],
) -> Bool {
  after.size == before.size
    and every y in 0..before.size { @is_row_right(before[y], after[y], y, shapes) }
}

// The number of pixels that recoloring changes.
pub spec fn Engine.change_count(self, rows: [List<Pixel>], shapes: [PageShape]) -> Int {
  last = rows.last() else return 0
  @change_count(rows[..rows.size - 1], shapes) + @changes_in_row(last, rows.size - 1, shapes)
}

spec fn Engine.changes_in_row(self, row: [Pixel], y: Int, shapes: [PageShape]) -> Int {
  @changes_before(row.size, row, range_list(0, row.size).map(x => is_open(shapes, x, y)))
}

// It only counts the pixels whose flags are set.
spec fn Engine.changes_before(self, end: Int, row: [Pixel], flags: [Bool]) -> Int {
  pixel = row.get(end - 1) else return 0
  @changes_before(end - 1, row, flags)
    + Int(flags.get(end - 1) == true and plain.recolored(pixel, @plan) != pixel)
}

// Neither version changes a pixel that's spared or outside the shapes, and both recolor each other
// pixel exactly once, as the plain one says.
pub spec fn Engine.is_row_right(
  self,
  before: [Pixel],
  after: [Pixel],
  y: Int,
  shapes: [PageShape],
) -> Bool {
  after.size == before.size and every x in 0..before.size {
    if is_open(shapes, x, y) {
      after[x] == plain.recolored(before[x], @plan)
    } else {
      after[x] == before[x]
    }
  }
}

// Whatever the other lines say, a pixel only changes if some shape covers it and no spared one
// does.
pub proof fn the_rest_is_as_scanned(
  engine: Engine,
  before: [List<Pixel>],
  after: [List<Pixel>],
  shapes: [PageShape],
  x: Size,
  y: Size,
) {
  require engine.is_page_right(before, after, shapes), y < before.size, x < before[y].size
  claim if after[y][x] != before[y][x] {
    (any placed in shapes { placed.shape.covers(x, y) })
      and every placed in shapes { not (placed.is_spared and placed.shape.covers(x, y)) }
  }
}

pub fn Engine.recolor_row(self, edit row: [Pixel], strip: Strip) -> Tally {
  proved require strip.width == row.size
  claim @is_row_right(old row, row, strip.y, strip.shapes)
  claim result.changed == @changes_in_row(old row, strip.y, strip.shapes)
  claim result.changed + result.spared
    == @changes_in_row(old row, strip.y, without_spares(strip.shapes))
  claim (result.changed == 0) == (row == old row)

  if strip.traced.is_empty() or strip.spared.is_empty() {
    return Tally { changed: @recolor_spans(edit row, strip.traced) }
  }

  var trial = copy row
  with_no_spares = @recolor_spans(edit trial, strip.traced)
  changed = @recolor_spans(edit row, strip.open())
  Tally { changed, spared: with_no_spares - changed }
}

// Returns the number of pixels that changed.
fn Engine.recolor_spans(self, edit row: [Pixel], spans: [Span]) -> Size {
  spec flags = flags_of(spans, (old row).size)
  proved require are_apart(spans, row.size)
  claim @are_recolored(old row, row, flags)
  claim result == @changes_before(row.size, old row, flags)
  claim (result == 0) == (row == old row) by {
    no_changes_before(self, row.size, old row, row, flags)
  }

  var changed_count: Size = 0
  for i, span in spans {
    spec done = if i == 0 { 0 } else { spans[i - 1].end }

    invariant changed_count == @changes_before(done, old row, flags)
    invariant every x in 0..row.size {
      if is_spanned(spans[..i], x) {
        row[x] == plain.recolored((old row)[x], @plan)
      } else {
        row[x] == (old row)[x]
      }
    }

    prove row[span.start..span.end] == (old row)[span.start..span.end]
    proof changes_in_gap(self, done, span.start, old row, flags)
    proof changes_in_span(self, span.start, span.end, old row, flags)
    changed_count += match @kernel {
      some(kernel) => kernel.recolor(edit row[span.start..span.end])
      none => plain.recolor(edit row[span.start..span.end], @plan)
    }
  }

  changed_count
}

pub fn Engine.find_similar(self, pixels: [Pixel], edit bitmap: [u16]) {
  claim plain.is_similar_bitmap(pixels, @plan, bitmap)

  match @kernel {
    some(kernel) => kernel.find_similar(pixels, edit bitmap)
    none => plain.find_similar(pixels, @plan, edit bitmap)
  }
}
