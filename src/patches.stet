// Finds the patches of similar paint that the shapes missed.
//
// Similar pixels are counted in a grid of cells, and cells that touch make one patch. That bridges
// the gaps that a dry brush or an ink line leaves, and gives each patch a rough box of its own.
import ./color { Pixel }
import ./engine { Engine }
import ./patch_set { Patch, PatchSet, is_in_patch }
import ./picture { Picture, Rect }
import ./plain
import ./plan { Plan }
import ./proofs/ones { ones_below }
import ./recipe { PageShape }
import ./stencil { Stencil, Strip, is_covered }
import ./wide { lanes }

part proofs/patches

// Every similar pixel that no shape covers is in some patch, and the patches count each just once.
pub spec fn are_reported(
  rows: [List<Pixel>],
  shapes: [PageShape],
  plan: Plan,
  patches: [Patch],
) -> Bool {
  patches.sum(patch => patch.pixel_count) == missed_count(rows, shapes, plan) and every x: Size {
    every y: Size {
      if is_missed(rows, x, y, shapes, plan) { is_in_patch(patches, x, y) }
    }
  }
}

spec fn missed_in(row: [Pixel], y: Int, shapes: [PageShape], plan: Plan) -> [Bool] {
  range_list(0, row.size).map(x => plain.is_similar(row[x], plan) and not is_covered(shapes, x, y))
}

spec fn is_missed(rows: [List<Pixel>], x: Size, y: Size, shapes: [PageShape], plan: Plan) -> Bool {
  rows.get(y) is some(row) and missed_in(row, y, shapes, plan).get(x) == true
}

spec fn missed_count(rows: [List<Pixel>], shapes: [PageShape], plan: Plan) -> Int {
  last = rows.last() else return 0
  missed_count(rows[..rows.size - 1], shapes, plan)
    + missed_in(last, rows.size - 1, shapes, plan).count(flag => flag)
}

pub proof fn a_spared_pixel_is_never_missed(
  rows: [List<Pixel>],
  shapes: [PageShape],
  plan: Plan,
  x: Size,
  y: Size,
) {
  require any placed in shapes { placed.is_spared and placed.shape.covers(x, y) }
  claim not is_missed(rows, x, y, shapes, plan)
}

// One row of a cell is a byte of the bitmap.
const cell_size = 8

// It holds one row of cells at a time.
pub type Finder {
  pub readonly width: Size,
  pub readonly height: Size,
  pub readonly seen: ProofOnly<List<List<Pixel>>> = proof_only([]),
  bitmap: List<u16>,
  counts: List<u8>,
  runs_above: List<Run> = [],
  found: PatchSet,
}

// Whether each missed pixel of the rows so far is counted once, in a patch or else in a cell.
pub spec fn Finder.is_right(self, shapes: [PageShape], plan: Plan) -> Bool {
  opaque
  @counts.size == 2 * @width.ceil_div(lanes)
    and @found.pixel_count() + @counts.sum() == missed_count(@seen, shapes, plan)
    and (every x: Size {
      every y: Size {
        if is_missed(@seen, x, y, shapes, plan) { x < @width and @holds(x, y) }
      }
    })
    and (@seen.size % cell_size != 0 and @seen.size != @height
      or every count in @counts { count == 0 })
}

// The cells of one row from `start` to just before `end`, none of which is empty.
type Run { start: Size, end: Size, patch: Size }

pub fn find(page: Picture, stencil: Stencil, engine: Engine) -> List<Patch> {
  claim are_reported(page.rows, stencil.shapes, engine.plan, result)

  var finder = Finder(page.width, page.height())
  for y, pixels in page.rows {
    invariant finder.is_right(stencil.shapes, engine.plan) and finder.seen == page.rows[..y]

    finder.add_row(pixels, stencil.strip(y, page.width), engine)
  }

  finder.patches()
}

pub fn Finder.new(width: Size, height: Size) -> Finder {
  claim result.width == width and result.height == height and result.seen.is_empty()
  claim every shapes: List<PageShape> {
    every plan: Plan { result.is_right(shapes, plan) }
  }

  blocks = width.ceil_div(lanes)
  Finder {
    width,
    height,
    bitmap: List.filled(blocks, u16(0)),
    counts: List.filled(2 * blocks, u8(0)),
    found: PatchSet(),
  }
}

pub fn Finder.add_row(edit self, pixels: [Pixel], strip: Strip, engine: Engine) {
  proved require strip.y == @seen.size and strip.width == @width
  proved require pixels.size == @width and @is_right(strip.shapes, engine.plan)
  claim @seen == old @seen + [pixels] and @is_right(strip.shapes, engine.plan)

  @count_row(pixels, strip, engine)
  @seen = proof_only(@seen + [pixels])

  y = strip.y
  if (y + 1) % cell_size == 0 or y + 1 == @height { @finish_cells(y - y % cell_size, y + 1) }
}

fn Finder.count_row(edit self, pixels: [Pixel], strip: Strip, engine: Engine) {
  spec flags = missed_in(pixels, strip.y, strip.shapes, engine.plan)
  proved require strip.width == @width
    and pixels.size == @width
    and @counts.size == 2 * @width.ceil_div(lanes)
  claim @counts.size == old @counts.size
    and every cell, count in @counts { count >= (old @counts)[cell] }
  claim @counts.sum() == (old @counts).sum() + flags.count(flag => flag)
  claim every x, flag in flags {
    if flag { @counts[x / cell_size] > 0 }
  }

  spans = strip.covered()
  var start: Size = 0
  for i, span in spans {
    // The pixels as far as the end of the last span have been counted.
    invariant start == if i == 0 { 0 } else { spans[i - 1].end }
    invariant has_gained(old @counts, @counts, flags, 0, start)

    @count_similar(pixels[..span.start], start, engine, proof_only(flags))
    proof a_shape_adds_nothing(flags, span.start, span.end)
    start = span.end
  }

  @count_similar(pixels, start, engine, proof_only(flags))
  proof a_row_is_counted(old @counts, @counts, flags)
}

// Counts the pixels from `start` on.
fn Finder.count_similar(
  edit self,
  pixels: [Pixel],
  start: Size,
  engine: Engine,
  flags: ProofOnly<List<Bool>>,
) {
  proved require start <= pixels.size <= flags.size
  proved require every x in start..pixels.size {
    flags[x] == plain.is_similar(pixels[x], engine.plan)
  }

  claim has_gained(old @counts, @counts, flags, start, pixels.size)

  if start == pixels.size { return }
  first = start / lanes
  edit bitmap = @bitmap[first..pixels.size.ceil_div(lanes)]
  engine.find_similar(pixels[first * lanes..], edit bitmap)
  bitmap[0] = without_bits_below(bitmap[0], start % lanes)
  prove every i, bits in bitmap {
    every k in 0..lanes {
      x = lanes * (first + i) + k
      has_bit(bits, k) == (start <= x < pixels.size and flags[x])
    }
  }

  prove every i in 0..2 * bitmap.size {
    cell_bits(bitmap, i).count_ones()
      == count_in_cell(flags, 2 * first + i, pixels.size)
        - count_in_cell(flags, 2 * first + i, start)
  } by {
    ones_are_flags(cell_bits(bitmap, i), flags, 2 * first + i, start, pixels.size)
  }

  add_bits(bitmap, edit @counts[2 * first..2 * (first + bitmap.size)])
}

fn without_bits_below(bits: u16, first: Int) -> u16 {
  require 0 <= first < lanes
  claim every k in 0..16 { has_bit(result, k) == (k >= first and has_bit(bits, k)) } by bits

  bits & (u16.max_value() <<% first)
}

simd fn add_bits(bitmap: [u16], edit counts: [u8]) {
  require counts.size == 2 * bitmap.size
  claim every cell, count in counts {
    count == (old counts)[cell] + cell_bits(bitmap, cell).count_ones()
  }

  for i, bits in bitmap {
    counts[2 * i] += u8((bits & 0xff).count_ones())
    counts[2 * i + 1] += u8((bits >> 8).count_ones())
  }
}

// Adds the row of cells to the patches, and empties it.
fn Finder.finish_cells(edit self, top: Size, bottom: Size) {
  claim @counts.size == old @counts.size
    and @counts.sum() == 0
    and every count in @counts { count == 0 }
  claim @found.pixel_count() == (old @found).pixel_count() + (old @counts).sum()
  claim @found.covers_all_of(old @found) and covers_cells(@found, old @counts, @width, top, bottom)

  var runs = List<Run>(), end: Size = 0, passed: Size = 0
  while @counts[end..].find_where(count => count > 0) is some(gap) {
    invariant end <= @counts.size
      and @found.pixel_count() == (old @found).pixel_count() + @counts[..end].sum()
    invariant @found.covers_all_of(old @found)
      and covers_cells(@found, @counts[..end], @width, top, bottom)

    start = end + gap
    prove @counts[end..start].sum() == 0
    end = start + @counts[start..].find_or_end(0)
    part = Patch {
      bounds: Rect { left: start * cell_size, top, right: min(end * cell_size, @width), bottom },
      pixel_count: @counts[start..end].sum(count => Int(count)),
    }

    // Cells touch even at a corner.
    while passed < @runs_above.size and @runs_above[passed].end < start { passed += 1 }
    touching = @runs_above[passed..].partition_point(run => run.start <= end)
    neighbors = @runs_above[passed..passed + touching].map(run => run.patch)
    runs.push(Run { start, end, patch: @found.join(part, neighbors) })
  }

  prove @counts[end..].sum() == 0
  @runs_above = runs
  @counts.fill(0)
}

// Returns the largest patch first.
pub fn Finder.patches(self) -> List<Patch> {
  proved require @seen.size == @height
  claim every shapes: List<PageShape> {
    every plan: Plan {
      if @is_right(shapes, plan) { are_reported(@seen, shapes, plan, result) }
    }
  }

  @found.list()
}
