// Finds the patches of similar paint that the boxes missed.
//
// Similar pixels are counted in a grid of cells, and cells that touch make one patch. That bridges
// the gaps that a dry brush or an ink line leaves, and gives each patch a rough box of its own.
import ./engine { Engine }
import ./patch_set { Patch, PatchSet }
import ./picture { Picture, Rect, boxed_spans }
import ./wide { lanes }
import ./color { Pixel }

// One row of a cell's marks is a byte.
const cell_size = 8

// It holds one row of cells at a time.
pub type Finder {
  width: Size,
  height: Size,
  marks: List<u16>,
  counts: List<u8>,
  runs_above: List<Run> = [],
  found: PatchSet,
}

// The cells of one row from `start` to just before `end`, none of which is empty.
type Run { start: Size, end: Size, patch: Size }

pub fn find(page: Picture, boxes: [Rect], engine: Engine) -> List<Patch> {
  var finder = Finder(page.width, page.height())
  for y, pixels in page.rows { finder.add_row(pixels, y, boxes, engine) }
  finder.patches()
}

pub fn Finder.new(width: Size, height: Size) -> Finder {
  blocks = width.ceil_div(lanes)
  Finder {
    width,
    height,
    marks: List.filled(blocks, u16(0)),
    counts: List.filled(2 * blocks, u8(0)),
    found: PatchSet(),
  }
}

// Rows have to come in order.
pub fn Finder.add_row(edit self, pixels: [Pixel], y: Size, boxes: [Rect], engine: Engine) {
  var start: Size = 0
  for span in boxed_spans(boxes, y, @width) {
    @count_similar(pixels[..span.start], start, engine)
    start = span.end
  }

  @count_similar(pixels, start, engine)
  if (y + 1) % cell_size == 0 or y + 1 == @height { @finish_cells(y - y % cell_size, y + 1) }
}

// Counts the pixels from `start` on.
simd fn Finder.count_similar(edit self, pixels: [Pixel], start: Size, engine: Engine) {
  if start == pixels.size { return }
  first = start / lanes
  edit marks = @marks[first..pixels.size.ceil_div(lanes)]
  engine.mark_similar(pixels[first * lanes..], edit marks)
  marks[0] &= u16.max_value() <<% (start % lanes)

  edit counts = @counts[2 * first..2 * (first + marks.size)]
  for i, mark in marks {
    counts[2 * i] += u8((mark & 0xff).count_ones())
    counts[2 * i + 1] += u8((mark >> 8).count_ones())
  }
}

// Adds the row of cells to the patches, and empties it.
fn Finder.finish_cells(edit self, top: Size, bottom: Size) {
  var runs = List<Run>(), end: Size = 0, passed: Size = 0
  while @counts[end..].find_where(count => count > 0) is some(gap) {
    start = end + gap
    end = start + @counts[start..].find_or_end(0)
    part = Patch {
      bounds: Rect { left: start * cell_size, top, right: min(end * cell_size, @width), bottom },
      pixel_count: @counts[start..end].sum(count => Int(count)),
    }

    // Cells touch even at a corner.
    while passed < @runs_above.size and @runs_above[passed].end < start { passed += 1 }
    touching = @runs_above[passed..].partition_point(run => run.start <= end)
    neighbors = @runs_above[passed..passed + touching].map(run => run.patch)
    runs.push(Run { start, end, patch: @found.join(part, neighbors) })
  }

  @runs_above = runs
  @counts.fill(0)
}

// Returns the largest patch first.
pub fn Finder.patches(self) -> List<Patch> { @found.list() }
