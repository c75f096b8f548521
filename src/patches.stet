// Finds the patches of similar paint that the boxes missed.
//
// Similar pixels are counted in a grid of cells, and cells that touch make one patch. That bridges
// the gaps that a dry brush or an ink line leaves, and gives each patch a rough box of its own.
import ./engine { Engine }
import ./picture { Picture, Rect, boxed_spans }
import ./wide { lanes }
import ./color { Pixel }

// One row of a cell's marks is a byte.
const cell_size = 8

pub data Patch { bounds: Rect, pixel_count: Size }

pub type Finder {
  width: Size,
  height: Size,
  columns: Size,
  rows: Size,
  counts: List<u8>,
  marks: List<u16>,
}

pub fn find(page: Picture, boxes: [Rect], engine: Engine) -> List<Patch> {
  var finder = Finder(page.width, page.height())
  for y, pixels in page.rows { finder.add_row(pixels, y, boxes, engine) }
  finder.patches()
}

pub fn Finder.new(width: Size, height: Size) -> Finder {
  columns = 2 * width.ceil_div(lanes)
  Finder { width, height, columns, rows: 0, counts: [], marks: List.filled(columns / 2, u16(0)) }
}

pub fn Finder.add_row(edit self, pixels: [Pixel], y: Size, boxes: [Rect], engine: Engine) {
  @rows = y / cell_size + 1
  @counts.grow_to(@rows * @columns, 0)
  var start: Size = 0
  for span in boxed_spans(boxes, y, @width) {
    @count_similar(pixels[..span.start], start, engine)
    start = span.end
  }

  @count_similar(pixels, start, engine)
}

// Counts the pixels from `start` on, in the last row of cells.
simd fn Finder.count_similar(edit self, pixels: [Pixel], start: Size, engine: Engine) {
  if start == pixels.size { return }
  first = start / lanes
  edit marks = @marks[first..pixels.size.ceil_div(lanes)]
  engine.mark_similar(pixels[first * lanes..], edit marks)
  marks[0] &= u16.max_value() <<% (start % lanes)

  edit counts = @counts.last_items(@columns - 2 * first)[..2 * marks.size]
  for i, mark in marks {
    counts[2 * i] += u8((mark & 0xff).count_ones())
    counts[2 * i + 1] += u8((mark >> 8).count_ones())
  }
}

// Returns the largest patch first.
pub fn Finder.patches(edit self) -> List<Patch> {
  var patches = List<Patch>()
  for row in 0..@rows {
    for column in 0..@columns {
      if @counts[row * @columns + column] > 0 { patches.push(@take_patch(column, row)) }
    }
  }

  patches.sorted_by(patch => -patch.pixel_count)
}

// Empties a cell and all that are connected to it, and returns them as a patch.
fn Finder.take_patch(edit self, first_column: Size, first_row: Size) -> Patch {
  var pixel_count = @take_count(first_column, first_row)
  var bounds = @cell_bounds(first_column, first_row)
  var pending: List<(Size, Size)> = [(first_column, first_row)]
  while pending.pop() is some((column, row)) {
    bounds = bounds.union(@cell_bounds(column, row))
    for near_row in max(row - 1, 0)..min(row + 2, @rows) {
      for near_column in max(column - 1, 0)..min(column + 2, @columns) {
        count = @take_count(near_column, near_row)
        if count > 0 { pending.push((near_column, near_row)) }
        pixel_count += count
      }
    }
  }

  Patch { bounds, pixel_count }
}

fn Finder.take_count(edit self, column: Size, row: Size) -> Size {
  replace(edit @counts[row * @columns + column], 0)
}

fn Finder.cell_bounds(self, column: Size, row: Size) -> Rect {
  (left, top) = (column * cell_size, row * cell_size)
  Rect { left, top, right: min(left + cell_size, @width), bottom: min(top + cell_size, @height) }
}
