// Finds the patches of similar paint that the boxes missed.
//
// Similar pixels are counted in a grid of cells, and cells that touch make one patch. That bridges
// the gaps that a dry brush or an ink line leaves, and gives each patch a rough box of its own.
import ./engine { Engine }
import ./picture { Picture, Rect, boxed_spans }
import ./plan { Plan }
import ./color { Pixel }

// One row of a cell's marks is read as a 64-bit word.
const cell_size = 8

pub data Patch { bounds: Rect, pixel_count: Size }

pub type Finder {
  width: Size,
  height: Size,
  columns: Size,
  rows: Size,
  counts: List<u8>,
  marks: List<u8>,
}

pub fn find(page: Picture, boxes: [Rect], plan: Plan, engine: Engine) -> List<Patch> {
  var finder = Finder(page.width, page.height())
  for y, pixels in page.rows { finder.add_row(pixels, y, boxes, plan, engine) }
  finder.patches()
}

pub fn Finder.new(width: Size, height: Size) -> Finder {
  columns = width.ceil_div(cell_size)
  Finder {
    width,
    height,
    columns,
    rows: 0,
    counts: [],
    marks: List.filled(columns * cell_size, u8(0)),
  }
}

pub fn Finder.add_row(
  edit self,
  pixels: [Pixel],
  y: Size,
  boxes: [Rect],
  plan: Plan,
  engine: Engine,
) {
  engine.mark_similar(pixels, plan, edit @marks[..@width])
  for span in boxed_spans(boxes, y, @width) { @marks[span.start..span.end].fill(0) }
  @rows = y / cell_size + 1
  @counts.grow_to(@rows * @columns, 0)
  first = y / cell_size * @columns
  for column in 0..@columns {
    @counts[first + column] += u8(@marks.load_le64(column * cell_size).count_ones())
  }
}

// Returns the largest patch first.
pub fn Finder.patches(edit self) -> List<Patch> {
  var patches = List<Patch>()
  for row in 0..@rows {
    for column in 0..@columns {
      if @counts[row * @columns + column] > 0 { patches.push(@take_patch(column, row)) }
    }
  }

  patches.sorted_by(patch => -patch.pixel_count)
}

// Empties a cell and all that are connected to it, and returns them as a patch.
fn Finder.take_patch(edit self, first_column: Size, first_row: Size) -> Patch {
  var pixel_count = @take_count(first_column, first_row)
  var bounds = @cell_bounds(first_column, first_row)
  var pending: List<(Size, Size)> = [(first_column, first_row)]
  while pending.pop() is some((column, row)) {
    bounds = bounds.union(@cell_bounds(column, row))
    for near_row in max(row - 1, 0)..min(row + 2, @rows) {
      for near_column in max(column - 1, 0)..min(column + 2, @columns) {
        count = @take_count(near_column, near_row)
        if count > 0 { pending.push((near_column, near_row)) }
        pixel_count += count
      }
    }
  }

  Patch { bounds, pixel_count }
}

fn Finder.take_count(edit self, column: Size, row: Size) -> Size {
  replace(edit @counts[row * @columns + column], 0)
}

fn Finder.cell_bounds(self, column: Size, row: Size) -> Rect {
  (left, top) = (column * cell_size, row * cell_size)
  Rect { left, top, right: min(left + cell_size, @width), bottom: min(top + cell_size, @height) }
}
