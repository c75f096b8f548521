// Finds the patches of similar paint that the boxes missed.
//
// Similar pixels are counted in a grid of cells, and cells that touch make one patch. That bridges
// the gaps that a dry brush or an ink line leaves, and gives each patch a rough box of its own.
import ./engine { Engine }
import ./picture { Picture, Rect, boxed_spans }
import ./plan { Plan }

// One row of a cell's marks is read as a 64-bit word.
const cell_size = 8

pub data Patch { bounds: Rect, pixel_count: Size }

type Grid { columns: Size, rows: Size, counts: List<u8> }

// Returns the largest patch first.
pub fn find(page: Picture, boxes: [Rect], plan: Plan, engine: Engine) -> List<Patch> {
  var grid = count_missed(page, boxes, plan, engine), patches = List<Patch>()
  for row in 0..grid.rows {
    for column in 0..grid.columns {
      if grid.counts[row * grid.columns + column] > 0 {
        patches.push(grid.take_patch(column, row, page))
      }
    }
  }

  patches.sorted_by(patch => -patch.pixel_count)
}

fn count_missed(page: Picture, boxes: [Rect], plan: Plan, engine: Engine) -> Grid {
  (columns, rows) = (page.width.ceil_div(cell_size), page.height().ceil_div(cell_size))
  var counts = List.filled(columns * rows, u8(0)), marks = List.filled(columns * cell_size, u8(0))
  for y, pixels in page.rows {
    engine.mark_similar(pixels, plan, edit marks[..page.width])
    for span in boxed_spans(boxes, y, page.width) { marks[span.start..span.end].fill(0) }
    first = y / cell_size * columns
    for column in 0..columns {
      counts[first + column] += u8(marks.load_le64(column * cell_size).count_ones())
    }
  }

  Grid { columns, rows, counts }
}

// Empties a cell and all that are connected to it, and returns them as a patch.
fn Grid.take_patch(edit self, first_column: Size, first_row: Size, page: Picture) -> Patch {
  var pixel_count = @take_count(first_column, first_row)
  var bounds = cell_bounds(first_column, first_row, page)
  var pending: List<(Size, Size)> = [(first_column, first_row)]
  while pending.pop() is some((column, row)) {
    bounds = bounds.union(cell_bounds(column, row, page))
    for near_row in max(row - 1, 0)..min(row + 2, @rows) {
      for near_column in max(column - 1, 0)..min(column + 2, @columns) {
        count = @take_count(near_column, near_row)
        if count > 0 { pending.push((near_column, near_row)) }
        pixel_count += count
      }
    }
  }

  Patch { bounds, pixel_count }
}

fn Grid.take_count(edit self, column: Size, row: Size) -> Size {
  replace(edit @counts[row * @columns + column], 0)
}

fn cell_bounds(column: Size, row: Size, page: Picture) -> Rect {
  (left, top) = (column * cell_size, row * cell_size)
  Rect {
    left,
    top,
    right: min(left + cell_size, page.width),
    bottom: min(top + cell_size, page.height()),
  }
}
