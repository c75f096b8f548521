import random
import ./drawing { boxed }
import ./engine { Version }
import ./test_colors { drawn, red, yellow }
import ./test_plans { plan_for }

type Spot = Int where 0 <= it < 45

fn page_with_red(spots: [(Spot, Spot)]) -> Picture {
  var page = drawn(List.filled(45, ".".repeat(45)))
  for (x, y) in spots { page.rows[y][x] = red.pixel() }
  page
}

test "nearby specks make one patch, and the largest patch comes first" {
  page = page_with_red([(1, 1), (30, 30), (35, 36), (44, 44)])
  expect find(page, Stencil([]), Engine(each(Version.all), plan_for([red], [yellow]))) == [
    Patch { bounds: Rect { left: 24, top: 24, right: 45, bottom: 45 }, pixel_count: 3 },
    Patch { bounds: Rect { left: 0, top: 0, right: 8, bottom: 8 }, pixel_count: 1 },
  ]
}

test "a patch doesn't wrap from the right edge to the left" {
  expect find(
    page_with_red([(44, 0), (0, 8)]),
    Stencil([]),
    Engine(:simd, plan_for([red], [yellow])),
  ).size == 2
}

test "only what sticks out of a box is counted, and a swap counts both colors" {
  page = drawn(["rrrrr#b.yyy"])
  boxes = [Rect { left: 0, top: 0, right: 3, bottom: 1 }]
  expect find(page, Stencil(boxed(boxes)), Engine(:simd, plan_for([red], [yellow])))
      .map(patch => patch.pixel_count)
    == [2]
  expect find(page, Stencil(boxed(boxes)), Engine(:simd, plan_for([red], [yellow], is_swap: true)))
      .map(patch => patch.pixel_count)
    == [5]
}

test "each missed pixel is counted once, and boxing the patches leaves none" (
  spots: List<(Spot, Spot)>,
  corners: List<(Spot, Spot)>,
) {
  (page, engine) = (page_with_red(spots), Engine(:simd, plan_for([red], [yellow])))
  boxes = corners.map(((left, top)) => Rect { left, top, right: left + 9, bottom: top + 5 })
  missed = Set.of(spots.filter(((x, y)) => not boxes.any(box => box.has(x, y))))

  patches = find(page, Stencil(boxed(boxes)), engine)
  expect patches.sum(patch => patch.pixel_count) == missed.size
  expect find(page, Stencil(boxed(boxes + patches.map(patch => patch.bounds))), engine).is_empty()
}

test "finds the patches that flooding a whole grid does, in the same order" (count: u8, seed: u64) {
  var rng = random.new(seed), page = drawn(List.filled(100, ".".repeat(150)))
  for _ in 0..count { page.rows[rng.below(100)][rng.below(150)] = red.pixel() }
  expect find(page, Stencil([]), Engine(:simd, plan_for([red], [yellow]))) == plain_find(page)
}

type Grid { columns: Size, rows: Size, counts: List<u8> }

fn plain_find(page: Picture) -> List<Patch> {
  var grid = count_red(page), patches = List<Patch>()
  for row in 0..grid.rows {
    for column in 0..grid.columns {
      if grid.counts[row * grid.columns + column] > 0 {
        patches.push(grid.take_patch(column, row, page))
      }
    }
  }

  patches.sorted_by(patch => -patch.pixel_count)
}

fn count_red(page: Picture) -> Grid {
  (columns, rows) = (page.width.ceil_div(cell_size), page.height().ceil_div(cell_size))
  var counts = List.filled(columns * rows, u8(0))
  for y, pixels in page.rows {
    for x, pixel in pixels {
      if pixel == red.pixel() { counts[y / cell_size * columns + x / cell_size] += 1 }
    }
  }

  Grid { columns, rows, counts }
}

// Empties a cell and all that are connected to it, and returns them as a patch.
fn Grid.take_patch(edit self, first_column: Size, first_row: Size, page: Picture) -> Patch {
  var pixel_count = @take_count(first_column, first_row)
  var bounds = cell_bounds(first_column, first_row, page)
  var pending: List<(Size, Size)> = [(first_column, first_row)]
  while pending.pop() is some((column, row)) {
    bounds = bounds.union(cell_bounds(column, row, page))
    for near_row in max(row - 1, 0)..min(row + 2, @rows) {
      for near_column in max(column - 1, 0)..min(column + 2, @columns) {
        count = @take_count(near_column, near_row)
        if count > 0 { pending.push((near_column, near_row)) }
        pixel_count += count
      }
    }
  }

  Patch { bounds, pixel_count }
}

fn Grid.take_count(edit self, column: Size, row: Size) -> Size {
  replace(edit @counts[row * @columns + column], 0)
}

fn cell_bounds(column: Size, row: Size, page: Picture) -> Rect {
  (left, top) = (column * cell_size, row * cell_size)
  Rect {
    left,
    top,
    right: min(left + cell_size, page.width),
    bottom: min(top + cell_size, page.height()),
  }
}
