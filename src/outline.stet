// A shape that joins its corners in order, and the last to the first. It may cross itself.
//
// Corners are at whole numbers and pixels' centers at halves. So the line through a row's centers
// never meets a corner, or an edge that's level.
import ./picture { Coordinate, Rect }
import ./spans { Span, add_span, is_spanned }

part proofs/outline

pub data Corner { x: Coordinate, y: Coordinate }

pub type Outline { pub readonly corners: List<Corner>, top: Coordinate, bottom: Coordinate }
  claim @corners.size > 0 and every corner in @corners { @top <= corner.y <= @bottom }

type Edge { from: Corner, to: Corner }

// A point is inside unless the outline's turns around it cancel.
pub spec fn Outline.covers(self, x: Int, y: Int) -> Bool {
  (any edge in @edges() { edge.runs_through(x, y) }) or @edges().sum(edge => edge.turn(x, y)) != 0
}

spec fn Outline.edges(self) -> [Edge] {
  range_list(0, @corners.size).map(i => {
    Edge { from: @corners[if i == 0 { @corners.size - 1 } else { i - 1 }], to: @corners[i] }
  })
}

spec fn Edge.runs_through(self, x: Int, y: Int) -> Bool {
  min(@from.y, @to.y) <= y < max(@from.y, @to.y) and @side_of(x, y) == 0
}

// Each turn around a pixel passes it on the left: down if it's counterclockwise, and otherwise up.
spec fn Edge.turn(self, x: Int, y: Int) -> Int {
  Int(@from.y <= y < @to.y and @side_of(x, y) < 0)
    - Int(@to.y <= y < @from.y and @side_of(x, y) > 0)
}

// The cross product of the edge and the way to a pixel's center, which is 0 if they're in line.
spec fn Edge.side_of(self, x: Int, y: Int) -> Int {
  (@to.x - @from.x) * (2 * y + 1 - 2 * @from.y) - (@to.y - @from.y) * (2 * x + 1 - 2 * @from.x)
}

pub proof fn four_corners_cover_their_box(
  outline: Outline,
  low: Corner,
  high: Corner,
  x: Int,
  y: Int,
) {
  require low.x < high.x and low.y < high.y
  require outline.corners
    == [low, Corner { x: high.x, y: low.y }, high, Corner { x: low.x, y: high.y }]
  claim outline.covers(x, y) == (low.x <= x < high.x and low.y <= y < high.y)

  spec edges = outline.edges()
  prove edges.sum(edge => edge.turn(x, y))
    == edges[0].turn(x, y) + edges[1].turn(x, y) + edges[2].turn(x, y) + edges[3].turn(x, y)
  an_upright_edge_misses_centers(edges[0], x, y)
  an_upright_edge_misses_centers(edges[2], x, y)
}

// Returns none if the corners are all on one straight line, as fewer than three always are.
pub fn Outline.of(take corners: List<Corner>) -> Outline? {
  claim if result is some(outline) { outline.corners == old corners }

  first = try corners.first()
  second = try corners.first_where(corner => corner != first)
  if corners.all(corner => are_in_line(first, second, corner)) { return none }
  (top, bottom) = extent(corners.map(corner => corner.y))
  Outline { corners, top, bottom }
}

fn are_in_line(a: Corner, b: Corner, c: Corner) -> Bool {
  (Int(b.x) - a.x) * (Int(c.y) - a.y) == (Int(b.y) - a.y) * (Int(c.x) - a.x)
}

fn extent(numbers: [Coordinate]) -> (Coordinate, Coordinate) {
  claim every number in numbers { result.0 <= number <= result.1 }

  var low = numbers[0], high = numbers[0]
  for number in numbers { (low, high) = (min(low, number), max(high, number)) }
  (low, high)
}

pub fn Outline.bounds(self) -> Rect {
  (left, right) = extent(@corners.map(corner => corner.x))
  Rect { left, top: @top, right, bottom: @bottom }
}

// Where an edge crosses a row. It adds `turn` to the turns around each pixel from `column` on.
type Crossing { column: Size, turn: Int }

// Adds the pixels of row y that it covers.
pub fn Outline.add_spans(self, y: Size, edit spans: List<Span>) {
  claim every x: Int {
    is_spanned(spans, x) == (is_spanned(old spans, x) or @covers(x, y))
  }

  spec edges = @edges()
  if y < @top or y >= @bottom {
    prove every x: Int {
      every edge in edges { edge.turn(x, y) == 0 and not edge.runs_through(x, y) }
    }

    return
  }

  var crossings = List<Crossing>(), from = @corners[@corners.size - 1]
  for i, to in @corners {
    invariant from == @corners[if i == 0 { @corners.size - 1 } else { i - 1 }]
    invariant total_turn(crossings) == Int(from.y > y) - Int(@corners[@corners.size - 1].y > y)
    invariant every x: Int {
      turns_at(crossings, x) == edges[..i].sum(edge => edge.turn(x, y))
    }

    invariant every x: Int {
      is_spanned(spans, x)
        == (is_spanned(old spans, x) or any k in 0..i { edges[k].runs_through(x, y) })
    }

    prove edges[i] == Edge { from, to }
    if (from.y <= y) != (to.y <= y) {
      (start, end) = Edge { from, to }.pixels_on(y)
      add_span(edit spans, start, end)
      crossings.push(Crossing { column: end, turn: if from.y < to.y { 1 } else { -1 } })
    }

    from = to
  }

  add_inside(crossings, edit spans)
}

// Returns the first pixel of row y that isn't left of the edge, and the first that's right of it.
// They only differ if it runs through a center.
fn Edge.pixels_on(self, y: Size) -> (Size, Size) {
  proved require (@from.y <= y) != (@to.y <= y)
  claim every x: Int { @runs_through(x, y) == (result.0 <= x < result.1) }
  claim every x: Int {
    @turn(x, y) == if x < result.1 { 0 } else if @from.y < @to.y { 1 } else { -1 }
  }

  (upper, lower) = if @from.y < @to.y { (@from, @to) } else { (@to, @from) }
  (across, down) = (Int(lower.x) - upper.x, Int(lower.y) - upper.y)

  // It meets the row at `scaled / (2 * down)`.
  scaled = 2 * down * upper.x + across * (2 * (y - upper.y) + 1)
  end = (scaled + down) / (2 * down)
  prove every x: Int {
    @side_of(x, y)
      == if @from.y < @to.y {
        scaled + down - 2 * down * (x + 1)
      } else {
        2 * down * (x + 1) - scaled - down
      }
  }

  (if scaled + down == 2 * down * end { end - 1 } else { end }, end)
}

fn add_inside(take crossings: List<Crossing>, edit spans: List<Span>) {
  proved require total_turn(crossings) == 0
  claim every x: Int {
    is_spanned(spans, x) == (is_spanned(old spans, x) or turns_at(old crossings, x) != 0)
  }

  crossings.sort_by_int(crossing => crossing.column)
  var turns = 0, start: Size = 0
  for i, crossing in crossings {
    invariant turns == total_turn(crossings[..i])
      and start == if i == 0 { 0 } else { crossings[i - 1].column }
    invariant every x: Int {
      is_spanned(spans, x)
        == (is_spanned(old spans, x) or x < start and turns_at(crossings, x) != 0)
    }

    prove every x in start..crossing.column { turns_at(crossings, x) == turns } by {
      only_passed_crossings_count(crossings, i, x)
    }

    if turns != 0 { add_span(edit spans, start, crossing.column) }
    turns += crossing.turn
    start = crossing.column
  }

  prove every x: Int {
    if x >= start { turns_at(crossings, x) == 0 }
  } by {
    only_passed_crossings_count(crossings, crossings.size, x)
  }
}
