// How a row's count of changes adds up over its spans and the gaps between them.
part of engine

proof fn changes_in_gap(engine: Engine, start: Int, end: Int, row: [Pixel], y: Int, boxes: [Rect]) {
  require 0 <= start <= end <= row.size, every x in start..end { not is_boxed(boxes, x, y) }
  claim engine.changes_before(end, row, y, boxes) == engine.changes_before(start, row, y, boxes)
}

proof fn changes_in_span(
  engine: Engine,
  start: Int,
  end: Int,
  row: [Pixel],
  y: Int,
  boxes: [Rect],
) {
  require 0 <= start <= end <= row.size, every x in start..end { is_boxed(boxes, x, y) }
  claim engine.changes_before(end, row, y, boxes)
    == engine.changes_before(start, row, y, boxes)
      + plain.change_count(row[start..end], engine.plan)
}

proof fn no_changes_before(
  engine: Engine,
  end: Int,
  before: [Pixel],
  after: [Pixel],
  y: Int,
  boxes: [Rect],
) {
  require 0 <= end <= before.size, engine.is_row_right(before, after, y, boxes)
  claim engine.changes_before(end, before, y, boxes) >= 0
  claim (engine.changes_before(end, before, y, boxes) == 0)
    == every x in 0..end { after[x] == before[x] }

  if end > 0 { no_changes_before(engine, end - 1, before, after, y, boxes) }
}
