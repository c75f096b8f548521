// How a row's count of changes adds up over its spans and the gaps between them.
part of engine

proof fn changes_in_gap(
  engine: Engine,
  start: Int,
  end: Int,
  row: [Pixel],
  y: Int,
  shapes: [PageShape],
) {
  require 0 <= start <= end <= row.size, every x in start..end { not is_open(shapes, x, y) }
  claim engine.changes_before(end, row, y, shapes) == engine.changes_before(start, row, y, shapes)
}

proof fn changes_in_span(
  engine: Engine,
  start: Int,
  end: Int,
  row: [Pixel],
  y: Int,
  shapes: [PageShape],
) {
  require 0 <= start <= end <= row.size, every x in start..end { is_open(shapes, x, y) }
  claim engine.changes_before(end, row, y, shapes)
    == engine.changes_before(start, row, y, shapes)
      + plain.change_count(row[start..end], engine.plan)
}

proof fn no_changes_before(
  engine: Engine,
  end: Int,
  before: [Pixel],
  after: [Pixel],
  y: Int,
  shapes: [PageShape],
) {
  require 0 <= end <= before.size, engine.is_row_right(before, after, y, shapes)
  claim engine.changes_before(end, before, y, shapes) >= 0
  claim (engine.changes_before(end, before, y, shapes) == 0)
    == every x in 0..end { after[x] == before[x] }

  if end > 0 { no_changes_before(engine, end - 1, before, after, y, shapes) }
}
