// How a row's count of changes adds up over its spans and the gaps between them.
part of engine

spec fn flags_of(spans: [Span], width: Size) -> [Bool] {
  range_list(0, width).map(x => is_spanned(spans, x))
}

spec fn Engine.are_recolored(self, before: [Pixel], after: [Pixel], flags: [Bool]) -> Bool {
  after.size == before.size and flags.size == before.size and every x in 0..before.size {
    after[x] == if flags[x] { plain.recolored(before[x], @plan) } else { before[x] }
  }
}

proof fn changes_in_gap(engine: Engine, start: Int, end: Int, row: [Pixel], flags: [Bool]) {
  require 0 <= start <= end <= row.size, flags.size == row.size
  require every x in start..end { not flags[x] }
  claim engine.changes_before(end, row, flags) == engine.changes_before(start, row, flags)
}

proof fn changes_in_span(engine: Engine, start: Int, end: Int, row: [Pixel], flags: [Bool]) {
  require 0 <= start <= end <= row.size, flags.size == row.size
  require every x in start..end { flags[x] }
  claim engine.changes_before(end, row, flags)
    == engine.changes_before(start, row, flags) + plain.change_count(row[start..end], engine.plan)
}

proof fn no_changes_before(
  engine: Engine,
  end: Int,
  before: [Pixel],
  after: [Pixel],
  flags: [Bool],
) {
  require 0 <= end <= before.size, engine.are_recolored(before, after, flags)
  claim engine.changes_before(end, before, flags) >= 0
  claim (engine.changes_before(end, before, flags) == 0)
    == every x in 0..end { after[x] == before[x] }

  if end > 0 { no_changes_before(engine, end - 1, before, after, flags) }
}
