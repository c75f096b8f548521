// How the counts in a row of cells follow a row's missed pixels, which `flags` has a Bool for.
part of patches

spec fn Finder.holds(self, x: Size, y: Size) -> Bool {
  @found.covers(x, y)
    or (y / cell_size == (@seen.size - 1) / cell_size and (@counts.get(x / cell_size) else 0) > 0)
}

spec fn covers_cells(found: PatchSet, counts: [u8], width: Size, top: Size, bottom: Size) -> Bool {
  every x: Size {
    every y: Size {
      if x < width and top <= y < bottom and (counts.get(x / cell_size) else 0) > 0 {
        found.covers(x, y)
      }
    }
  }
}

spec fn cell_bits(bitmap: [u16], cell: Int) -> u16 {
  require 0 <= cell < 2 * bitmap.size

  if cell % 2 == 0 { bitmap[cell / 2] & 0xff } else { bitmap[cell / 2] >> 8 }
}

spec fn count_before(flags: [Bool], end: Int) -> Int {
  claim result >= 0

  if end <= 0 {
    0
  } else {
    count_before(flags, end - 1) + Int(flags.get(end - 1) else false)
  }
}

spec fn count_in_cell(flags: [Bool], cell: Int, end: Int) -> Int {
  count_before(flags, min(cell_size * cell + cell_size, end))
    - count_before(flags, min(cell_size * cell, end))
}

// Whether each cell has gained its flags from `start` to just before `end`.
spec fn has_gained(before: [u8], after: [u8], flags: [Bool], start: Int, end: Int) -> Bool {
  after.size == before.size and every cell in 0..after.size {
    after[cell]
      == before[cell] + count_in_cell(flags, cell, end) - count_in_cell(flags, cell, start)
  }
}

proof fn a_shape_adds_nothing(flags: [Bool], start: Int, end: Int) {
  require 0 <= start <= end <= flags.size, every x in start..end { not flags[x] }
  claim every cell: Size {
    count_in_cell(flags, cell, start) == count_in_cell(flags, cell, end)
  }
}

proof fn ones_are_flags(byte: u16, flags: [Bool], cell: Int, start: Int, end: Int) {
  require byte <= 0xff, cell >= 0, 0 <= start <= end <= flags.size
  require every k in 0..8 {
    has_bit(byte, k) == (start <= 8 * cell + k < end and flags[8 * cell + k])
  }

  claim byte.count_ones() == count_in_cell(flags, cell, end) - count_in_cell(flags, cell, start)

  prove every n in 0..=8 {
    ones_below(byte, n)
      == count_before(flags, min(8 * cell + n, end))
        - count_before(flags, min(8 * cell, end))
        - count_before(flags, min(8 * cell + n, start))
        + count_before(flags, min(8 * cell, start))
  }
}

proof fn a_row_is_counted(before: [u8], after: [u8], flags: [Bool]) {
  require has_gained(before, after, flags, 0, flags.size), flags.size <= cell_size * after.size
  claim after.sum() == before.sum() + flags.count(flag => flag)
  claim every cell in 0..after.size { after[cell] >= before[cell] }
  claim every x, flag in flags {
    if flag { after[x / cell_size] > 0 }
  }

  prove every n in 0..=flags.size { count_before(flags, n) == flags[..n].count(flag => flag) }
  prove every n in 0..=after.size {
    after[..n].sum() == before[..n].sum() + count_before(flags, min(cell_size * n, flags.size))
  }
}
