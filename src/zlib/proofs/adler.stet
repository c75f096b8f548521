// Why sums by column, and sums of parts, give the checksum of the whole.
part of adler

// The sum of the bytes before `end`.
spec fn total_to(bytes: [u8], end: Int) -> Int {
  claim 0 <= result <= 255 * max(end, 0)

  if end <= 0 { 0 } else { total_to(bytes, end - 1) + (bytes.get(end - 1) else 0) }
}

// The sum of the totals after each of those bytes.
spec fn running_to(bytes: [u8], end: Int) -> Int {
  claim result >= 0

  if end <= 0 { 0 } else { running_to(bytes, end - 1) + total_to(bytes, end) }
}

spec fn has_halves(sum: u32, low: Int, high: Int) -> Bool {
  sum & 0xffff == low.floor_mod(modulus) and sum >> 16 == high.floor_mod(modulus)
}

proof fn sums_of_join(first: [u8], second: [u8], end: Int) {
  require 0 <= end <= first.size + second.size

  spec (early, late) = (min(end, first.size), max(end - first.size, 0))
  claim total_to(first + second, end) == total_to(first, early) + total_to(second, late)
  claim running_to(first + second, end)
    == running_to(first, early) + late * total_to(first, early) + running_to(second, late)

  if end > 0 { sums_of_join(first, second, end - 1) }
}

proof fn product_of_remainder(factor: Int, n: Int) {
  claim factor * n == factor * n.floor_mod(modulus) + modulus * (factor * n.floor_div(modulus))
}

spec fn column_total(bytes: [u8], column: Int, rows: Int) -> Int {
  claim 0 <= result <= 255 * max(rows, 0)

  if rows <= 0 { return 0 }
  column_total(bytes, column, rows - 1) + (bytes.get(columns * (rows - 1) + column) else 0)
}

spec fn column_running(bytes: [u8], column: Int, rows: Int) -> Int {
  claim result >= 0
  claim if 0 <= rows <= batch_size / columns { result <= 255 * (batch_size / columns) * rows }
  claim if 0 <= rows <= group_rows { result <= 255 * group_rows * rows }

  if rows <= 0 {
    0
  } else {
    column_running(bytes, column, rows - 1) + column_total(bytes, column, rows)
  }
}

// Whether these are the sums of every second column, from the column `first`.
spec fn are_group_sums(sums: Sums<u16>, bytes: [u8], first: Int, rows: Int) -> Bool {
  every k in 0..32 {
    sums.total[k] == column_total(bytes, 2 * k + first, rows)
      and sums.running[k] == column_running(bytes, 2 * k + first, rows)
  }
}

spec fn are_batch_sums(sums: Sums<u32>, bytes: [u8], first: Int, rows: Int) -> Bool {
  every k in 0..32 {
    sums.total[k] == column_total(bytes, 2 * k + first, rows)
      and sums.running[k] == column_running(bytes, 2 * k + first, rows)
  }
}

proof fn column_of_group(batch: [u8], above: Int, group: [u8], column: Int, rows: Int) {
  require above >= 0,
    0 <= column < columns,
    0 <= rows <= group_rows,
    columns * above + group_size <= batch.size
  require group == batch[columns * above..columns * above + group_size]
  claim column_total(batch, column, above + rows)
    == column_total(batch, column, above) + column_total(group, column, rows)
  claim column_running(batch, column, above + rows)
    == column_running(batch, column, above)
      + rows * column_total(batch, column, above)
      + column_running(group, column, rows)

  if rows > 0 { column_of_group(batch, above, group, column, rows - 1) }
}

// What the columns before `end` add to each half of the checksum.
spec fn low_share(bytes: [u8], rows: Int, end: Int) -> Int {
  if end <= 0 {
    0
  } else {
    low_share(bytes, rows, end - 1) + column_total(bytes, end - 1, rows)
  }
}

spec fn high_share(bytes: [u8], rows: Int, end: Int) -> Int {
  if end <= 0 { return 0 }
  high_share(bytes, rows, end - 1)
    + columns * column_running(bytes, end - 1, rows)
    - (end - 1) * column_total(bytes, end - 1, rows)
}

proof fn shares_of_next_row(bytes: [u8], rows: Int, end: Int) {
  require rows >= 0, 0 <= end <= columns

  spec at = columns * rows
  claim low_share(bytes, rows + 1, end)
    == low_share(bytes, rows, end) + total_to(bytes, at + end) - total_to(bytes, at)
  claim high_share(bytes, rows + 1, end)
    == high_share(bytes, rows, end)
      + columns * low_share(bytes, rows + 1, end)
      + running_to(bytes, at + end)
      - running_to(bytes, at)
      - end * total_to(bytes, at + end)

  if end > 0 { shares_of_next_row(bytes, rows, end - 1) }
}

proof fn columns_add_up(bytes: [u8], rows: Int) {
  require rows >= 0
  claim low_share(bytes, rows, columns) == total_to(bytes, columns * rows)
  claim high_share(bytes, rows, columns) == running_to(bytes, columns * rows)

  if rows > 0 {
    columns_add_up(bytes, rows - 1)
    shares_of_next_row(bytes, rows - 1, columns)
  }
}
