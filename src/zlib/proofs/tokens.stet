// Why the places of short tokens never wrap around to bytes that have been written already.
part of tokens

const max_short_size = 3 + 16

// Whether none of the first few moves writes before `start`.
spec fn Moves.write_from(self, start: Int, count: Int) -> Bool {
  every i in 0..min(count, max_moves) { @literals[i] >= start and @to[i] >= start }
}

spec fn sum_before(items: Halves, end: Int) -> Int {
  claim 0 <= result <= 0xffff * min(max(end, 0), planned_at_once)

  if end <= 0 { 0 } else { sum_before(items, end - 1) + (items.get(end - 1) else 0) }
}

// Whether each lane has the sum of the last few items up to its own.
spec fn are_sums(row: Halves, items: Halves, count: Int) -> Bool {
  every k in 0..planned_at_once {
    row[k] == u16.wrap(sum_before(items, k + 1) - sum_before(items, k + 1 - count))
  }
}

proof fn low_bits_are_clear(mask: u32) {
  claim 0 <= mask.trailing_zeros() <= 32 and (mask.trailing_zeros() == 32) == (mask == 0)
  claim every k in 0..32 {
    if k < mask.trailing_zeros() { not has_bit(mask, k) }
  }
}
