// Relates `count_ones` to a mask's bits.

pub spec fn ones_below(mask: u16, end: Int) -> Int {
  if end <= 0 { 0 } else { ones_below(mask, end - 1) + Int(has_bit(mask, end - 1)) }
}

pub proof fn all_ones(mask: u16) { claim mask.count_ones() == ones_below(mask, 16) }
