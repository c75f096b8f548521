// Relates `count_ones` to a mask's bits.

pub spec fn ones_below(mask: u16, end: Int) -> Int {
  if end <= 0 { 0 } else { ones_below(mask, end - 1) + Int(has_bit(mask, end - 1)) }
}

pub proof fn all_ones(mask: u16) {
  claim mask.count_ones() == ones_below(mask, 16) by { unfold ones_below(mask, 16) 17 }
}

pub proof fn ones_of_byte(mask: u16) {
  require mask <= 0xff
  claim mask.count_ones() == ones_below(mask, 8) by { unfold ones_below(mask, 8) 9 }
}
