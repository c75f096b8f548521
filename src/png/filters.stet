// PNG stores each byte as its difference from a guess, which a row's filter makes from the bytes to
// the left and above. `stride` is how far to the left: the bytes in one pixel.

pub type Filter = unfiltered | left | above | average | paeth  // in the order of their codes
pub type Stride = Int where 1 <= it <= 8

// Turns a stored row back into its samples.
pub simd fn undo(filter: Filter, edit row: [u8], above: [u8], stride: Stride) {
  require above.size == row.size, stride <= row.size

  match filter {
    :unfiltered => {}
    :left => for i in stride..row.size { row[i] = row[i] +% row[i - stride] }
    :above => for i in 0..row.size { row[i] = row[i] +% above[i] }
    :average => {
      for i in 0..stride { row[i] = row[i] +% above[i] / 2 }
      for i in stride..row.size { row[i] = row[i] +% u8((u16(row[i - stride]) + above[i]) / 2) }
    }
    :paeth => {
      for i in 0..stride { row[i] = row[i] +% above[i] }
      for i in stride..row.size {
        row[i] = row[i] +% paeth_guess(row[i - stride], above[i], above[i - stride])
      }
    }
  }
}

pub simd fn apply_paeth(row: [u8], above: [u8], stride: Stride, edit stored: [u8]) {
  require above.size == row.size, stored.size == row.size, stride <= row.size

  for i in 0..stride { stored[i] = row[i] -% above[i] }
  for i in stride..row.size {
    stored[i] = row[i] -% paeth_guess(row[i - stride], above[i], above[i - stride])
  }
}

// Returns whichever neighbor is nearest to left + above - corner.
pub inline fn paeth_guess(left: u8, above: u8, corner: u8) -> u8 {
  (down, across) = (i16(above) - corner, i16(left) - corner)
  (to_left, to_above, to_corner) = (down.abs(), across.abs(), (down + across).abs())
  other = if to_above <= to_corner { above } else { corner }
  if to_left <= min(to_above, to_corner) { left } else { other }
}
