// PNG's filters for 8-bit color, sixteen pixels at a time. filters.stet has the plain version.
//
// A pixel can't be restored until the ones to its left and above have been. So each lane takes one
// of sixteen rows, and runs a pixel behind the lane above it.
import cpu/simd512
import ../color { Pixel }
import ../wide {
  Octets, Tile, as_octets, as_words, byte_of, lanes, load_octets, load_words, octets, store_octets,
  store_words, transposed, words,
}
import ./filters { Filter }
import ./meaning { Channels, fits, level_at, stores_row }

part proofs/wavefront

// A padded row has `margin` pixels before its first, the last of them black, and junk after its
// end.
pub const margin = lanes
pub fn padded_size(width: Size) -> Size { width.round_up(lanes) + 3 * margin + 1 }

pub spec fn is_padded(row: [Pixel], width: Size, channels: Channels) -> Bool {
  row.size >= margin + width
    and every channel in 0..channels { byte_of(row[margin - 1], channel) == 0 }
}

pub spec fn unpadded(row: [Pixel], width: Size) -> [Pixel] {
  if row.size >= margin + width { row[margin..margin + width] } else { [] }
}

// This many bytes are read or scribbled on after the last stored row.
pub const overrun = 3 * 4 * lanes

// Turns up to sixteen stored rows, each with its filter's byte, into as many padded rows of pixels.
pub fn undo(
  row_filters: [Filter],
  stored: [u8],
  width: Size,
  has_alpha: Bool,
  above: [Pixel],
  edit rows: [Pixel],
) {
  require 1 <= row_filters.size <= lanes, rows.size == lanes * padded_size(width)

  match (has_alpha, row_filters.has(:paeth)) {
    (true, _) => undo_with<4, 1>(row_filters, stored, width, above, edit rows)
    (false, true) => undo_with<3, 1>(row_filters, stored, width, above, edit rows)
    (false, false) => undo_with<3, 0>(row_filters, stored, width, above, edit rows)
  }
}

// Each byte is all ones if its lane's filter uses that neighbor. With the rest taken as zero,
// Paeth's guess is also the guess of every other filter but the average.
data Uses { left: Octets, above: Octets, corner: Octets, average: Octets }

inline fn lanes_with(row_filters: [Filter], is_wanted: fn(Filter) -> Bool) -> Octets {
  var all = [u32(0); lanes]
  for lane, filter in row_filters {
    if is_wanted(filter) { all[lane] = u32.max_value() }
  }

  as_octets(all)
}

simd fn undo_with<channels, has_paeth>(
  row_filters: [Filter],
  stored: [u8],
  width: Size,
  first_above: [Pixel],
  edit rows: [Pixel],
) {
  simd512.enable()
  used = Uses {
    left: lanes_with(row_filters, filter => filter is :left | :average | :paeth),
    above: lanes_with(row_filters, filter => filter is :above | :average | :paeth),
    corner: lanes_with(row_filters, filter => filter is :paeth),
    average: lanes_with(row_filters, filter => filter is :average),
  }

  // Going down a lane is also going back a pixel.
  (stored_pitch, row_pitch) =
    (Int(u32(1 + channels * (width - 1))), Int(u32(padded_size(width) - 1)))
  opaque: Pixel = if channels == 3 { 0xff00_0000 } else { 0 }
  var left = octets(_ => 0), corner = octets(_ => 0)
  for x in 0..width + lanes - 1 by lanes {
    first = 1 + channels * x
    slanted = stored[first..first + (lanes - 1) * stored_pitch + 64]
    var tile: Tile = [[0; lanes]; lanes]
    for lane in 0..lanes {
      stored.prefetch(first + lane * stored_pitch + 160)
      bytes = load_octets(slanted, lane * stored_pitch)
      tile[lane] = as_words(octets(k => bytes[k / 4 * channels + k % 4]))
    }

    if x == 0 {
      for lane in 0..lanes {
        tile[lane] = words(k => if k < lane { 0 } else { tile[lane][k] })
      }
    }

    tile = transposed(tile)
    top = first_above[margin + x..margin + x + lanes]
    for step in 0..lanes {
      (behind, incoming) = (as_words(left), words(_ => top[step]))
      above = as_octets(words(k => if k == 0 {
        incoming[lanes - 1]
      } else {
        behind[(k + lanes - 1) % lanes]
      }))

      (differences, guess) =
        (as_octets(tile[step]), used.guess(left, above, corner, has_paeth == 1))
      (left, corner) = (octets(k => differences[k] +% guess[k]), above)
      pixels = as_words(left)
      tile[step] = words(k => pixels[k] | opaque)
    }

    tile = transposed(tile)
    edit restored = rows[margin + x..margin + x + (lanes - 1) * row_pitch + lanes]
    for lane in 0..lanes { store_words(edit restored, lane * row_pitch, tile[lane]) }
  }
}

inline fn Uses.guess(self, left: Octets, above: Octets, corner: Octets, has_paeth: Bool) -> Octets {
  octets(k => {
    // Processors average by rounding up.
    average = ~u8((u16(~left[k]) + ~above[k] + 1) / 2)
    (from_left, from_above) = (left[k] & @left[k], above[k] & @above[k])
    other = if has_paeth {
      paeth_guess(from_left, from_above, corner[k] & @corner[k])
    } else {
      from_left | from_above
    }

    (average & @average[k]) | (other & ~@average[k])
  })
}

// Unlike the plain one, this needs no more than 8 bits.
inline fn paeth_guess(left: u8, above: u8, corner: u8) -> u8 {
  claim result == meaning.guess(4, left, above, corner)
  claim same as filters.paeth_guess

  (low, high) = (min(left, above), max(left, above))
  (to_low, to_high) = (high.saturating_sub(corner), corner.saturating_sub(low))
  other = if to_low <= to_high.saturating_sub(to_low) { low } else { corner }
  if to_high <= to_low.saturating_sub(to_high) { high } else { other }
}

// Stores a padded row of pixels, with Paeth's filter and its byte.
pub fn apply_paeth(row: [Pixel], above: [Pixel], width: Size, has_alpha: Bool, edit stored: [u8]) {
  spec channels = 3 + Int(has_alpha)
  spec pixels = unpadded(row, width)
  claim stored.size >= 1 + channels * width
  claim if is_padded(row, width, channels)
      and is_padded(above, width, channels)
      and fits(pixels, channels) {
    stores_row(stored[..1 + channels * width], pixels, unpadded(above, width), channels)
  } by {
    differences_store_row(stored, row, above, width, channels)
  }

  stored[0] = u8(Int(Filter.paeth))
  if has_alpha {
    apply_with<4>(row, above, width, edit stored[1..])
  } else {
    apply_with<3>(row, above, width, edit stored[1..])
  }
}

simd fn apply_with<channels>(row: [Pixel], row_above: [Pixel], width: Size, edit stored: [u8]) {
  claim has_differences(stored, row, row_above, width, channels)

  simd512.enable()
  for block in 0..width.ceil_div(lanes) {
    invariant has_differences(stored, row, row_above, block * lanes, channels)

    x = block * lanes
    store_levels<channels>(differences_at(row, row_above, x), x, edit stored)
  }
}

inline fn differences_at(row: [Pixel], row_above: [Pixel], x: Size) -> Octets {
  claim every k in 0..lanes {
    every channel in 0..4 {
      result[4 * k + channel] == difference(row, row_above, x + k, channel)
    }
  }

  at = margin + x
  (level, left) = (as_octets(load_words(row, at)), as_octets(load_words(row, at - 1)))
  (above, corner) = (as_octets(load_words(row_above, at)), as_octets(load_words(row_above, at - 1)))
  octets(k => level[k] -% paeth_guess(left[k], above[k], corner[k]))
}

inline fn store_levels<channels>(levels: Octets, x: Size, edit stored: [u8]) {
  claim channels * (x + lanes) <= stored.size
    and every at in 0..channels * x { stored[at] == (old stored)[at] }
  claim every column in x..x + lanes {
    every channel in 0..channels {
      stored[channels * column + channel] == levels[4 * (column - x) + channel]
    }
  }

  store_octets(
    edit stored,
    channels * x,
    octets(k => levels[(k / channels * 4 + k % channels) % 64]),
  )
}
