// PNG's filters for 8-bit color, sixteen pixels at a time. filters.stet has the plain version.
//
// A pixel can't be restored until the ones to its left and above have been. So each lane takes one
// of sixteen rows, and runs a pixel behind the lane above it.
import cpu/simd512
import ../color { Pixel, alpha_of }
import ../wide {
  Octets, Tile, Words, as_octets, as_words, byte_of, lanes, load_octets, load_words, octets,
  store_octets, store_words, transposed, words,
}
import ./filters { Filter }
import ./meaning { Channels, fits, level_at, line_at, line_start, stores_row }

part proofs/wavefront

// A padded row has `margin` pixels before its first, the last of them black, and junk after its
// end.
pub const margin = lanes
pub fn padded_size(width: Size) -> Size { width.round_up(lanes) + 3 * margin + 1 }

pub spec fn is_padded(row: [Pixel], width: Size, channels: Channels) -> Bool {
  row.size >= margin + width
    and every channel in 0..channels { byte_of(row[margin - 1], channel) == 0 }
}

pub spec fn unpadded(row: [Pixel], width: Size) -> [Pixel] {
  if row.size >= margin + width { row[margin..margin + width] } else { [] }
}

pub spec fn padded_row(rows: [Pixel], index: Int, width: Size) -> [Pixel] {
  (start, end) = (row_start(index, width), row_start(index + 1, width))
  if 0 <= start <= end <= rows.size { rows[start..end] } else { [] }
}

pub spec fn row_start(index: Int, width: Size) -> Int {
  index * (width.ceil_div(lanes) * lanes + 3 * margin + 1)
}

// Whether the first few of these padded rows are what the stored lines stand for.
pub spec fn are_restored(
  rows: [Pixel],
  count: Int,
  stored: [u8],
  above: [Pixel],
  width: Size,
  channels: Channels,
) -> Bool {
  opaque
  every i in 0..count {
    is_padded(padded_row(rows, i, width), width, channels)
      and stores_row(
        line_at(stored, i, width, channels),
        unpadded(padded_row(rows, i, width), width),
        unpadded(if i == 0 { above } else { padded_row(rows, i - 1, width) }, width),
        channels,
      )
  }
}

pub spec fn can_restore(
  rows: [Pixel],
  row_filters: [Filter],
  stored: [u8],
  above: [Pixel],
  width: Size,
  channels: Channels,
) -> Bool {
  is_padded(above, width, channels)
    and is_padded(rows, width, channels)
    and line_start(lanes, width, channels) <= stored.size
    and every i, filter in row_filters {
      stored.get(line_start(i, width, channels)) == u8(Int(filter))
    }
}

// This many bytes are read or scribbled on after the last stored row.
pub const overrun = 3 * 4 * lanes

// Turns up to sixteen stored rows, each with its filter's byte, into as many padded rows of pixels.
pub fn undo(
  row_filters: [Filter],
  stored: [u8],
  width: Size,
  has_alpha: Bool,
  above: [Pixel],
  edit rows: [Pixel],
) {
  require 1 <= row_filters.size <= lanes, rows.size == lanes * padded_size(width)
  spec channels = 3 + Int(has_alpha)
  claim if can_restore(old rows, row_filters, stored, above, width, channels) {
    are_restored(rows, row_filters.size, stored, above, width, channels)
  }

  match (has_alpha, row_filters.has(:paeth)) {
    (true, _) => undo_with<4, 1>(row_filters, stored, width, above, edit rows)
    (false, true) => undo_with<3, 1>(row_filters, stored, width, above, edit rows)
    (false, false) => undo_with<3, 0>(row_filters, stored, width, above, edit rows)
  }
}

// Each byte is all ones if its lane's filter uses that neighbor. With the rest taken as zero,
// Paeth's guess is also the guess of every other filter but the average.
data Uses { left: Octets, above: Octets, corner: Octets, average: Octets }

inline fn Uses.of(row_filters: [Filter]) -> Uses {
  claim result.are_for(row_filters)

  Uses {
    left: lanes_with(row_filters, filter => filter is :left | :average | :paeth),
    above: lanes_with(row_filters, filter => filter is :above | :average | :paeth),
    corner: lanes_with(row_filters, filter => filter is :paeth),
    average: lanes_with(row_filters, filter => filter is :average),
  }
}

inline fn lanes_with(row_filters: [Filter], is_wanted: fn(Filter) -> Bool) -> Octets {
  as_octets(words(lane => if row_filters.get(lane) is some(filter) and is_wanted(filter) {
    u32.max_value()
  } else {
    0
  }))
}

simd fn undo_with<channels, has_paeth>(
  row_filters: [Filter],
  stored: [u8],
  width: Size,
  first_above: [Pixel],
  edit rows: [Pixel],
) {
  proved require row_filters.size <= lanes and rows.size == row_start(lanes, width)
  proved require has_paeth == 1 or not row_filters.has(:paeth)
  spec is_possible = can_restore(old rows, row_filters, stored, first_above, width, channels)
  claim if is_possible {
    are_restored(rows, row_filters.size, stored, first_above, width, channels)
  }

  simd512.enable()
  spec job = Job { filters: row_filters, stored, above: first_above, width, channels }
  used = Uses.of(row_filters)
  opaque: Pixel = if channels == 3 { 0xff00_0000 } else { 0 }
  var front = Front { left: octets(_ => 0), corner: octets(_ => 0) }
  for block in 0..(width + lanes - 1).ceil_div(lanes) {
    // The front runs down the band at a slant, and the rows have all that's behind it.
    invariant front.is_at(block * lanes, job)
    invariant if is_possible { job.is_done_until(block * lanes, rows) }

    x = block * lanes
    var tile = transposed(load_slanted<channels>(stored, x, width, proof_only(job)))
    top = first_above[margin + x..margin + x + lanes]
    for step in 0..lanes {
      invariant every k in 0..step {
        every lane in 0..lanes { job.has_pixel(tile[k][lane], lane, x + k - lane) }
      }

      front.advance(
        tile[step],
        top[step],
        used,
        has_paeth == 1,
        proof_only(x + step),
        proof_only(job),
      )
      tile[step] = front.pixels(opaque)
    }

    store_slanted(transposed(tile), x, width, edit rows)
  }

  proof if is_possible { a_job_is_finished(job, old rows, rows) }
}

// Each lane's last pixel, and the one above that.
data Front { left: Octets, corner: Octets }

inline fn Front.advance(
  edit self,
  stored: Words,
  top: Pixel,
  used: Uses,
  has_paeth: Bool,
  x: ProofOnly<Int>,
  job: ProofOnly<Job>,
) {
  proved require x >= 0 and @is_at(x, job) and job.above.get(margin + x) == top
  proved require used.are_for(job.filters) and (has_paeth or not job.filters.has(:paeth))
  proved require every lane in 0..lanes {
    every channel in 0..job.channels {
      byte_of(stored[lane], channel) == job.difference(lane, x - lane, channel)
    }
  }

  claim @is_at(x + 1, job)

  (behind, incoming) = (as_words(@left), words(_ => top))
  above = as_octets(words(k => if k == 0 {
    incoming[lanes - 1]
  } else {
    behind[(k + lanes - 1) % lanes]
  }))

  prove every lane in 0..lanes {
    every channel in 0..job.channels {
      above[4 * lane + channel] == job.level(lane - 1, x - lane, channel)
    }
  }

  differences = as_octets(stored)
  guess = octets(k => used.guess(k, @left[k], above[k], @corner[k], has_paeth))
  prove every k in 0..4 * lanes {
    guess[k]
      == meaning.guess(Int(job.filters.get(k / 4) else :unfiltered), @left[k], above[k], @corner[k])
  }

  (@left, @corner) = (octets(k => differences[k] +% guess[k]), above)
}

inline fn Front.pixels(self, opaque: Pixel) -> Words {
  claim if opaque == 0 { wide.are_same_bytes(result, @left) }
  claim if opaque == 0xff00_0000 {
    every lane in 0..lanes {
      alpha_of(result[lane]) == 255
        and every channel in 0..3 { byte_of(result[lane], channel) == @left[4 * lane + channel] }
    }
  }

  pixels = as_words(@left)
  words(k => pixels[k] | opaque)
}

// In these two, going down a lane is also going back a pixel.
inline fn load_slanted<channels>(stored: [u8], x: Size, width: Size, job: ProofOnly<Job>) -> Tile {
  proved require x % lanes == 0
    and job.stored == stored
    and job.width == width
    and job.channels == channels
  claim every lane in 0..lanes {
    every k in 0..lanes {
      every channel in 0..channels {
        byte_of(result[lane][k], channel) == job.difference(lane, x + k - lane, channel)
      }
    }
  }

  (first, pitch) = (1 + channels * x, Int(u32(1 + channels * (width - 1))))
  slanted = stored[first..first + (lanes - 1) * pitch + 64]
  var tile: Tile = [[0; lanes]; lanes]
  for lane in 0..lanes {
    stored.prefetch(first + lane * pitch + 160)
    tile[lane] = load_levels<channels>(slanted, lane * pitch)
  }

  spec loaded = tile
  if x == 0 {
    for lane in 0..lanes {
      invariant every i in 0..lanes {
        every k in 0..lanes {
          tile[i][k] == if k < i < lane { 0 } else { loaded[i][k] }
        }
      }

      tile[lane] = words(k => if k < lane { 0 } else { tile[lane][k] })
    }
  }

  tile
}

inline fn store_slanted(tile: Tile, x: Size, width: Size, edit rows: [Pixel]) {
  proved require x < width + lanes
  claim every lane in 0..lanes {
    every at in -1..x + lanes - lane {
      pixel_in(rows, lane, at, width)
        == if at >= x - lane {
          tile[lane][at - x + lane]
        } else {
          pixel_in(old rows, lane, at, width)
        }
    }
  }

  pitch = Int(u32(padded_size(width) - 1))
  edit restored = rows[margin + x..margin + x + (lanes - 1) * pitch + lanes]
  spec before = restored
  for lane in 0..lanes {
    invariant every i in 0..lanes {
      every k in -x - 1..lanes {
        restored.get(i * pitch + k)
          == if k >= 0 and i < lane { tile[i][k] } else { before.get(i * pitch + k) }
      }
    }

    store_words(edit restored, lane * pitch, tile[lane])
  }
}

inline fn load_levels<channels>(stored: [u8], at: Size) -> Words {
  claim at + 64 <= stored.size and every k in 0..lanes {
    every channel in 0..channels {
      byte_of(result[k], channel) == stored[at + channels * k + channel]
    }
  }

  bytes = load_octets(stored, at)
  as_words(octets(k => bytes[k / 4 * channels + k % 4]))
}

inline fn Uses.guess(self, k: Int, left: u8, above: u8, corner: u8, has_paeth: Bool) -> u8 {
  require 0 <= k < 4 * lanes
  claim every filter: Filter {
    if @is_for(filter, k) and (has_paeth or filter is not :paeth) {
      result == meaning.guess(Int(filter), left, above, corner)
    }
  }

  // Processors average by rounding up.
  average = ~u8((u16(~left) + ~above + 1) / 2)
  (from_left, from_above) = (left & @left[k], above & @above[k])
  other = if has_paeth {
    paeth_guess(from_left, from_above, corner & @corner[k])
  } else {
    from_left | from_above
  }

  (average & @average[k]) | (other & ~@average[k])
}

// Unlike the plain one, this needs no more than 8 bits.
inline fn paeth_guess(left: u8, above: u8, corner: u8) -> u8 {
  claim result == meaning.guess(4, left, above, corner)
  claim same as filters.paeth_guess

  (low, high) = (min(left, above), max(left, above))
  (to_low, to_high) = (high.saturating_sub(corner), corner.saturating_sub(low))
  other = if to_low <= to_high.saturating_sub(to_low) { low } else { corner }
  if to_high <= to_low.saturating_sub(to_high) { high } else { other }
}

// Stores a padded row of pixels, with Paeth's filter and its byte.
pub fn apply_paeth(row: [Pixel], above: [Pixel], width: Size, has_alpha: Bool, edit stored: [u8]) {
  spec channels = 3 + Int(has_alpha)
  spec pixels = unpadded(row, width)
  claim stored.size >= 1 + channels * width
  claim if is_padded(row, width, channels)
      and is_padded(above, width, channels)
      and fits(pixels, channels) {
    stores_row(stored[..1 + channels * width], pixels, unpadded(above, width), channels)
  }

  stored[0] = u8(Int(Filter.paeth))
  if has_alpha {
    apply_with<4>(row, above, width, edit stored[1..])
  } else {
    apply_with<3>(row, above, width, edit stored[1..])
  }
}

simd fn apply_with<channels>(row: [Pixel], row_above: [Pixel], width: Size, edit stored: [u8]) {
  claim has_differences(stored, row, row_above, width, channels)

  simd512.enable()
  for block in 0..width.ceil_div(lanes) {
    invariant has_differences(stored, row, row_above, block * lanes, channels)

    x = block * lanes
    store_levels<channels>(differences_at(row, row_above, x), x, edit stored)
  }
}

inline fn differences_at(row: [Pixel], row_above: [Pixel], x: Size) -> Octets {
  claim every k in 0..lanes {
    every channel in 0..4 {
      result[4 * k + channel] == difference(row, row_above, x + k, channel)
    }
  }

  at = margin + x
  (level, left) = (as_octets(load_words(row, at)), as_octets(load_words(row, at - 1)))
  (above, corner) = (as_octets(load_words(row_above, at)), as_octets(load_words(row_above, at - 1)))
  octets(k => level[k] -% paeth_guess(left[k], above[k], corner[k]))
}

inline fn store_levels<channels>(levels: Octets, x: Size, edit stored: [u8]) {
  claim channels * (x + lanes) <= stored.size
    and every at in 0..channels * x { stored[at] == (old stored)[at] }
  claim every column in x..x + lanes {
    every channel in 0..channels {
      stored[channels * column + channel] == levels[4 * (column - x) + channel]
    }
  }

  store_octets(
    edit stored,
    channels * x,
    octets(k => levels[(k / channels * 4 + k % channels) % 64]),
  )
}
