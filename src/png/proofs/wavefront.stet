// How far the vector loops have got, in terms of single levels.
part of wavefront

// What Paeth's filter stores for one level of a padded row.
spec fn difference(row: [Pixel], above: [Pixel], x: Int, channel: Int) -> u8 {
  at = margin + x
  level_at(row, at, channel) -% meaning.guess(
    4,
    level_at(row, at - 1, channel),
    level_at(above, at, channel),
    level_at(above, at - 1, channel),
  )
}

spec fn has_differences(
  stored: [u8],
  row: [Pixel],
  above: [Pixel],
  end: Int,
  channels: Channels,
) -> Bool {
  channels * end <= stored.size and every x in 0..end {
    every channel in 0..channels {
      stored[channels * x + channel] == difference(row, above, x, channel)
    }
  }
}

proof fn differences_store_row(
  stored: [u8],
  row: [Pixel],
  above: [Pixel],
  width: Size,
  channels: Channels,
) {
  require stored.get(0) == 4, has_differences(stored[1..], row, above, width, channels)
  require is_padded(row, width, channels),
    is_padded(above, width, channels),
    fits(unpadded(row, width), channels)
  claim stores_row(
    stored[..1 + channels * width],
    unpadded(row, width),
    unpadded(above, width),
    channels,
  )

  prove every x in -1..width {
    every channel in 0..channels {
      level_at(unpadded(row, width), x, channel) == level_at(row, margin + x, channel)
        and level_at(unpadded(above, width), x, channel) == level_at(above, margin + x, channel)
    }
  }
}
