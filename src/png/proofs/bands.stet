// What a band's buffers hold between calls.
part of bands

spec fn Bands.padded(self, index: Int) -> [Pixel] {
  if index < 0 { @edited_above } else { padded_row(@rows, index, @header.width) }
}

spec fn Bands.is_padded(self, row: [Pixel]) -> Bool {
  wavefront.is_padded(row, @header.width, @channels())
}

spec fn Bands.has_sound_buffers(self) -> Bool {
  width = @header.width
  @scanned_above.size == row_start(1, width)
    and @rows.size == row_start(band_height, width)
    and @is_padded(@rows)
    and (every index in -1..@bottom - @top { @is_padded(@padded(index)) })
    and (@bottom == @header.height or @is_ready_for_more())
}

// The next band starts from both versions of this one's last row.
spec fn Bands.is_ready_for_more(self) -> Bool {
  @is_padded(@scanned_above)
    and unpadded(@scanned_above, @header.width) == row_at(@scanned, @bottom - 1, @header.width)
    and (@bottom - @top == band_height
      or @top == @bottom and @padded(band_height - 1) == @edited_above)
}

proof fn rows_lie_apart(width: Size) {
  claim every i in 0..=band_height { row_start(i, width) == i * row_start(1, width) }
  claim every i in 0..band_height {
    0 <= row_start(i, width)
      and row_start(i + 1, width) == row_start(i, width) + row_start(1, width)
      and every j in i + 1..=band_height { row_start(i + 1, width) <= row_start(j, width) }
  }
}

proof fn a_band_is_scanned(before: Bands, after: Bands, stored: [u8]) {
  spec width = after.header.width
  spec channels = after.channels()
  spec stream = after.inflater.unpacked
  spec start = line_start(after.top, width, channels)
  spec end = line_start(after.bottom, width, channels)

  require before.is_sound(), after.header == before.header, after.comes_after(before, true)
  require before.inflater.unpacked.is_prefix_of(stream), end <= stream.size
  require 0 <= start <= end, stream[start..end].is_prefix_of(stored)
  require wavefront.are_restored(
    after.rows,
    after.bottom - after.top,
    stored,
    before.scanned_above,
    width,
    channels,
  )
  require after.scanned == before.scanned + after.rows_now()

  claim stores(stream, after.scanned, width, channels)

  prove every y in after.top..after.bottom {
    line_at(stream, y, width, channels) == line_at(stored, y - after.top, width, channels)
  } by {
    prove line_start(y, width, channels) == start + line_start(y - after.top, width, channels)
    prove line_start(y + 1, width, channels)
      == start + line_start(y - after.top + 1, width, channels)
  }

  stores_more(before.inflater.unpacked, before.scanned, stream, after.scanned, width, channels)
}
