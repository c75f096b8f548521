// Why a row's bytes can be left as they are, if neither it nor the one above was edited.
part of band_writer

// Whether the new stream stores the page's first few rows, if the rest is filled in from the
// scan's.
spec fn is_stored_until(end: Int, page: [List<Pixel>], splicer: Splicer, bands: Bands) -> Bool {
  source = bands.inflater.unpacked
  0 <= end <= min(page.size, bands.bottom)
    and splicer.follows(source)
    and splicer.content().size
      <= line_start(end, bands.header.width, bands.channels())
      <= source.size
    and stores(filled_in(splicer, bands), page[..end], bands.header.width, bands.channels())
}

spec fn filled_in(splicer: Splicer, bands: Bands) -> [u8] {
  source = bands.inflater.unpacked
  splicer.content() + source[min(splicer.content().size, source.size)..]
}

spec fn is_as_scanned(y: Int, page: [List<Pixel>], bands: Bands) -> Bool {
  row_at(page, y, bands.header.width) == row_at(bands.scanned, y, bands.header.width)
}

// Whether the page ends with the band's rows as they are now.
spec fn ends_with_band(page: [List<Pixel>], bands: Bands) -> Bool {
  page.size == bands.bottom
    and (every y in bands.top - 1..bands.bottom {
      row_at(page, y, bands.header.width) == bands.row_now(y)
    })
    and every y in bands.top..bands.bottom {
      page[y].size == bands.header.width and fits(page[y], bands.channels())
    }
}

// Whether these bytes start with the page's rows from `top` to just before `bottom`.
spec fn has_lines(bytes: [u8], top: Int, bottom: Int, page: [List<Pixel>], bands: Bands) -> Bool {
  (width, channels) = (bands.header.width, bands.channels())
  every y in top..bottom {
    stores_row(
      line_at(bytes, y - top, width, channels),
      row_at(page, y, width),
      row_at(page, y - 1, width),
      channels,
    )
  }
}

proof fn unedited_rows_are_stored(
  top: Int,
  bottom: Int,
  page: [List<Pixel>],
  splicer: Splicer,
  bands: Bands,
) {
  require bands.is_sound(),
    is_stored_until(top, page, splicer, bands),
    top <= bottom <= min(page.size, bands.bottom)
  require every y in top..bottom {
    is_as_scanned(y, page, bands) and is_as_scanned(y - 1, page, bands)
  }

  claim is_stored_until(bottom, page, splicer, bands)

  (width, channels, stream) = (bands.header.width, bands.channels(), filled_in(splicer, bands))
  prove every y in top..bottom {
    line_at(stream, y, width, channels) == line_at(bands.inflater.unpacked, y, width, channels)
  }
}

proof fn replaced_rows_are_stored(
  top: Int,
  bottom: Int,
  bytes: [u8],
  page: [List<Pixel>],
  before: Splicer,
  after: Splicer,
  bands: Bands,
) {
  spec width = bands.header.width
  spec channels = bands.channels()
  spec start = line_start(top, width, channels)
  spec size = line_start(bottom - top, width, channels)

  require bands.is_sound(), is_stored_until(top, page, before, bands), ends_with_band(page, bands)
  require bands.top <= top <= bottom <= bands.bottom,
    0 <= size <= bytes.size,
    has_lines(bytes, top, bottom, page, bands)
  require after.follows(bands.inflater.unpacked)
  require after.content()
    == before.content() + bands.inflater.unpacked[before.content().size..start] + bytes[..size]

  claim is_stored_until(bottom, page, after, bands)

  prove line_start(bottom, width, channels) == start + size <= bands.inflater.unpacked.size
  prove every y in top..bottom {
    line_at(filled_in(after, bands), y, width, channels) == line_at(bytes, y - top, width, channels)
  }

  stores_more(
    filled_in(before, bands),
    page[..top],
    filled_in(after, bands),
    page[..bottom],
    width,
    channels,
  )
}
