// Does what page.stet does, a band of rows at a time, for the scans that bands.stet can read.
//
// `source` fills a buffer from an offset in the scan, and `add` takes the new page's next bytes.
import ./dabs { Excerpt }
import ./engine { Engine }
import ./page { Summary, rects_on_page }
import ./patches { Finder }
import ./png/band_writer { BandWriter }
import ./png/bands { Bands }
import ./recipe { PageBox, Spot }

// Even if no pixel changes, the page isn't the scan's exact copy.
pub fn recolor<E>(
  source: fn(Size, edit [u8]) -> Size fails E,
  boxes: [PageBox],
  engine: Engine,
  add: fn([u8]) fails E,
) -> Summary {
  var band = Bands.open(source)
  rects = rects_on_page(boxes, band.header.width, band.header.height)
  var writer = BandWriter.start(band, add), changed_count: Size = 0
  var finder = Finder(band.header.width, band.header.height)
  while band.next(source) {
    invariant finder.is_right(rects, engine.plan)
      and finder.seen.size == band.bottom <= band.header.height

    for y in band.top..band.bottom {
      invariant finder.is_right(rects, engine.plan) and finder.seen.size == y

      finder.add_row(band.row(y), y, rects, engine)
      count = engine.recolor_row(edit band.row(y), y, rects)
      if count > 0 { writer.note_edit(y) }
      changed_count += count
    }

    writer.write_band(band, add)
    band.release()
  }

  writer.finish(band, add)
  Summary { changed_count, missed: finder.patches() }
}

// Checks a scan that has no boxes, and finds its patches.
pub fn survey<E>(source: fn(Size, edit [u8]) -> Size fails E, engine: Engine) -> Summary {
  var band = Bands.open(source), finder = Finder(band.header.width, band.header.height)
  while band.next(source) {
    invariant finder.is_right([], engine.plan)
      and finder.seen.size == band.bottom <= band.header.height

    for y in band.top..band.bottom {
      invariant finder.is_right([], engine.plan) and finder.seen.size == y

      finder.add_row(band.row(y), y, [], engine)
    }

    band.release()
  }

  Summary { changed_count: 0, missed: finder.patches() }
}

// Checks the whole scan, but only makes pixels as far as its last dab.
pub fn excerpt<E>(source: fn(Size, edit [u8]) -> Size fails E, spots: [Spot]) -> Excerpt {
  wanted = dabs.rows_near(spots)
  var band = Bands.open(source)
  var found = Excerpt { width: band.header.width, height: band.header.height }
  while found.rows.size < wanted.size and band.bottom < found.height and band.next(source) {
    for y in band.top..band.bottom {
      if wanted.has(y) { found.rows[y] = band.row(y).list() }
    }

    band.release()
  }

  while band.skip(source) { band.release() }
  found
}
