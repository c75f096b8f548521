// Does what page.stet does, a band of rows at a time, for the scans that bands.stet can read.
//
// `source` fills a buffer from an offset in the scan, and `add` takes the new page's next bytes.
import ./dabs { Excerpt }
import ./engine { Engine, Tally }
import ./frames { Frames, is_page_marked, is_row_marked }
import ./page { Summary, stencil_on_page }
import ./patches { Finder }
import ./picture { Rect }
import ./png/band_writer { BandWriter }
import ./png/bands { Bands }
import ./png/meaning { fits }
import ./recipe { PageShape, Spot }
import ./stencil { Stencil, Strip }

// Even if no pixel changes, the page isn't the scan's exact copy.
pub fn recolor<E>(
  source: fn(Size, edit [u8]) -> Size fails E,
  shapes: [PageShape],
  engine: Engine,
  add: fn([u8]) fails E,
) -> Summary {
  // The rows that are stored are the scan's, with what's traced and not spared recolored.
  claim if succeeds {
    any BandWriter.finish(out, scan, _) returned _ {
      scan.is_sound()
        and scan.is_finished()
        and out.is_finished(scan)
        and engine.is_page_right(scan.scanned, out.rows, shapes)
        and result.describes(scan.scanned, shapes, engine)
    }
  }

  var band = Bands.open(source)
  stencil = stencil_on_page(shapes, band.header.width, band.header.height)
  var writer = BandWriter.start(band, add), tally = Tally {}
  var finder = Finder(band.header.width, band.header.height)
  loop {
    invariant band.is_sound()
      and writer.has_reached(band.bottom, band)
      and writer.knows_edits(band.bottom, band)
    invariant finder.is_right(shapes, engine.plan) and finder.seen == band.scanned
    invariant engine.is_page_right(band.scanned, writer.rows, shapes)
    invariant engine.is_tally_right(tally, band.scanned, shapes)

    spec earlier = band
    has_rows = band.next(source)
    proof band_writer.keeps_up(writer, earlier, band)
    if not has_rows { break }
    strips = strips_of(band, stencil)
    survey_band(band, strips, engine, edit finder)
    recolor_band(edit band, strips, engine, edit writer, edit tally)
    writer.write_band(band, add)
    band.release()
  }

  writer.finish(band, add)
  Summary { tally, missed: finder.patches() }
}

// A band's rows of the stencil, which are worked out once for its patches and its changes.
type Strips { rows: List<Strip>, shapes: ProofOnly<List<PageShape>> }

spec fn Strips.fit(self, band: Bands) -> Bool {
  @rows.size == band.bottom - band.top
    and every i, strip in @rows { strip.is_of(@shapes, band.top + i, band.header.width) }
}

fn strips_of(band: Bands, stencil: Stencil) -> Strips {
  claim result.fit(band) and result.shapes == stencil.shapes

  rows = List.filled_by(band.bottom - band.top, i => stencil.strip(band.top + i, band.header.width))
  Strips { rows, shapes: stencil.shapes }
}

fn recolor_band(
  edit band: Bands,
  strips: Strips,
  engine: Engine,
  edit writer: BandWriter,
  edit tally: Tally,
) {
  proved require strips.fit(band)
  proved require band.is_sound()
    and band.is_unedited()
    and writer.has_reached(band.top, band)
    and writer.knows_edits(band.top, band)
  proved require engine.is_tally_right(tally, band.scanned[..band.top], strips.shapes)
  claim band.is_sound()
    and writer.has_reached(band.top, band)
    and writer.knows_edits(band.bottom, band)
  claim every y in band.top..band.bottom { is_recolored(band, y, strips.shapes, engine) }
  claim engine.is_tally_right(tally, band.scanned, strips.shapes)

  for y in band.top..band.bottom {
    invariant band.is_sound() and writer.has_reached(band.top, band) and writer.knows_edits(y, band)
    invariant every done in band.top..y { is_recolored(band, done, strips.shapes, engine) }
    invariant every later in y..band.bottom { band.row_now(later) == band.scanned[later] }
    invariant engine.is_tally_right(tally, band.scanned[..y], strips.shapes)

    spec before = band
    in_row = engine.recolor_row(edit band.row(y), strips.rows[y - band.top])
    proof bands.a_row_is_lent_alone(before, band, y)
    prove fits(band.scanned[y], band.channels())
    if in_row.changed > 0 { writer.note_edit(y) }
    tally.add(in_row)
  }
}

spec fn is_recolored(band: Bands, y: Int, shapes: [PageShape], engine: Engine) -> Bool {
  band.scanned.get(y) is some(before)
    and engine.is_row_right(before, band.row_now(y), y, shapes)
    and band.row_now(y).size == band.header.width
    and fits(band.row_now(y), band.channels())
}

// Makes a marked copy. Here `source` reads the new page.
pub fn mark<E>(source: fn(Size, edit [u8]) -> Size fails E, boxes: [Rect], add: fn([u8]) fails E) {
  // The rows that are stored are the page's, with just its frames drawn.
  claim if succeeds {
    any BandWriter.finish(out, unmarked, _) returned _ {
      unmarked.is_sound()
        and unmarked.is_finished()
        and out.is_finished(unmarked)
        and is_page_marked(unmarked.scanned, out.rows, boxes)
    }
  }

  var band = Bands.open(source), writer = BandWriter.start(band, add)
  frames = Frames(boxes, band.header.height)
  loop {
    invariant band.is_sound()
      and writer.has_reached(band.bottom, band)
      and writer.knows_edits(band.bottom, band)
    invariant is_page_marked(band.scanned, writer.rows, boxes)

    spec earlier = band
    has_rows = band.next(source)
    proof band_writer.keeps_up(writer, earlier, band)
    if not has_rows { break }
    mark_band(edit band, frames, edit writer)
    writer.write_band(band, add)
    band.release()
  }

  writer.finish(band, add)
}

fn mark_band(edit band: Bands, frames: Frames, edit writer: BandWriter) {
  proved require band.is_sound()
    and band.is_unedited()
    and writer.has_reached(band.top, band)
    and writer.knows_edits(band.top, band)
  claim band.is_sound()
    and writer.has_reached(band.top, band)
    and writer.knows_edits(band.bottom, band)
  claim every y in band.top..band.bottom { is_marked(band, y, frames.boxes) }

  for y in band.top..band.bottom {
    invariant band.is_sound() and writer.has_reached(band.top, band) and writer.knows_edits(y, band)
    invariant every done in band.top..y { is_marked(band, done, frames.boxes) }
    invariant every later in y..band.bottom { band.row_now(later) == band.scanned[later] }

    spec before = band
    is_reached = frames.draw_row(edit band.row(y), y)
    proof bands.a_row_is_lent_alone(before, band, y)
    prove fits(band.scanned[y], band.channels())
    if is_reached { writer.note_edit(y) }
  }
}

spec fn is_marked(band: Bands, y: Int, boxes: [Rect]) -> Bool {
  band.scanned.get(y) is some(before)
    and is_row_marked(before, band.row_now(y), y, boxes)
    and band.row_now(y).size == band.header.width
    and fits(band.row_now(y), band.channels())
}

// Checks a scan that has nothing to recolor, and finds its patches.
pub fn survey<E>(
  source: fn(Size, edit [u8]) -> Size fails E,
  shapes: [PageShape],
  engine: Engine,
) -> Summary {
  proved require every placed in shapes { placed.is_spared }
  claim if succeeds {
    result.tally == Tally {}
      and any Bands.next(scan, _) returned false {
        scan.is_sound()
          and scan.is_finished()
          and patches.are_reported(scan.scanned, shapes, engine.plan, result.missed)
      }
  }

  var band = Bands.open(source), finder = Finder(band.header.width, band.header.height)
  stencil = stencil_on_page(shapes, band.header.width, band.header.height)
  while band.next(source) {
    invariant band.is_sound()
      and finder.is_right(shapes, engine.plan)
      and finder.seen == band.scanned

    survey_band(band, strips_of(band, stencil), engine, edit finder)
    band.release()
  }

  Summary { tally: Tally {}, missed: finder.patches() }
}

fn survey_band(band: Bands, strips: Strips, engine: Engine, edit finder: Finder) {
  proved require strips.fit(band)
  proved require band.is_sound() and band.is_unedited() and finder.width == band.header.width
  proved require finder.is_right(strips.shapes, engine.plan)
    and finder.seen == band.scanned[..band.top]
  claim finder.is_right(strips.shapes, engine.plan) and finder.seen == band.scanned

  for y in band.top..band.bottom {
    invariant finder.is_right(strips.shapes, engine.plan) and finder.seen == band.scanned[..y]

    finder.add_row(band.row(y), strips.rows[y - band.top], engine)
  }
}

// Checks the whole scan, but only makes pixels as far as its last dab.
pub fn excerpt<E>(source: fn(Size, edit [u8]) -> Size fails E, spots: [Spot]) -> Excerpt {
  wanted = dabs.rows_near(spots)
  var band = Bands.open(source)
  var found = Excerpt { width: band.header.width, height: band.header.height }
  while found.rows.size < wanted.size and band.bottom < found.height and band.next(source) {
    for y in band.top..band.bottom {
      if wanted.has(y) { found.rows[y] = band.row(y).list() }
    }

    band.release()
  }

  while band.skip(source) { band.release() }
  found
}
