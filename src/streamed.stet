// Does what page.stet does, a band of rows at a time, for the scans that bands.stet can read.
//
// `source` fills a buffer from an offset in the scan, and `add` takes the new page's next bytes.
import ./color { Pixel }
import ./dabs { Excerpt }
import ./engine { Engine, Tally }
import ./frames { Frames, is_page_marked }
import ./page { Summary, stencil_on_page }
import ./patches { Finder }
import ./picture { Rect }
import ./png/band_writer { BandWriter }
import ./png/bands { Bands }
import ./png/header { Header }
import ./png/rewrite { RowEditor, Rows, rewrite }
import ./recipe { PageShape, Spot }
import ./stencil { Stencil }

// Even if no pixel changes, the page isn't the scan's exact copy.
pub fn recolor<E>(
  source: fn(Size, edit [u8]) -> Size fails E,
  shapes: [PageShape],
  engine: Engine,
  add: fn([u8]) fails E,
) -> Summary {
  // The rows that are stored are the scan's, with what's traced and not spared recolored.
  claim if succeeds {
    any BandWriter.finish(out, scan, _) returned _ {
      out.has_all_of(scan)
        and engine.is_page_right(scan.scanned, out.rows, shapes)
        and result.describes(scan.scanned, shapes, engine)
    }
  }

  var band = Bands.open(source)
  stencil = stencil_on_page(shapes, band.header.width, band.header.height)
  var painter = Painter { engine, stencil, finder: Finder(band.header.width, band.header.height) }
  rewrite(edit band, source, edit painter, add)
  Summary { tally: painter.tally, missed: painter.finder.patches() }
}

// Finds the patches in each row, and then recolors it.
type Painter { engine: read Engine, stencil: Stencil, finder: Finder, tally: Tally = Tally {} }

Painter is RowEditor {
  spec fn has_made(self, header: Header, before: [List<Pixel>], after: [List<Pixel>]) -> Bool {
    @finder.width == header.width
      and @finder.height == header.height
      and @finder.seen == before
      and @finder.is_right(@stencil.shapes, @engine.plan)
      and @engine.is_page_right(before, after, @stencil.shapes)
      and @engine.is_tally_right(@tally, before, @stencil.shapes)
  }

  fn edit_row(edit self, edit row: [Pixel], y: Size, above: ProofOnly<Rows>) -> Bool {
    strip = @stencil.strip(y, row.size)
    @finder.add_row(row, strip, @engine)
    in_row = @engine.recolor_row(edit row, strip)
    @tally.add(in_row)
    in_row.changed > 0
  }
}

// Makes a marked copy. Here `source` reads the new page.
pub fn mark<E>(source: fn(Size, edit [u8]) -> Size fails E, boxes: [Rect], add: fn([u8]) fails E) {
  // The rows that are stored are the page's, with just its frames drawn.
  claim if succeeds {
    any BandWriter.finish(out, unmarked, _) returned _ {
      out.has_all_of(unmarked) and is_page_marked(unmarked.scanned, out.rows, boxes)
    }
  }

  var band = Bands.open(source), framer = Framer { frames: Frames(boxes, band.header.height) }
  rewrite(edit band, source, edit framer, add)
}

type Framer { frames: Frames }

Framer is RowEditor {
  spec fn has_made(self, header: Header, before: [List<Pixel>], after: [List<Pixel>]) -> Bool {
    @frames.height == header.height and is_page_marked(before, after, @frames.boxes)
  }

  fn edit_row(edit self, edit row: [Pixel], y: Size, above: ProofOnly<Rows>) -> Bool {
    @frames.draw_row(edit row, y)
  }
}

// Checks a scan that has nothing to recolor, and finds its patches.
pub fn survey<E>(
  source: fn(Size, edit [u8]) -> Size fails E,
  shapes: [PageShape],
  engine: Engine,
) -> Summary {
  proved require every placed in shapes { placed.is_spared }
  claim if succeeds { result.tally == Tally {} }
  claim if succeeds {
    any Bands.next(scan, _) returned false {
      scan.is_sound()
        and scan.is_finished()
        and patches.are_reported(scan.scanned, shapes, engine.plan, result.missed)
    }
  }

  var band = Bands.open(source), finder = Finder(band.header.width, band.header.height)
  stencil = stencil_on_page(shapes, band.header.width, band.header.height)
  while band.next(source) {
    invariant band.is_sound()
      and finder.is_right(shapes, engine.plan)
      and finder.seen == band.scanned

    for y in band.top..band.bottom {
      invariant finder.is_right(shapes, engine.plan) and finder.seen == band.scanned[..y]

      finder.add_row(band.row(y), stencil.strip(y, band.header.width), engine)
    }

    band.release()
  }

  Summary { tally: Tally {}, missed: finder.patches() }
}

// Checks the whole scan, but only makes pixels as far as its last dab.
pub fn excerpt<E>(source: fn(Size, edit [u8]) -> Size fails E, spots: [Spot]) -> Excerpt {
  wanted = dabs.rows_near(spots)
  var band = Bands.open(source)
  var found = Excerpt { width: band.header.width, height: band.header.height }
  while found.rows.size < wanted.size and band.bottom < found.height and band.next(source) {
    for y in band.top..band.bottom {
      if wanted.has(y) { found.rows[y] = band.row(y).list() }
    }

    band.release()
  }

  while band.skip(source) { band.release() }
  found
}
