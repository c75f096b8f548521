// Reads a file in bands, has each row edited, and writes the file back.
import ../color { Pixel }
import ./band_writer { BandWriter }
import ./bands { Bands }
import ./header { Header }
import ./meaning { fits }

// A page's first rows, as they were read and as they were edited.
pub data Rows { header: Header, before: List<List<Pixel>>, after: List<List<Pixel>> }

pub trait RowEditor {
  // Whether it has been given just these first rows of a page, and has done its job on them.
  spec has_made(self, header: Header, before: [List<Pixel>], after: [List<Pixel>]) -> Bool

  // Returns false only if it left the row as it was.
  edit_row(edit self, edit row: [Pixel], y: Size, above: ProofOnly<Rows>) -> Bool
    proved require row.size == above.header.width and y == above.before.size < above.header.height
    proved require @has_made(above.header, above.before, above.after)
    claim @has_made(above.header, above.before + [old row], above.after + [row])
    claim result or row == old row
    claim if fits(old row, 3) { fits(row, 3) }
}

// `band` has just been opened on `source`, and `add` takes the new file's next bytes.
pub fn rewrite<R: RowEditor, E>(
  edit band: Bands,
  source: fn(Size, edit [u8]) -> Size fails E,
  edit editor: R,
  add: fn([u8]) fails E,
) {
  proved require band.is_at_start() and editor.has_made(band.header, [], [])

  // The editor is given every row, and the rows that it makes are the ones that are stored.
  claim if succeeds {
    band.is_sound()
      and band.is_finished()
      and any after: List<List<Pixel>> { editor.has_made(band.header, band.scanned, after) }
  }

  claim if succeeds {
    any BandWriter.finish(out, scan, _) returned _ {
      out.has_all_of(scan) and editor.has_made(scan.header, scan.scanned, out.rows)
    }
  }

  var writer = BandWriter.start(band, add)
  loop {
    invariant writer.is_up_to(band.bottom, band.bottom, band)
    invariant editor.has_made(band.header, band.scanned, writer.rows)

    spec earlier = band
    has_rows = band.next(source)
    proof band_writer.keeps_up(writer, earlier, band)
    if not has_rows { break }
    edit_band(edit band, edit editor, edit writer)
    writer.write_band(band, add)
    band.release()
  }

  writer.finish(band, add)
}

fn edit_band<R: RowEditor>(edit band: Bands, edit editor: R, edit writer: BandWriter) {
  proved require band.is_unedited() and writer.is_up_to(band.top, band.top, band)
  proved require editor.has_made(band.header, band.scanned[..band.top], writer.rows)
  claim writer.is_up_to(band.top, band.bottom, band)
  claim every y in band.top..band.bottom { band.can_store(y) }
  claim editor.has_made(band.header, band.scanned, writer.rows + band.rows_now())

  for y in band.top..band.bottom {
    spec edited = writer.rows + band.rows_now()[..y - band.top]

    invariant writer.is_up_to(band.top, y, band)
    invariant every done in band.top..y { band.can_store(done) }
    invariant every later in y..band.bottom { band.row_now(later) == band.scanned[later] }
    invariant editor.has_made(band.header, band.scanned[..y], edited)

    spec before = band
    spec above = Rows { header: band.header, before: band.scanned[..y], after: edited }
    is_edited = editor.edit_row(edit band.row(y), y, proof_only(above))
    proof bands.a_row_is_lent_alone(before, band, y)
    prove fits(band.scanned[y], band.channels())
    prove band.rows_now()[..y + 1 - band.top]
      == before.rows_now()[..y - band.top] + [band.row_now(y)]
    if is_edited { writer.note_edit(y) }
  }
}
