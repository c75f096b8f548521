// Writes a scan back as its bands are read and edited.
import crc
import ../color { Pixel }
import ../zlib/adler
import ../zlib/splice { Splicer }
import ./bands { Bands }
import ./chunks
import ./meaning { fits, line_at, line_start, row_at, stores, stores_more, stores_row }
import ./wavefront

part proofs/band_writer

// A wide band is packed in pieces of at most this many bytes, or else a row, to stay in the cache.
const piece_size = 192 << 10

pub type BandWriter {
  splicer: Splicer,
  stored: List<u8> = [],
  edited: (Size, Size)? = none,  // the first and last rows that still have to be stored again
  pub readonly rows: ProofOnly<List<List<Pixel>>> = proof_only([]),  // those of the bands so far
}

// Whether it has stored the rows before `end`, the last of them just as the bands have it.
pub spec fn BandWriter.has_reached(self, end: Int, bands: Bands) -> Bool {
  @rows.size == end
    and is_stored_until(end, @rows, @splicer, bands)
    and row_at(@rows, end - 1, bands.header.width) == bands.row_now(end - 1)
}

// Whether each row that's affected by an edit above row `end` has been noted.
pub spec fn BandWriter.knows_edits(self, end: Int, bands: Bands) -> Bool {
  (@edited is not some((first, last)) or @rows.size <= first <= last <= end)
    and every y in @rows.size - 1..end {
      bands.row_now(y) == row_at(bands.scanned, y, bands.header.width)
        or @edited is some((from, to)) and from <= max(y, @rows.size) and y < to
    }
}

// Whether the bands are sound, and it has stored their rows above `stored` and noted their edits
// above `noted`.
pub spec fn BandWriter.is_up_to(self, stored: Int, noted: Int, bands: Bands) -> Bool {
  bands.is_sound() and @has_reached(stored, bands) and @knows_edits(noted, bands)
}

// Whether every row of a sound file has been read, and stored with its edits.
pub spec fn BandWriter.has_all_of(self, bands: Bands) -> Bool {
  bands.is_sound() and bands.is_finished() and @is_finished(bands)
}

// Whether the new stream stands for just its rows, and has their checksum.
pub spec fn BandWriter.is_finished(self, bands: Bands) -> Bool {
  stores(@splicer.written, @rows, bands.header.width, bands.channels())
    and @splicer.written.size == bands.inflater.unpacked.size
    and adler.is_checksum(@splicer.checksum, @splicer.written)
}

pub proof fn keeps_up(writer: BandWriter, before: Bands, after: Bands) {
  require is_stored_until(writer.rows.size, writer.rows, writer.splicer, before)
  require after.header == before.header, after.bottom >= before.bottom
  require before.inflater.unpacked.is_prefix_of(after.inflater.unpacked)
  claim is_stored_until(writer.rows.size, writer.rows, writer.splicer, after)

  (shorter, longer) = (filled_in(writer.splicer, before), filled_in(writer.splicer, after))
  stores_more(shorter, writer.rows, longer, writer.rows, after.header.width, after.channels())
}

pub fn BandWriter.start<E>(bands: Bands, add: fn([u8]) fails E) -> BandWriter {
  proved require bands.row_now(-1) == row_at([], -1, bands.header.width)
  claim if succeeds {
    result.has_reached(0, bands) and result.knows_edits(0, bands)
  }

  var head = copy chunks.signature[..]
  chunks.append(edit head, "IHDR", bands.header.bytes())
  add(head + bands.early_details)
  BandWriter { splicer: Splicer() }
}

// The row below is stored as its difference from this one, so that changes too.
pub fn BandWriter.note_edit(edit self, y: Size) { @edited = (@edited?.0 else y, y + 1) }

pub fn BandWriter.write_band<E>(edit self, bands: Bands, add: fn([u8]) fails E) {
  proved require @is_up_to(bands.top, bands.bottom, bands)
  proved require every y in bands.top..bands.bottom { bands.can_store(y) }

  claim if succeeds {
    @rows == old @rows + bands.rows_now() and @is_up_to(bands.bottom, bands.bottom, bands)
  }

  @rows = proof_only(@rows + bands.rows_now())
  prove ends_with_band(@rows, bands) and @rows[..bands.top] == old @rows
  proof unedited_rows_are_stored(bands.top, @edited?.0 else bands.bottom, @rows, @splicer, bands)
  if @edited is some((first, last)) {
    end = min(last + 1, bands.bottom)
    rows_at_once = max(piece_size / bands.position(1), 1)
    var top = first
    while top < end {
      // Each piece extends the rows that the new stream is known to store.
      invariant first <= top <= end and is_stored_until(top, @rows, @splicer, bands)

      bottom = min(top + rows_at_once, end)
      @replace_rows(top, bottom, bands)
      @write_chunks(add)
      top = bottom
    }

    proof unedited_rows_are_stored(end, bands.bottom, @rows, @splicer, bands)
    @edited = if last < bands.bottom { none } else { (last, last) }
  }

  spec stream = filled_in(@splicer, bands)
  @splicer.keep_until(bands.position(bands.bottom), bands.inflater)
  prove filled_in(@splicer, bands) == stream
  @write_chunks(add)
}

fn BandWriter.replace_rows(edit self, top: Size, bottom: Size, bands: Bands) {
  proved require bands.is_sound()
    and ends_with_band(@rows, bands)
    and bands.top <= top <= bottom <= bands.bottom
  proved require is_stored_until(top, @rows, @splicer, bands)
  claim is_stored_until(bottom, @rows, @splicer, bands)

  size = bands.position(bottom - top)
  @stored.grow_to(size + wavefront.overrun, 0)
  for y in top..bottom {
    invariant has_lines(@stored, top, y, @rows, bands)

    spec before = @stored
    bands.store_row(y, edit @stored[bands.position(y - top)..])
    prove every i in 0..y - top {
      line_at(@stored, i, bands.header.width, bands.channels())
        == line_at(before, i, bands.header.width, bands.channels())
    }
  }

  @splicer.replace(bands.position(top), @stored[..size], bands.inflater)
  proof replaced_rows_are_stored(top, bottom, @stored, @rows, old @splicer, @splicer, bands)
}

pub fn BandWriter.finish<E>(edit self, bands: Bands, add: fn([u8]) fails E) {
  proved require bands.is_sound() and is_stored_until(@rows.size, @rows, @splicer, bands)
  claim if succeeds { @is_finished(bands) }

  @splicer.finish(bands.inflater)
  @write_chunks(add)
  var tail = copy bands.late_details
  chunks.append(edit tail, "IEND", [])
  add(tail)
}

fn BandWriter.write_chunks<E>(edit self, add: fn([u8]) fails E) {
  claim @splicer.matches_but_for_output(old @splicer)

  for body in @splicer.output().chunks(chunks.max_body_size) {
    add(concat([u32(body.size).be_bytes(), "IDAT"]))
    add(body)
    add(crc.crc32(crc.crc32(0, "IDAT"), body).be_bytes())
  }

  @splicer.clear_output()
}
