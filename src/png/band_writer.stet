// Writes a scan back as its bands are read and edited.
import crc
import ../zlib/splice { Splicer }
import ./bands { Bands }
import ./chunks
import ./wavefront

// A wide band is packed in pieces of at most this many bytes, or else a row, to stay in the cache.
const piece_size = 192 << 10

pub type BandWriter {
  splicer: Splicer,
  stored: List<u8> = [],
  edited: (Size, Size)? = none,  // the first and last rows that still have to be stored again
}

pub fn BandWriter.start<E>(bands: Bands, add: fn([u8]) fails E) -> BandWriter {
  var head = copy chunks.signature[..]
  chunks.append(edit head, "IHDR", bands.header.bytes())
  add(head + bands.early_details)
  BandWriter { splicer: Splicer() }
}

// The row below is stored as its difference from this one, so that changes too.
pub fn BandWriter.note_edit(edit self, y: Size) { @edited = (@edited?.0 else y, y + 1) }

pub fn BandWriter.write_band<E>(edit self, bands: Bands, add: fn([u8]) fails E) {
  if @edited is some((first, last)) {
    end = min(last + 1, bands.bottom)
    rows_at_once = max(piece_size / bands.position(1), 1)
    for top in first..end by rows_at_once {
      @replace_rows(top, min(top + rows_at_once, end), bands)
      @write_chunks(add)
    }

    @edited = if last < bands.bottom { none } else { (last, last) }
  }

  @splicer.keep_until(bands.position(bands.bottom), bands.inflater)
  @write_chunks(add)
}

fn BandWriter.replace_rows(edit self, top: Size, bottom: Size, bands: Bands) {
  size = bands.position(bottom - top)
  @stored.grow_to(size + wavefront.overrun, 0)
  for y in top..bottom { bands.store_row(y, edit @stored[bands.position(y - top)..]) }
  @splicer.replace(bands.position(top), @stored[..size], bands.inflater)
}

pub fn BandWriter.finish<E>(edit self, bands: Bands, add: fn([u8]) fails E) {
  @splicer.finish(bands.inflater)
  @write_chunks(add)
  var tail = copy bands.late_details
  chunks.append(edit tail, "IEND", [])
  add(tail)
}

fn BandWriter.write_chunks<E>(edit self, add: fn([u8]) fails E) {
  for body in @splicer.output().chunks(chunks.max_body_size) {
    add(concat([u32(body.size).be_bytes(), "IDAT"]))
    add(body)
    add(crc.crc32(crc.crc32(0, "IDAT"), body).be_bytes())
  }

  @splicer.clear_output()
}
