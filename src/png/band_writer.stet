// Writes a scan back as its bands are read and edited.
import crc
import ../zlib/splice { Splicer }
import ./bands { Bands }
import ./chunks
import ./wavefront

pub type BandWriter {
  splicer: Splicer,
  stored: List<u8> = [],
  edited: (Size, Size)? = none,  // the first and last rows that still have to be stored again
}

pub fn BandWriter.start<E>(bands: Bands, add: fn([u8]) fails E) -> BandWriter {
  var head = copy chunks.signature[..]
  chunks.append(edit head, "IHDR", bands.header.bytes())
  add(head + bands.early_details)
  BandWriter { splicer: Splicer() }
}

// The row below is stored as its difference from this one, so that changes too.
pub fn BandWriter.note_edit(edit self, y: Size) { @edited = (@edited?.0 else y, y + 1) }

pub fn BandWriter.write_band<E>(edit self, bands: Bands, add: fn([u8]) fails E) {
  if @edited is some((first, last)) {
    end = min(last + 1, bands.bottom)
    size = bands.position(end - first)
    @stored.grow_to(size + wavefront.overrun, 0)
    for y in first..end {
      bands.store_row(y, edit @stored[bands.position(y - first)..])
    }

    @splicer.replace(bands.position(first), @stored[..size], bands.inflater)
    @edited = if last < bands.bottom { none } else { (last, last) }
  }

  @splicer.keep_until(bands.position(bands.bottom), bands.inflater)
  @write_chunks(add)
}

pub fn BandWriter.finish<E>(edit self, bands: Bands, add: fn([u8]) fails E) {
  @splicer.finish(bands.inflater)
  @write_chunks(add)
  var tail = copy bands.late_details
  chunks.append(edit tail, "IEND", [])
  add(tail)
}

fn BandWriter.write_chunks<E>(edit self, add: fn([u8]) fails E) {
  for body in @splicer.output().chunks(chunks.max_body_size) {
    add(concat([u32(body.size).be_bytes(), "IDAT"]))
    add(body)
    add(crc.crc32(crc.crc32(0, "IDAT"), body).be_bytes())
  }

  @splicer.clear_output()
}
