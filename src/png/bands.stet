// Reads an ordinary scan sixteen rows at a time, which keeps it within the processor's cache.
//
// It takes 8-bit RGB and RGBA that isn't interlaced. For any other file it fails, and png.stet
// either reads that one or says what's wrong with it.
import ../color { Pixel }
import ../wide { lanes }
import ../zlib/inflate { Inflater }
import ./chunk_reader { ChunkReader }
import ./chunks { Chunk }
import ./filters { Filter }
import ./header { Header }
import ./meaning { Channels, fits, line_at, line_start, row_at, stores, stores_more, stores_row }
import ./png { is_passed_on }
import ./problem { Problem }
import ./wavefront { margin, padded_row, padded_size, row_start, unpadded }

part proofs/bands

pub const band_height = lanes

// A band takes the room of sixteen rows, even in a picture that has only one.
const max_width = 1 << 17

// png.stet moves other chunks from after the pixels to where they belong.
const trailing_chunks: List<Text> = ["tEXt", "zTXt", "iTXt", "tIME"]

pub type Bands {
  pub readonly header: Header,
  pub readonly top: Size = 0,  // The band is the rows from here to just before `bottom`.
  pub readonly bottom: Size = 0,
  pub readonly early_details: List<u8> = [],  // The chunks to pass on, from before the pixels.
  pub readonly late_details: List<u8> = [],   // And from after, once the last band has been read.
  pub readonly inflater: Inflater,
  reader: ChunkReader,
  rows: List<Pixel>,
  scanned_above: List<Pixel>,  // The row above the band, as it's in the file.
  edited_above: List<Pixel>,  // The same row, as the caller left it.
  pub readonly scanned: ProofOnly<List<List<Pixel>>> = proof_only([]),  // all rows so far, unedited
}
  claim @header.depth == 8 and @header.color_type is :rgb | :rgba

pub spec fn Bands.channels(self) -> Channels { 3 + Int(@header.color_type.has_alpha) }

// Whether the rows so far are the ones that the unpacked bytes stand for.
pub spec fn Bands.is_sound(self) -> Bool {
  @inflater.is_sound()
    and @top <= @bottom <= min(@top + band_height, @header.height)
    and @scanned.size == @bottom
    and stores(@inflater.unpacked, @scanned, @header.width, @channels())
    and @has_sound_buffers()
}

// Whether every row has been read, and the stream had nothing more.
pub spec fn Bands.is_finished(self) -> Bool {
  @bottom == @header.height
    and @inflater.is_finished()
    and @inflater.output.end == line_start(@bottom, @header.width, @channels())
}

// A row of the band, or the one just above it, with any edits.
pub spec fn Bands.row_now(self, y: Int) -> [Pixel] { unpadded(@padded(y - @top), @header.width) }

pub spec fn Bands.rows_now(self) -> [List<Pixel>] {
  range_list(@top, @bottom).map(y => @row_now(y))
}

pub spec fn Bands.is_unedited(self) -> Bool {
  every y in @top..@bottom { y < @scanned.size and @row_now(y) == @scanned[y] }
}

// Whether a row, with any edits, still suits the file's header.
pub spec fn Bands.can_store(self, y: Int) -> Bool {
  @row_now(y).size == @header.width and fits(@row_now(y), @channels())
}

pub spec fn Bands.is_at_start(self) -> Bool {
  @bottom == 0 and @is_sound() and @row_now(-1) == row_at([], -1, @header.width)
}

pub fn Bands.open<E>(source: fn(Size, edit [u8]) -> Size fails E) -> Bands {
  claim if succeeds { result.is_at_start() }

  var reader = ChunkReader.open(source)
  if not reader.is_at("IHDR") { fail Problem.bad_header }
  header = Header.parse(reader.finish_chunk(source))
  is_ordinary = header.depth == 8 and header.color_type is :rgb | :rgba and not header.is_interlaced
  if not is_ordinary or header.width > max_width { fail Problem.unsupported }

  var early_details = List<u8>()
  while not reader.is_at("IDAT") { read_detail(edit reader, header, edit early_details, source) }

  row_size = padded_size(header.width)
  Bands {
    header,
    early_details,
    inflater: Inflater(),
    reader,
    rows: List.filled(band_height * row_size, Pixel(0)),
    scanned_above: List.filled(row_size, Pixel(0)),
    edited_above: List.filled(row_size, Pixel(0)),
  }
}

fn read_detail<E>(
  edit reader: ChunkReader,
  header: Header,
  edit details: List<u8>,
  source: fn(Size, edit [u8]) -> Size fails E,
) {
  name = reader.name
  body = reader.finish_chunk(source)
  chunk = Chunk { name, body }
  if chunk.is_critical() or chunk.name == "tRNS" { fail Problem.unsupported }
  if is_passed_on(chunk, header) { chunks.append(edit details, name, body) }
}

// The bands take each row once, in order, and only end after the last.
spec fn Bands.comes_after(self, earlier: Bands, has_rows: Bool) -> Bool {
  @top == earlier.bottom
    and @bottom == min(@top + band_height, @header.height)
    and has_rows == (@top < @bottom)
}

// Moves on to the next band. Returns false after the last, once the whole file has been checked.
pub fn Bands.next<E>(edit self, source: fn(Size, edit [u8]) -> Size fails E) -> Bool {
  claim if succeeds { @comes_after(old self, result) }
  claim if succeeds { @inflater.goes_on_from(old @inflater) }
  claim if succeeds and (old self).is_sound() {
    @is_sound()
      and @scanned == old @scanned + @rows_now()
      and if result { @row_now(@top - 1) == (old self).row_now(@top - 1) } else { @is_finished() }
  }

  if not @skip(source) { return false }
  @restore_rows(proof_only(old self))
  true
}

fn Bands.restore_rows(edit self, earlier: ProofOnly<Bands>) {
  proved require @comes_after(earlier, true)
    and @header == earlier.header
    and @scanned == earlier.scanned
  proved require @rows == earlier.rows and @scanned_above == earlier.scanned_above
  proved require @inflater.goes_on_from(earlier.inflater)
    and @inflater.output.end >= line_start(@bottom, @header.width, @channels())
  claim if succeeds and earlier.is_sound() {
    @is_sound()
      and @scanned == earlier.scanned + @rows_now()
      and @row_now(@top - 1) == earlier.row_now(@top - 1)
  }

  row_size = @scanned_above.size
  @edited_above.copy_from(@rows.last_items(row_size))

  (start, size) = (@position(@top), @position(band_height) + wavefront.overrun)
  @inflater.pad_output(max(start + size - @inflater.output.end, 0))
  stored = @inflater.output.between(start, start + size)
  row_filters = @filters()
  prove if earlier.is_sound() {
    wavefront.can_restore(@rows, row_filters, stored, @scanned_above, @header.width, @channels())
  } by {
    prove every i in 0..band_height { 0 <= line_start(i, @header.width, @channels()) < size }
  }

  wavefront.undo(
    row_filters,
    stored,
    @header.width,
    @header.color_type.has_alpha,
    @scanned_above,
    edit @rows,
  )
  @scanned_above.copy_from(@rows.last_items(row_size))
  @scanned = proof_only(@scanned + @rows_now())
  proof if earlier.is_sound() {
    prove @edited_above == earlier.padded(band_height - 1)
      and @scanned_above == @padded(band_height - 1)
    a_band_is_scanned(earlier, self, stored)
    prove @has_sound_buffers()
  }
}

// Like `next`, but only checks the band. From then on the rows mean nothing.
pub fn Bands.skip<E>(edit self, source: fn(Size, edit [u8]) -> Size fails E) -> Bool {
  claim if succeeds { @comes_after(old self, result) }
  claim if succeeds { @inflater.goes_on_from(old @inflater) }
  claim if succeeds {
    if result {
      @inflater.output.end >= line_start(@bottom, @header.width, @channels())
    } else {
      @is_finished()
    }
  }

  (@top, @bottom) = (@bottom, min(@bottom + band_height, @header.height))
  end = @position(@bottom)
  if @top < @bottom {
    @unpack_to(end, source)
    if @inflater.output.end < end { fail Problem.bad_pixels }
    _ = @filters()
    return true
  }

  @unpack_to(end + 1, source)
  if @inflater.output.end != end or @feed(source) { fail Problem.bad_pixels }
  while trailing_chunks.any(name => @reader.is_at(name)) {
    read_detail(edit @reader, @header, edit @late_details, source)
  }

  if not @reader.is_at("IEND") { fail Problem.unsupported }
  _ = @reader.finish_chunk(source)
  false
}

fn Bands.filters(self) -> List<Filter> {
  spec start = line_start(@top, @header.width, @channels()) - @inflater.output.start
  claim if succeeds {
    result.size == @bottom - @top and every i, filter in result {
      @inflater.output.buffer.get(start + line_start(i, @header.width, @channels()))
        == u8(Int(filter))
    }
  }

  List.filled_by(@bottom - @top, i => {
    at = @position(@top + i)
    Filter.all.get(@inflater.output.between(at, at + 1)[0]) else fail Problem.bad_pixels
  })
}

fn Bands.unpack_to<E>(edit self, end: Size, source: fn(Size, edit [u8]) -> Size fails E) {
  claim if succeeds {
    @inflater.goes_on_from(old @inflater)
      and (@inflater.output.end >= end or @inflater.is_finished())
  }

  while @inflater.output.end < end and not @inflater.is_finished() {
    while @inflater.wants_input() and @feed(source) {}
    @inflater.step()
  }
}

// Gives the inflater more of the IDAT chunks. Returns false if there's no more.
fn Bands.feed<E>(edit self, source: fn(Size, edit [u8]) -> Size fails E) -> Bool {
  while @reader.is_at("IDAT") {
    piece = @reader.next_piece(source)
    if not piece.is_empty() {
      @inflater.add_input(piece)
      return true
    }

    _ = @reader.finish_chunk(source)
  }

  false
}

// Returns where a row starts in the unpacked stream.
pub fn Bands.position(self, y: Size) -> Size {
  claim result == line_start(y, @header.width, @channels())

  y * (1 + @header.row_size(@header.width))
}

pub fn Bands.row(self, y: Size) -> edit [Pixel] {
  require @top <= y < @bottom

  start = (y - @top) * @scanned_above.size + margin
  @rows[start..start + @header.width]
}

// Whether they're the same but for the pixels of row y.
pub spec fn Bands.differs_only_in_row(self, other: Bands, y: Int) -> Bool {
  start = (y - @top) * @scanned_above.size + margin
  identical(self, Bands { ..other, rows: @rows })
    and @rows.size == other.rows.size
    and every at, pixel in @rows {
      start <= at < start + @header.width or pixel == other.rows[at]
    }
}

// `row` lends just that row, so editing it leaves the others alone.
pub proof fn a_row_is_lent_alone(before: Bands, after: Bands, y: Size) {
  require before.is_sound(), before.top <= y < before.bottom, after.differs_only_in_row(before, y)
  claim after.is_sound() and before.row(y) == before.row_now(y) and after.row(y) == after.row_now(y)
  claim every other in after.top - 1..after.bottom {
    other == y or after.row_now(other) == before.row_now(other)
  }

  rows_lie_apart(before.header.width)
  prove (y - before.top) * before.scanned_above.size
    == row_start(y - before.top, before.header.width)
  prove every i in -1..band_height { i == y - before.top or after.padded(i) == before.padded(i) }
}

// Writes a row as a file stores it, with any edits to it and to the row above.
pub fn Bands.store_row(self, y: Size, edit stored: [u8]) {
  require @top <= y < @bottom
  spec size = line_start(1, @header.width, @channels())
  claim size <= stored.size
  claim if @is_sound() and fits(@row_now(y), @channels()) {
    stores_row(stored[..size], @row_now(y), @row_now(y - 1), @channels())
  }

  (index, row_size) = (y - @top, @scanned_above.size)
  above = if index == 0 { @edited_above[..] } else { @rows.chunk(index - 1, row_size) }

  wavefront.apply_paeth(
    @rows.chunk(index, row_size),
    above,
    @header.width,
    @header.color_type.has_alpha,
    edit stored,
  )
}

// A caller that isn't copying the file calls this after each band, so that it isn't kept.
pub fn Bands.release(edit self) {
  claim if (old self).is_sound() { @is_sound() }

  @inflater.release(@position(@bottom))
}
