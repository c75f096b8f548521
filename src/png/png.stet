// Reads a scan from a PNG file, and writes it back without losing anything from its pixels.
import gzip
import ../color { Pixel }
import ../picture { Picture }
import ./chunks { Chunk }
import ./filters { Filter }
import ./header { Header, Pass }
import ./problem { Problem }
import ./samples { Tables }

pub type Scan {
  pub picture: Picture,
  fine: Rows,      // A 16-bit scan's low bytes, which are written back as they were.
  header: Header,  // This is the one to write, so it's always RGB or RGBA.
  details: List<Detail>,
}

pub spec fn Scan.matches_but_for_pixels(self, other: Scan) -> Bool {
  @fine == other.fine and @header == other.header and @details == other.details
}

type Rows = List<List<Pixel>>

// A chunk that's passed on to the new page, such as its resolution or its color profile.
type Detail { name: List<u8>, body: List<u8> }

// The standard doesn't mark these as safe to copy, but recoloring leaves them true.
const color_space_chunks: List<Text> = ["iCCP", "sRGB", "gAMA", "cHRM", "cICP"]

const written_chunk_size = 1 << 20

pub fn decode(file: [u8]) -> Scan {
  all = chunks.split(file)
  if all.is_empty() or all[0].name != "IHDR" { fail Problem.bad_header }
  header = Header.parse(all[0].body)

  var compressed = List<u8>(), details = List<Detail>()
  var tables = Tables { palette: [], transparency: [] }
  for chunk in all[1..] {
    match chunk.name {
      "IDAT" => compressed.extend(chunk.body)
      "PLTE" => tables.palette = chunk.body
      "tRNS" => tables.transparency = chunk.body
      _ if chunk.is_critical() => fail Problem.unsupported
      _ if is_passed_on(chunk, header) =>
        details.push(Detail { name: chunk.name, body: chunk.body })
      else => {}
    }
  }

  (rows, fine) = read_pixels(compressed, header, tables)
  has_alpha = header.color_type.has_alpha or not tables.transparency.is_empty()
  Scan {
    // allow(slow-guard): It looks at the size of each row once for a whole page.
    picture: Picture { width: header.width, rows },
    fine,
    header: Header {
      ..header,
      depth: max(header.depth, 8),
      color_type: if has_alpha { :rgba } else { :rgb },
      is_interlaced: false,
    },
    details,
  }
}

pub fn is_passed_on(chunk: Chunk, header: Header) -> Bool {
  // A color file may not have a gray profile.
  if header.color_type.is_gray and chunk.name == "iCCP" { return false }
  chunk.is_safe_to_copy() or color_space_chunks.any(name => name.bytes == chunk.name)
}

// Returns the pixels and their low bytes.
fn read_pixels(compressed: [u8], header: Header, tables: Tables) -> (Rows, Rows) {
  // Nothing is set aside for the pixels until the file is known to have them all.
  stored = decompress(compressed, header)
  var rows = blank_rows(header.width, header.height)
  var fine = blank_rows(if header.is_deep() { header.width } else { 0 }, header.height)
  var rest = stored[..]
  for pass in header.passes() {
    var pixels = List.filled(pass.width, Pixel(0)), low_bytes = List.filled(pass.width, Pixel(0))
    rest = unfilter_pass(rest, header, pass, (y, row) => {
      samples.unpack(row, header, tables, edit pixels, edit low_bytes)
      spread(pixels, pass, edit rows[y])
      if header.is_deep() { spread(low_bytes, pass, edit fine[y]) }
    })
  }

  (rows, fine)
}

fn decompress(compressed: [u8], header: Header) -> List<u8> {
  var promised: i128 = 0
  for pass in header.passes() {
    promised += i128(1 + header.row_size(pass.width)) * pass.height
  }

  size = Size.of(promised) else fail Problem.bad_pixels
  stored = gzip.decompress(compressed, size, :zlib) catch _ { fail Problem.bad_pixels }
  if stored.size != size { fail Problem.bad_pixels }
  stored
}

// Calls `visit` with the position and samples of each row, and returns what follows the pass.
fn unfilter_pass(
  stored: [u8],
  header: Header,
  pass: Pass,
  visit: fn(Size, [u8]) fails Problem,
) -> [u8] {
  row_size = header.row_size(pass.width)
  end = (1 + row_size) * pass.height
  var row = List.filled(row_size, u8(0)), above = List.filled(row_size, u8(0))
  for i, line in stored[..end].chunks(1 + row_size) {
    filter = Filter.all.get(line[0]) else fail Problem.bad_pixels
    row.copy_from(line[1..])
    filters.undo(filter, edit row, above, header.stride())
    visit(pass.top + i * pass.step_y, row)
    swap(edit row, edit above)
  }

  stored[end..]
}

fn spread(pixels: [Pixel], pass: Pass, edit row: [Pixel]) {
  if pass.step_x == 1 { return row.copy_from(pixels) }
  for i, pixel in pixels { row[pass.left + i * pass.step_x] = pixel }
}

fn blank_rows(width: Size, height: Size) -> Rows {
  List.filled(height, List.filled(width, Pixel(0)))
}

pub fn Scan.encode(self) -> List<u8> {
  var file = copy chunks.signature[..]
  chunks.append(edit file, "IHDR", @header.bytes())
  for detail in @details { chunks.append(edit file, detail.name, detail.body) }
  for part in @compress_pixels().chunks(written_chunk_size) {
    chunks.append(edit file, "IDAT", part)
  }

  chunks.append(edit file, "IEND", [])
  file
}

// Every row gets Paeth's filter, which suits both grain and flat paper.
fn Scan.compress_pixels(self) -> List<u8> {
  row_size = @header.row_size(@header.width)
  var row = List.filled(row_size, u8(0)), above = List.filled(row_size, u8(0))
  var line = List.filled(1 + row_size, u8(Int(Filter.paeth))), stored = List<u8>()
  for y, pixels in @picture.rows {
    samples.pack(pixels, @fine[y], @header, edit row)
    filters.apply_paeth(row, above, @header.stride(), edit line[1..])
    stored.extend(line)
    swap(edit row, edit above)
  }

  gzip.compress(stored, :zlib, :fast)
}
