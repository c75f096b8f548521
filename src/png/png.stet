// Reads a scan from a PNG file, and writes it back without losing anything from its pixels.
import gzip
import ../color { Pixel }
import ../picture { Picture }
import ./chunks { Chunk }
import ./filters { Filter }
import ./header { Header }
import ./problem { Problem }
import ./samples

pub type Scan { pub picture: Picture, header: Header, details: List<Detail> }

// A chunk that's passed on to the new page, such as its resolution or its color profile.
type Detail { name: List<u8>, body: List<u8> }

// The standard doesn't mark these as safe to copy, but recoloring leaves them true.
const color_space_chunks: List<Text> = ["iCCP", "sRGB", "gAMA", "cHRM", "cICP"]

const written_chunk_size = 1 << 20

pub fn decode(file: [u8]) -> Scan {
  all = chunks.split(file)
  if all.is_empty() or all[0].name != "IHDR" { fail Problem.bad_header }
  header = Header.parse(all[0].body)

  var compressed = List<u8>(), details = List<Detail>()
  for chunk in all[1..] {
    if chunk.name == "IDAT" {
      compressed.extend(chunk.body)
    } else if chunk.is_critical() {
      fail Problem.unsupported
    } else if is_passed_on(chunk) {
      details.push(Detail { name: chunk.name, body: chunk.body })
    }
  }

  Scan { picture: read_pixels(compressed, header), header, details }
}

fn is_passed_on(chunk: Chunk) -> Bool {
  chunk.is_safe_to_copy() or color_space_chunks.any(name => name.bytes == chunk.name)
}

fn read_pixels(compressed: [u8], header: Header) -> Picture {
  row_size = header.row_size(header.width)
  size = Size.of(i128(1 + row_size) * header.height) else fail Problem.bad_pixels
  stored = gzip.decompress(compressed, size, :zlib) catch _ { fail Problem.bad_pixels }
  if stored.size != size { fail Problem.bad_pixels }

  var rows = List<List<Pixel>>()
  var row = List.filled(row_size, u8(0)), above = List.filled(row_size, u8(0))
  for line in stored.chunks(1 + row_size) {
    filter = Filter.all.get(line[0]) else fail Problem.bad_pixels
    row.copy_from(line[1..])
    filters.undo(filter, edit row, above, header.stride())
    var pixels = List.filled(header.width, Pixel(0))
    samples.unpack(row, header, edit pixels)
    rows.push(pixels)
    swap(edit row, edit above)
  }

  Picture { width: header.width, rows }
}

pub fn Scan.encode(self) -> List<u8> {
  var file = copy chunks.signature[..]
  chunks.append(edit file, "IHDR", @header.bytes())
  for detail in @details { chunks.append(edit file, detail.name, detail.body) }
  for part in @compress_pixels().chunks(written_chunk_size) {
    chunks.append(edit file, "IDAT", part)
  }

  chunks.append(edit file, "IEND", [])
  file
}

// Every row gets Paeth's filter, which suits both grain and flat paper.
fn Scan.compress_pixels(self) -> List<u8> {
  row_size = @header.row_size(@header.width)
  var row = List.filled(row_size, u8(0)), above = List.filled(row_size, u8(0))
  var line = List.filled(1 + row_size, u8(Int(Filter.paeth))), stored = List<u8>()
  for pixels in @picture.rows {
    samples.pack(pixels, @header, edit row)
    filters.apply_paeth(row, above, @header.stride(), edit line[1..])
    stored.extend(line)
    swap(edit row, edit above)
  }

  gzip.compress(stored, :zlib, :fast)
}
