import ./files { Parts, png_of }

// Also checks that the same pixels come back once the scan has been written.
fn pixels_in(parts: Parts) -> List<List<Pixel>> {
  scan = decode(parts.file())
  expect decode(scan.encode()).picture == scan.picture
  scan.picture.rows
}

test "reads filtered rows of RGB" {
  parts = Parts { width: 2, height: 2, stored: [1, 1, 2, 3, 1, 1, 1, 2, 16, 16, 16, 32, 32, 32] }
  expect pixels_in(parts) == [[0xff03_0201, 0xff04_0302], [0xff13_1211, 0xff24_2322]]
}

test "reads grays of every depth, with or without alpha" {
  gray = Parts { width: 2, color_type: 0, stored: [0, 0x55, 0xff] }
  expect pixels_in(gray) == [[0xff55_5555, 0xffff_ffff]]
  expect pixels_in(Parts { ..gray, depth: 4, stored: [0, 0x5f] }) == pixels_in(gray)
  expect pixels_in(Parts { ..gray, depth: 2, stored: [0, 0b01_11_0000] }) == pixels_in(gray)
  expect pixels_in(Parts { ..gray, depth: 1, stored: [0, 0x40] }) == [[0xff00_0000, 0xffff_ffff]]
  expect pixels_in(Parts { width: 1, color_type: 4, stored: [0, 7, 9] }) == [[0x0907_0707]]
}

test "reads a palette, and refuses an index that isn't in it" {
  others: List<(Text, List<u8>)> = [("PLTE", [1, 2, 3, 4, 5, 6]), ("tRNS", [9])]
  indexed = Parts { width: 2, depth: 4, color_type: 3, others, stored: [0, 0x10] }
  expect pixels_in(indexed) == [[0xff06_0504, 0x0903_0201]]
  expect decode(Parts { ..indexed, stored: [0, 0x12] }.file()) fails Problem.bad_pixels
}

test "a transparent color stays transparent" {
  keyed = Parts { width: 2, others: [("tRNS", [0, 1, 0, 2, 0, 3])], stored: [0, 1, 2, 3, 1, 2, 4] }
  expect pixels_in(keyed) == [[0x0003_0201, 0xff04_0201]]
}

test "a 16-bit scan keeps its low bytes" {
  deep = Parts { width: 2, depth: 16, stored: [0, 1, 2, 3, 4, 5, 6, 7, 8, 9, 10, 11, 12] }
  expect pixels_in(deep) == [[0xff05_0301, 0xff0b_0907]]
  expect decode(decode(deep.file()).encode()).fine == [[0xff06_0402, 0xff0c_0a08]]
}

test "a 16-bit scan keeps the low bytes of its alpha" {
  deep = Parts { width: 1, depth: 16, color_type: 6, stored: [0, 1, 2, 3, 4, 5, 6, 7, 8] }
  expect pixels_in(deep) == [[0x0705_0301]]
  expect decode(decode(deep.file()).encode()).fine == [[0x0806_0402]]
}

// The standard's picture of which pass each pixel is in.
const adam7: List<Text> = [
  "16462646", "77777777", "56565656", "77777777", "36463646", "77777777", "56565656", "77777777",
]

test "each pass of an interlaced file fills its own pixels" {
  (width, height) = (each(1, 5, 8, 15), each(1, 5, 8, 17))
  var stored = List<u8>()
  for pass in "1234567".bytes {
    for y in 0..height {
      columns = List.filled_by(width, x => x).filter(x => adam7[y % 8][x % 8] == pass)
      if not columns.is_empty() { stored.extend([u8(0)] + columns.map(x => u8(y * width + x))) }
    }
  }

  rows =
    pixels_in(Parts { width: u32(width), height: u32(height), color_type: 0, interlace: 1, stored })
  expect rows.flat_map(row => row.map(pixel => u8.wrap(pixel)))
    == List.filled_by(width * height, i => u8(i))
}

test "reads an interlaced file, two of whose passes are empty" {
  gray = Parts { width: 3, height: 3, color_type: 0, stored: [0, 1, 2, 3, 0, 4, 5, 6, 0, 7, 8, 9] }
  interlaced = Parts { ..gray, interlace: 1, stored: [0, 1, 0, 3, 0, 7, 9, 2, 2, 2, 6, 0, 4, 5, 6] }
  expect pixels_in(interlaced) == pixels_in(gray)
}

type Small = u8 where it <= 8

test "whatever a header says, a file is either refused or survives being written" (
  width: Small,
  height: Small,
  depth_bits: Small,
  color_type: Small,
  level: Small,
  is_interlaced: Bool,
) {
  depth = u8(1) << (depth_bits % 5)
  interlace = u8(Int(is_interlaced))
  for size in 0..40 {
    file =
      Parts { width, height, depth, color_type, interlace, stored: List.filled(size, level) }.file()
    scan = decode(file) catch _ { continue }
    expect decode(scan.encode()) == scan
  }
}

test "any pixels survive being written" (first: Pixel, rest: List<Pixel>) {
  row = [first] + rest
  picture = Picture { width: row.size, rows: [row, row.reversed(), row] }
  expect decode(decode(png_of(picture)).encode()).picture == picture
}

fn chunk_names(file: [u8]) -> Text {
  chunks.split(file).map(chunk => chunk.name.utf8_lossy()).join(" ")
}

test "the resolution and the color profile are passed on, and a stale histogram isn't" {
  others: List<(Text, List<u8>)> = [("iCCP", [1]), ("hIST", [2]), ("pHYs", [3, 4])]
  written = decode(Parts { width: 1, others, stored: [0, 1, 2, 3] }.file()).encode()
  expect chunk_names(written) == "IHDR iCCP pHYs IDAT"
  expect chunks.split(written)[2].body == [3, 4]

  gray = Parts { width: 1, color_type: 0, others, stored: [0, 1] }
  expect chunk_names(decode(gray.file()).encode()) == "IHDR pHYs IDAT"
}

test "a file that contradicts itself is refused" {
  good = Parts { width: 1, stored: [0, 1, 2, 3] }
  expect decode(Parts { ..good, width: 0 }.file()) fails Problem.bad_header
  expect decode(Parts { ..good, depth: 4 }.file()) fails Problem.bad_header
  expect decode(Parts { ..good, stored: [0, 1, 2] }.file()) fails Problem.bad_pixels
  expect decode(Parts { ..good, stored: [0, 1, 2, 3, 4] }.file()) fails Problem.bad_pixels
  expect decode(Parts { ..good, stored: [5, 1, 2, 3] }.file()) fails Problem.bad_pixels
  expect decode(Parts { ..good, others: [("NEWS", [])] }.file()) fails Problem.unsupported
  expect decode(Parts { ..good, interlace: 2 }.file()) fails Problem.unsupported
}

test "a huge size in the header takes no memory" {
  side = each(u32(1_000_000), 0x7fff_ffff)
  expect decode(Parts { width: side, height: side, stored: [0] }.file()) fails Problem.bad_pixels
}
