import ./files { Parts, png_of }

// Also checks that the same pixels come back once the scan has been written.
fn pixels_in(parts: Parts) -> List<List<Pixel>> {
  scan = decode(parts.file())
  expect decode(scan.encode()).picture == scan.picture
  scan.picture.rows
}

test "reads filtered rows of RGB" {
  parts = Parts { width: 2, height: 2, stored: [1, 1, 2, 3, 1, 1, 1, 2, 16, 16, 16, 32, 32, 32] }
  expect pixels_in(parts) == [[0xff03_0201, 0xff04_0302], [0xff13_1211, 0xff24_2322]]
}

test "any pixels survive being written" (first: Pixel, rest: List<Pixel>) {
  row = [first] + rest
  picture = Picture { width: row.size, rows: [row, row.reversed(), row] }
  expect decode(decode(png_of(picture)).encode()).picture == picture
}

fn chunk_names(file: [u8]) -> Text {
  chunks.split(file).map(chunk => chunk.name.utf8_lossy()).join(" ")
}

test "the resolution and the color profile are passed on, and a stale histogram isn't" {
  others: List<(Text, List<u8>)> = [("iCCP", [1]), ("hIST", [2]), ("pHYs", [3, 4])]
  written = decode(Parts { width: 1, others, stored: [0, 1, 2, 3] }.file()).encode()
  expect chunk_names(written) == "IHDR iCCP pHYs IDAT"
  expect chunks.split(written)[2].body == [3, 4]
}

test "a file that contradicts itself is refused" {
  good = Parts { width: 1, stored: [0, 1, 2, 3] }
  expect decode(Parts { ..good, width: 0 }.file()) fails Problem.bad_header
  expect decode(Parts { ..good, stored: [0, 1, 2] }.file()) fails Problem.bad_pixels
  expect decode(Parts { ..good, stored: [0, 1, 2, 3, 4] }.file()) fails Problem.bad_pixels
  expect decode(Parts { ..good, stored: [5, 1, 2, 3] }.file()) fails Problem.bad_pixels
  expect decode(Parts { ..good, others: [("NEWS", [])] }.file()) fails Problem.unsupported
}

test "a huge size in the header takes no memory" {
  side = each(u32(1_000_000), 0x7fff_ffff)
  expect decode(Parts { width: side, height: side, stored: [0] }.file()) fails Problem.bad_pixels
}
