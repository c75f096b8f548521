import ../picture { Picture }
import ./files { Parts, Side, any_scan, read_from }

fn picture_in(file: [u8]) -> Picture {
  var bands = Bands.open((at, edit into) => read_from(file, at, edit into))
  var rows = List<List<Pixel>>()
  while bands.next((at, edit into) => read_from(file, at, edit into)) {
    for y in bands.top..bands.bottom { rows.push(bands.row(y).list()) }
    bands.release()
  }

  Picture { width: bands.header.width, rows }
}

test "reads the same pixels as the plain reader" (
  width: Side,
  height: Side,
  has_alpha: Bool,
  seed: u64,
) {
  file = any_scan(width, height, has_alpha, seed).file()
  expect picture_in(file) == png.decode(file).picture
}

test "reads a scan that's larger than its buffers" {
  file = any_scan(700, 150, false, 1).file()
  expect picture_in(file) == png.decode(file).picture
}

test "refuses a file that's cut short or has a flipped bit" {
  var file =
    Parts { ..any_scan(3, 2, false, 1), others: [("pHYs", [1])], trailing: [("tEXt", [2])] }.file()
  expect picture_in(file).width == 3
  for at in 0..file.size {
    expect picture_in(file[..at]) fails _
    file[at] ^= 4
    expect picture_in(file) fails _
    file[at] ^= 4
  }
}

test "leaves any file that's unusual or contradicts itself to the plain reader" {
  good = Parts { width: 1, stored: [0, 1, 2, 3] }
  parts = each(
    Parts { ..good, stored: [0, 1, 2] },
    Parts { ..good, stored: [0, 1, 2, 3, 4] },
    Parts { ..good, stored: [5, 1, 2, 3] },
    Parts { ..good, interlace: 1 },
    Parts { ..good, width: 0x7fff_ffff },
    Parts { ..good, height: 0x7fff_ffff },
    Parts { ..good, width: 3, color_type: 0 },
    Parts { ..good, others: [("NEWS", [])] },
    Parts { ..good, others: [("tRNS", [0, 1, 0, 2, 0, 3])] },
    Parts { ..good, trailing: [("tRNS", [0, 1, 0, 2, 0, 3])] },
    Parts { ..good, trailing: [("IDAT", [0])] },
  )

  expect picture_in(parts.file()) fails _
}
