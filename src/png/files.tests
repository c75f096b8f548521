// Builds PNG files for tests, without the encoder's help.
import gzip
import random
import ../picture { Picture }
import ./chunks

pub data Parts {
  width: u32,
  height: u32 = 1,
  depth: u8 = 8,
  color_type: u8 = 2,
  interlace: u8 = 0,
  others: List<(Text, List<u8>)> = [],
  trailing: List<(Text, List<u8>)> = [],
  stored: List<u8>,  // each row's filter and samples
}

pub fn Parts.file(self) -> List<u8> {
  var file = copy chunks.signature[..], header = List<u8>()
  header.put_be32(@width)
  header.put_be32(@height)
  header.extend([@depth, @color_type, 0, 0, @interlace])
  chunks.append(edit file, "IHDR", header)
  for (name, body) in @others { chunks.append(edit file, name, body) }
  for part in gzip.compress(@stored, :zlib).chunks(10) { chunks.append(edit file, "IDAT", part) }
  for (name, body) in @trailing { chunks.append(edit file, name, body) }
  chunks.append(edit file, "IEND", [])
  file
}

pub fn png_of(picture: Picture) -> List<u8> {
  var stored = List<u8>()
  for row in picture.rows {
    stored.push(0)
    for pixel in row { stored.put_le32(pixel) }
  }

  Parts { width: u32(picture.width), height: u32(picture.height()), color_type: 6, stored }.file()
}

pub type Side = Int where 1 <= it <= 50

// Each row has any filter, and small differences, like a scan's grain.
pub fn any_scan(width: Size, height: Size, has_alpha: Bool, seed: u64) -> Parts {
  var rng = random.new(seed), stored = List<u8>()
  for _ in 0..height {
    stored.push(u8(rng.below(5)))
    for _ in 0..width * (3 + Int(has_alpha)) {
      stored.push(u8.wrap(rng.below(if rng.below(30) == 0 { 256 } else { 7 }) - 3))
    }
  }

  Parts {
    width: u32(width),
    height: u32(height),
    color_type: if has_alpha { 6 } else { 2 },
    stored,
  }
}

// Reads a file that's in memory as if it were on a disk.
pub fn read_from(file: [u8], at: Size, edit into: [u8]) -> Size {
  piece = file[at..].first_items(into.size)
  into[..piece.size].copy_from(piece)
  piece.size
}
