// Builds PNG files for tests, without the encoder's help.
import gzip
import ../picture { Picture }
import ./chunks

pub data Parts {
  width: u32,
  height: u32 = 1,
  depth: u8 = 8,
  color_type: u8 = 2,
  interlace: u8 = 0,
  others: List<(Text, List<u8>)> = [],
  stored: List<u8>,  // each row's filter and samples
}

pub fn Parts.file(self) -> List<u8> {
  var file = copy chunks.signature[..], header = List<u8>()
  header.put_be32(@width)
  header.put_be32(@height)
  header.extend([@depth, @color_type, 0, 0, @interlace])
  chunks.append(edit file, "IHDR", header)
  for (name, body) in @others { chunks.append(edit file, name, body) }
  for part in gzip.compress(@stored, :zlib).chunks(10) { chunks.append(edit file, "IDAT", part) }
  chunks.append(edit file, "IEND", [])
  file
}

pub fn png_of(picture: Picture) -> List<u8> {
  var stored = List<u8>()
  for row in picture.rows {
    stored.push(0)
    for pixel in row { stored.put_le32(pixel) }
  }

  Parts { width: u32(picture.width), height: u32(picture.height()), color_type: 6, stored }.file()
}
