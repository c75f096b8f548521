// The IHDR chunk, which says how a file's pixels are laid out.
import ./filters { Stride }
import ./problem { Problem }

must not panic

pub type Side = Int where 1 <= it < 1 << 31

pub table ColorType | code: u8 | channels: u8 {
  rgb               | 2        | 3
  rgba              | 6        | 4
}

pub data Header { width: Side, height: Side, color_type: ColorType }

pub fn Header.parse(body: [u8]) -> Header {
  if body.size != 13 { fail Problem.bad_header }
  width = Side.of(body.load_be32(0)) else fail Problem.bad_header
  height = Side.of(body.load_be32(4)) else fail Problem.bad_header
  [8, code, 0, 0, 0] = body[8..] else fail Problem.unsupported
  color_type = ColorType.all.first_where(known => known.code == code) else fail Problem.unsupported
  Header { width, height, color_type }
}

pub fn Header.bytes(self) -> List<u8> {
  var body = List<u8>()
  body.put_be32(u32(@width))
  body.put_be32(u32(@height))
  body.extend([8, @color_type.code, 0, 0, 0])
  body
}

pub fn Header.row_size(self, pixel_count: Side) -> Size { pixel_count * @color_type.channels }
pub fn Header.stride(self) -> Stride { @row_size(1) }
