// The IHDR chunk, which says how a file's pixels are laid out.
import ./filters { Stride }
import ./problem { Problem }

must not panic

pub type Side = Int where 1 <= it < 1 << 31

// The number of bits in a sample.
pub type Depth = Int where 1 <= it <= 16

pub table ColorType | code: u8 | channels: u8 | is_gray: Bool | has_alpha: Bool {
  gray              | 0        | 1            | true          | false
  rgb               | 2        | 3            | false         | false
  indexed           | 3        | 1            | false         | false
  gray_alpha        | 4        | 2            | true          | true
  rgba              | 6        | 4            | false         | true
}

table is_allowed(color_type: ColorType, depth: u8) -> Bool {
  :gray or :indexed | 1 or 2 or 4 => true
  :indexed          | 16          => false
  _                 | 8 or 16     => true
  _                 | _           => false
}

pub data Header {
  width: Side,
  height: Side,
  depth: Depth,
  color_type: ColorType,
  is_interlaced: Bool,
}

pub fn Header.parse(body: [u8]) -> Header {
  if body.size != 13 { fail Problem.bad_header }
  width = Side.of(body.load_be32(0)) else fail Problem.bad_header
  height = Side.of(body.load_be32(4)) else fail Problem.bad_header
  [depth, code, 0, 0, interlace] = body[8..] else fail Problem.unsupported
  if interlace > 1 { fail Problem.unsupported }
  color_type = ColorType.all.first_where(known => known.code == code) else fail Problem.bad_header
  if not is_allowed(color_type, depth) { fail Problem.bad_header }
  Header { width, height, depth, color_type, is_interlaced: interlace == 1 }
}

pub fn Header.bytes(self) -> List<u8> {
  claim if is_allowed(@color_type, u8(@depth)) { Header.parse(result) == self }

  var body = List<u8>()
  body.put_be32(u32(@width))
  body.put_be32(u32(@height))
  body.extend([u8(@depth), @color_type.code, 0, 0, u8(Int(@is_interlaced))])
  body
}

pub fn Header.row_size(self, pixel_count: Side) -> Size {
  (pixel_count * @color_type.channels * @depth).ceil_div(8)
}

pub fn Header.stride(self) -> Stride { @row_size(1) }
pub fn Header.is_deep(self) -> Bool { @depth == 16 }

// The rows of a pass fill every `step_x`th column from `left`, and every `step_y`th row from `top`.
pub data Pass { left: Size, top: Size, step_x: Size, step_y: Size, width: Side, height: Side }

type Step = Int where 1 <= it <= 8
type Lattice = (u8, u8, Step, Step)

const one_pass: List<Lattice> = [(0, 0, 1, 1)]

const seven_passes: List<Lattice> = [
  (0, 0, 8, 8),
  (4, 0, 8, 8),
  (0, 4, 4, 8),
  (2, 0, 4, 4),
  (0, 2, 2, 4),
  (1, 0, 2, 2),
  (0, 1, 1, 2),
]

// A pass that would have no pixels isn't stored.
pub fn Header.passes(self) -> List<Pass> {
  lattices = if @is_interlaced { seven_passes } else { one_pass }
  lattices.filter_map(((left, top, step_x, step_y)) => {
    width = try Side.of((@width - left).ceil_div(step_x))
    height = try Side.of((@height - top).ceil_div(step_y))
    Pass { left, top, step_x, step_y, width, height }
  })
}
