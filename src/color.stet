// Colors, and the packed pixels that pictures are made of.

pub data Color { red: u8, green: u8, blue: u8 }

// Red is in the lowest byte, followed by green, blue and alpha, so a pixel fills one vector lane.
pub type Pixel = u32

pub fn Color.new(red: u8, green: u8, blue: u8) -> Color { Color { red, green, blue } }

pub fn Color.of_pixel(pixel: Pixel) -> Color {
  Color(u8.wrap(pixel), u8.wrap(pixel >> 8), u8.wrap(pixel >> 16))
}

pub fn alpha_of(pixel: Pixel) -> u8 { u8(pixel >> 24) }

pub fn Color.pixel(self, alpha: u8 = 255) -> Pixel {
  claim Color.of_pixel(result) == self and alpha_of(result) == alpha by bits

  u32(@red) | (u32(@green) << 8) | (u32(@blue) << 16) | (u32(alpha) << 24)
}

pub const max_squared_distance = 3 * 255 * 255
pub type SquaredDistance = Int where 0 <= it <= max_squared_distance

pub fn Color.squared_distance(self, other: Color) -> SquaredDistance {
  claim result
    == square(@red - other.red) + square(@green - other.green) + square(@blue - other.blue)
  claim (result == 0) == (self == other)

  red: Int = @red - other.red
  green: Int = @green - other.green
  blue: Int = @blue - other.blue
  red * red + green * green + blue * blue
}

spec fn square(n: Int) -> Int { n * n }

pub Color is Shown {
  fn text(self) -> Text { "#{@red.hex(2)}{@green.hex(2)}{@blue.hex(2)}" }
}

expect Color(1, 2, 3).pixel() == 0xff03_0201
expect "{Color(192, 48, 10)}" == "#c0300a"
