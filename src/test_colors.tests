// The colors that the tests paint with.
import ./color { Color }
import ./picture { Picture }

pub const red = Color(192, 48, 42)
pub const yellow = Color(232, 184, 32)
pub const blue = Color(40, 80, 180)
pub const brown = Color(110, 79, 64)
pub const gray = Color(128, 128, 130)
pub const skin = Color(240, 200, 170)
pub const paper = Color(250, 243, 225)
pub const ink = Color(42, 30, 28)
pub const black = Color(0, 0, 0)
pub const white = Color(255, 255, 255)

// Takes a color as a recipe writes it, such as 0xc0302a.
pub fn hex(levels: u32) -> Color {
  Color(u8(levels >> 16), u8.wrap(levels >> 8), u8.wrap(levels))
}

// Mixes `percent` of the first color with the rest of the second.
pub fn mix(first: Color, second: Color, percent: Int) -> Color {
  Color(
    mix_level(first.red, second.red, percent),
    mix_level(first.green, second.green, percent),
    mix_level(first.blue, second.blue, percent),
  )
}

fn mix_level(first: Int, second: Int, percent: Int) -> u8 {
  u8((first * percent + second * (100 - percent) + 50) / 100)
}

// Makes a picture with a pixel for each letter.
pub fn drawn(lines: [Text]) -> Picture {
  rows = lines.map(line => line.bytes.map(letter => color_of(letter).pixel()))
  Picture { width: lines[0].size, rows }
}

table color_of(letter: u8) -> Color {
  'r'  => red
  'y'  => yellow
  'b'  => blue
  '#'  => ink
  else => paper
}
