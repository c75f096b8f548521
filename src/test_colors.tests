// The colors that the tests paint with.
import ./color { Color }
import ./picture { Picture }

pub const red = Color(192, 48, 42)
pub const yellow = Color(232, 184, 32)
pub const blue = Color(40, 80, 180)
pub const brown = Color(110, 79, 64)
pub const gray = Color(128, 128, 130)
pub const skin = Color(240, 200, 170)
pub const paper = Color(250, 243, 225)
pub const ink = Color(42, 30, 28)
pub const black = Color(0, 0, 0)
pub const white = Color(255, 255, 255)

// Takes a color as a recipe writes it, such as 0xc0302a.
pub fn hex(levels: u32) -> Color {
  Color(u8(levels >> 16), u8.wrap(levels >> 8), u8.wrap(levels))
}

// Mixes `percent` of the first color with the rest of the second.
pub fn mix(first: Color, second: Color, percent: Int) -> Color {
  Color(
    mix_level(first.red, second.red, percent),
    mix_level(first.green, second.green, percent),
    mix_level(first.blue, second.blue, percent),
  )
}

fn mix_level(first: Int, second: Int, percent: Int) -> u8 {
  u8((first * percent + second * (100 - percent) + 50) / 100)
}

// Makes a picture with a pixel for each letter.
pub fn drawn(lines: [Text]) -> Picture {
  rows = lines.map(line => line.bytes.map(letter => color_of(letter).pixel()))
  Picture { width: lines[0].size, rows }
}

table color_of(letter: u8) -> Color {
  'r'  => red
  'y'  => yellow
  'b'  => blue
  '#'  => ink
  else => paper
}

pub fn lightened(color: Color, levels: Int) -> Color {
  Color(u8(color.red + levels), u8(color.green + levels), u8(color.blue + levels))
}

pub fn total_of(color: Color) -> Int { Int(color.red) + color.green + color.blue }

// The most that any level differs.
pub fn gap(a: Color, b: Color) -> Int {
  max((Int(a.red) - b.red).abs(), max((Int(a.green) - b.green).abs(), (Int(a.blue) - b.blue).abs()))
}

// In degrees around the color wheel. A pure gray has none.
pub fn wheel_hue(r: Int, g: Int, b: Int) -> F64? {
  if r == g and g == b { return none }
  (F64(g - b) * F64(3).sqrt()).atan2(F64(2 * r - g - b)).to_degrees()
}

// The noise may take a level past 0 or 255, since a scanner clips it there. It's tried in halves,
// since near gray a whole level can step right over a narrow range of hues.
pub fn is_hue_within(color: Color, dab: Color, degrees: Int, noise: Size = 0) -> Bool {
  from = wheel_hue(dab.red, dab.green, dab.blue) else return false
  for r in 2 * (color.red - noise)..=2 * (color.red + noise) {
    for g in 2 * (color.green - noise)..=2 * (color.green + noise) {
      for b in 2 * (color.blue - noise)..=2 * (color.blue + noise) {
        to = wheel_hue(r, g, b) else continue
        if min((to - from).abs(), 360.0 - (to - from).abs()) <= F64(degrees) { return true }
      }
    }
  }

  false
}
