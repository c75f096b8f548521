// Ink, paper and pure grays, which a change leaves alone however like its paint they are.
//
// A change is kept off them in two ways, and needs both:
// - A Clearance keeps README.md's promise, for just the colors that it calls ink and paper. It goes
//   by whole levels, so that it can be proved, and only a paint that isn't exempt has one.
// - Real ink and paper stray outside those limits, as brownish ink and the darker grain of cream
//   paper do. So the fences also keep away from what's likely to be ink or paper, even for an
//   exempt paint. That can't be promised, since a fence has to make room for its own dab.
import ./color { Color }
import ./geometry { lighter, position, tint_of }
import ./ramp { full_strength }

pub spec fn is_ink(color: Color) -> Bool {
  color.red <= 56 and color.green <= 56 and color.blue <= 56 and are_levels_within(color, 10)
}

pub spec fn is_paper(color: Color) -> Bool {
  color.red >= 224 and color.green >= 224 and color.blue >= 208
}

pub spec fn is_pure_gray(color: Color) -> Bool { are_levels_within(color, 0) }

// A black, gray or white paint can't be told from them.
pub spec fn is_exempt(first_dab: Color) -> Bool {
  is_paper(first_dab) or are_levels_within(first_dab, 16)
}

spec fn are_levels_within(color: Color, limit: Int) -> Bool {
  (Int(color.red) - color.green).abs() <= limit
    and (Int(color.green) - color.blue).abs() <= limit
    and (Int(color.blue) - color.red).abs() <= limit
}

pub const max_ink_level = 56
pub const max_ink_spread = 10
pub const min_paper = Color(224, 224, 208)
const max_exempt_spread = 16

// A change fades out over this many levels, or fewer if its first dab is nearer than that.
const fade_width = 12

// The strength that each level of distance from ink, or from paper, allows.
pub data Clearance { from_ink: Rate, from_paper: Rate }
pub type Rate = i32 where 1 <= it <= full_strength

// An exempt paint has none.
pub fn Clearance.of(first_dab: Color) -> Clearance? {
  claim (result is none) == is_exempt(first_dab)
  claim if result is some(clearance) { clearance.limit_at(first_dab) >= full_strength }

  if levels_from_paper(first_dab) == 0 or spread_of(first_dab) <= max_exempt_spread { return none }
  Clearance {
    from_ink: rate_within(levels_from_ink(first_dab)),
    from_paper: rate_within(levels_from_paper(first_dab)),
  }
}

fn rate_within(levels: Int) -> Rate {
  require levels > 0
  claim result * levels >= full_strength

  i32(full_strength.ceil_div(min(levels, fade_width)))
}

pub fn Clearance.limit_at(self, color: Color) -> Size {
  claim (result == 0) == (is_ink(color) or is_paper(color) or is_pure_gray(color))

  // A paint's fences fade out on the way to gray, so that needs no fade here.
  if spread_of(color) == 0 { return 0 }
  min(@from_ink * levels_from_ink(color), @from_paper * levels_from_paper(color))
}

pub fn levels_from_ink(color: Color) -> u8 {
  u8(max(max(highest_level(color) - max_ink_level, spread_of(color) - max_ink_spread), 0))
}

pub fn levels_from_paper(color: Color) -> u8 {
  red: Int = min_paper.red - color.red
  green: Int = min_paper.green - color.green
  blue: Int = min_paper.blue - color.blue
  u8(max(max(red, green), max(blue, 0)))
}

fn highest_level(color: Color) -> Int { max(color.red, max(color.green, color.blue)) }

fn spread_of(color: Color) -> Int {
  highest_level(color) - min(color.red, min(color.green, color.blue))
}

// Black ink may be this far from gray, and isn't paint.
pub const likely_ink_chroma = 14.0

// Cream paper may have a paint's hue, but even its grain is likely to be lighter than this.
const darkest_likely_paper = Color(226, 226, 226)

// How much of its tint a nearly gray dab can lose before it's likely to be ink.
pub fn to_likely_ink(dab: Color) -> F64 {
  chroma = tint_of(dab).length()
  chroma - max(chroma, likely_ink_chroma) / 2.0
}

// How much lighter a dab can get before it's likely to be paper.
pub fn to_likely_paper(dab: Color) -> F64 {
  (position(darkest_likely_paper) - position(dab)).dot(lighter)
}
