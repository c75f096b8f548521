// Colors as points of the RGB cube, with the grays on its diagonal from black to white.
import vectors { Vec3, vec3 }
import ./color { Color }

pub type Vector = Vec3<F64>

pub const lighter: Vector = vec3(1.0, 1.0, 1.0).normalize_or_zero()
pub const warmer: Vector = vec3(1.0, 0.0, -1.0).normalize_or_zero()

// A dab that's nearer to gray than this is faint, and scanner noise has a large say in its hue.
const min_vivid_chroma = 26.0

pub fn position(color: Color) -> Vector { vec3(F64(color.red), F64(color.green), F64(color.blue)) }

pub fn mean_level(color: Color) -> F64 { F64(Int(color.red) + color.green + color.blue) / 3.0 }

// Returns the step to this color from the gray that's just as light. Its length is the chroma.
pub fn tint_of(color: Color) -> Vector {
  // This is exact for a gray, so rounding can't give it a hue.
  level = mean_level(color)
  position(color) - vec3(level, level, level)
}

// The direction of the color's tint, or zero for a pure gray.
pub fn hue_of(color: Color) -> Vector { tint_of(color).normalize_or_zero() }

pub fn is_faint(color: Color) -> Bool { tint_of(color).length() < min_vivid_chroma }

pub fn is_warm(color: Color) -> Bool { hue_of(color).dot(warmer) > 0.0 }
