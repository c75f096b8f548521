// Ramps, which are the soft edges that a paint is measured by. Floats are only used to set them up,
// and never for a pixel.
import ./color { Color }
import ./geometry { Vector }

// How much of a paint a color holds. The paint's first dab has `full_strength`, a shadow or a wash
// has less, and a thick stroke may have a little more.
pub type Strength = Int where 0 <= it <= max_strength

pub const full_strength = 256
pub const max_strength = 320

// A strength that rises evenly along one direction of the RGB cube. The fields are in 256ths, and
// their ranges keep the sum within a 32-bit lane.
pub data Ramp { red: Slope, green: Slope, blue: Slope, offset: Offset }
pub type Slope = i32 where -(1 << 19) <= it <= 1 << 19
pub type Offset = i32 where -(1 << 30) <= it <= 1 << 30

// The ramp's height at a color, before it's rounded down from 256ths.
pub spec fn Ramp.sum_at(self, color: Color) -> Int {
  @red * color.red + @green * color.green + @blue * color.blue + @offset
}

pub spec fn all_reach(ramps: [Ramp], color: Color, strength: Int) -> Bool {
  every ramp in ramps { ramp.sum_at(color) >= 256 * strength }
}

pub fn Ramp.height_at(self, color: Color) -> Int {
  claim result == @sum_at(color) >> 8

  sum: Int = @red * color.red + @green * color.green + @blue * color.blue + @offset
  sum >> 8
}

// Going from the dab in this direction, the ramp is full at `reach`, and zero at twice as far.
pub fn fade_toward(dab: Color, direction: Vector, reach: F64) -> Ramp {
  claim result.sum_at(dab) >= 256 * full_strength

  ramp_through(dab, 2.0, direction.scale(-1.0 / reach))
}

// Returns the ramp with this height at the dab, where 1 is full strength.
pub fn ramp_through(dab: Color, height: F64, gradient: Vector) -> Ramp {
  claim result.sum_at(dab) == to_fixed(height)
  claim height < 1.0 or result.sum_at(dab) >= 256 * full_strength

  (red, green, blue) = (to_fixed(gradient.x), to_fixed(gradient.y), to_fixed(gradient.z))
  offset = to_fixed(height) - (red * dab.red + green * dab.green + blue * dab.blue)
  Ramp { red, green, blue, offset }
}

fn to_fixed(strength: F64) -> i32 {
  claim strength < 1.0 or result >= 256 * full_strength

  i32((strength * F64(full_strength * 256)).round().to_int() else panic("a ramp is finite"))
}
