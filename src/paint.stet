// Turns a few dabs into a measure of how strongly any color belongs to their paint.
import vectors { Vec3 }
import ./color { Color }
import ./fences { fence_around }
import ./geometry { Vector, hue_of, is_faint, lighter, mean_level, position, tint_of }
import ./ink_and_paper { Clearance, is_exempt }
import ./kind { Kind }
import ./plain
import ./ramp { Ramp, all_reach, full_strength, max_strength, ramp_through }
import ./wedge { Tolerance }

part folds

// One color of a paint, which is a dab's or lies between two. Any other color is as much like it as
// the lowest ramp of its fence says.
pub data Swatch { color: Color, fence: List<Ramp> }
pub type Swatches = List<Swatch> where it.size > 0

// A color holds `amount` of the paint, as far as the fence of some swatch allows. It gets that much
// of the change, as far as `clearance` and `shadow_limit` allow.
pub data Paint {
  amount: Ramp,
  dabs: Swatches,
  between: List<Swatch>,  // The shades between dabs have no say in protection or a swap's side.
  clearance: Clearance?,
  shadow_limit: Ramp?,
}

// Whether the color holds at least this much of the paint.
pub spec fn Paint.reaches(self, color: Color, strength: Int) -> Bool {
  @reaches_by(@dabs, color, strength) or @reaches_by(@between, color, strength)
}

pub spec fn Paint.reaches_by(self, swatches: [Swatch], color: Color, strength: Int) -> Bool {
  strength <= max_strength
    and @amount.sum_at(color) >= 256 * strength
    and any swatch in swatches { all_reach(swatch.fence, color, strength) }
}

pub spec fn Paint.is_near(self, color: Color) -> Bool {
  any dab in @dabs { color.squared_distance(dab.color) <= 16 * 16 }
}

// The first is the paint's ordinary color, and the rest are its other shades.
pub type DabColors = List<Color> where it.size > 0

// The most that a change may magnify the grain, as when a dull paint becomes a vivid one.
const max_grain_gain = 2.0

// The amount takes at least this far to fall to zero, so noise costs less than a quarter of it.
const min_run = 14.0

pub fn Paint.new(dabs: DabColors, becomes: Color, tolerance: Tolerance) -> Paint {
  claim result.is_made_of(dabs) and result.is_full_at(dabs[0])
  claim (result.clearance is none) == is_exempt(dabs[0])

  paint = Paint {
    amount: amount_ramp(dabs[0], becomes),
    dabs: dabs.map(color => {
      Swatch { color, fence: fence_around(color, hue_of(color), dabs[0], tolerance) }
    }),
    between: [],
    clearance: Clearance.of(dabs[0]),
    shadow_limit: shadow_limit_ramp(dabs[0], becomes),
  }

  Paint { ..paint, between: missing_shades(paint, tolerance) }
}

pub spec fn Paint.is_made_of(self, colors: [Color]) -> Bool {
  @dabs.size == colors.size and every i in 0..colors.size { @dabs[i].color == colors[i] }
}

pub spec fn Paint.is_full_at(self, color: Color) -> Bool {
  @reaches_by(@dabs, color, full_strength)
    and not @reaches(color, full_strength + 1)
    and (@clearance is not some(clearance) or clearance.limit_at(color) >= full_strength)
    and (@shadow_limit is not some(shadow_limit)
      or shadow_limit.sum_at(color) >= 256 * full_strength)
}

// The amount of paint goes by the distance from gray, so half-shaded red turns half-shaded yellow.
fn amount_ramp(dab: Color, becomes: Color) -> Ramp {
  claim result.sum_at(dab) == 256 * full_strength

  if Kind.of(dab) is :gray { return ramp_through(dab, 1.0, Vec3.zero()) }
  ramp_through(dab, 1.0, hue_of(dab).scale(1.0 / run_of(dab, becomes)))
}

// How far from a hued dab, toward gray and perhaps past it, the amount falls to zero.
fn run_of(dab: Color, becomes: Color) -> F64 {
  change = (position(becomes) - position(dab)).length()
  max(max(tint_of(dab).length(), min_run), change / max_grain_gain)
}

// A dull paint's amount hardly falls in shadow, so darkening it by that much would turn its folds
// black. This ramp falls evenly from the dab to black. A vivid paint's amount already does.
fn shadow_limit_ramp(dab: Color, becomes: Color) -> Ramp? {
  claim if result is some(ramp) { ramp.sum_at(dab) == 256 * full_strength }

  if mean_level(becomes) >= mean_level(dab) { return none }
  by_lightness = lighter.scale(1.0 / position(dab).dot(lighter))
  if Kind.of(dab) is :gray { return ramp_through(dab, 1.0, by_lightness) }
  (chroma, run) = (tint_of(dab).length(), run_of(dab, becomes))
  if chroma >= run { return none }

  // A faint tint is noisy, so the square makes it count for less than it does in the amount.
  by_tint = hue_of(dab).scale(1.0 / chroma)
  tint_part = (chroma / run).powi(2)
  ramp_through(dab, 1.0, by_tint.scale(tint_part) + by_lightness.scale(1.0 - tint_part))
}
