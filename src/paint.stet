// Turns a few dabs into a measure of how strongly any color belongs to their paint.
//
// On a page, paint is thinned by white paper, and darkened by shadow and ink. So in the RGB cube,
// its colors lie near the triangle between the dab, black and white. Ramps fence that triangle in
// with soft edges. Floats are only used here to set the ramps up, and never for a pixel.
import vectors { Vec3, vec3 }
import ./color { Color }
import ./ink_and_paper { Clearance, is_exempt }
import ./plain

part folds

// How much of a paint a color holds. The paint's first dab has `full_strength`, a shadow or a wash
// has less, and a thick stroke may have a little more.
pub type Strength = Int where 0 <= it <= max_strength

pub const full_strength = 256
pub const max_strength = 320

// How many degrees a hue may be from a dab's and still belong in full. At twice as many, it doesn't
// belong at all. A gray has no hue, so there it counts levels of tint.
pub type Tolerance = Int where 1 <= it <= max_tolerance

pub const default_tolerance = 11
pub const max_tolerance = 44  // Twice this has to be less than a right angle.

// A strength that rises evenly along one direction of the RGB cube. The fields are in 256ths, and
// their ranges keep the sum within a 32-bit lane.
pub data Ramp { red: Slope, green: Slope, blue: Slope, offset: Offset }
pub type Slope = i32 where -(1 << 19) <= it <= 1 << 19
pub type Offset = i32 where -(1 << 30) <= it <= 1 << 30

// The ramp's height at a color, before it's rounded down from 256ths.
pub spec fn Ramp.sum_at(self, color: Color) -> Int {
  @red * color.red + @green * color.green + @blue * color.blue + @offset
}

pub spec fn all_reach(ramps: [Ramp], color: Color, strength: Int) -> Bool {
  every ramp in ramps { ramp.sum_at(color) >= 256 * strength }
}

// A color is as much like the dab as the lowest ramp of its fence says.
pub data Dab { color: Color, fence: List<Ramp> }
pub type Dabs = List<Dab> where it.size > 0

// A color holds `amount` of the paint, as far as the fence of some dab or shade allows. It gets
// that much of the change, as far as `clearance` and `shading` allow.
pub data Paint {
  amount: Ramp,
  dabs: Dabs,
  shades: List<Dab>,  // These lie between the dabs, and have no say in protection or a swap's side.
  clearance: Clearance?,
  shading: Ramp?,
}

// Whether the color holds at least this much of the paint.
pub spec fn Paint.reaches(self, color: Color, strength: Int) -> Bool {
  @reaches_by(@dabs, color, strength) or @reaches_by(@shades, color, strength)
}

pub spec fn Paint.reaches_by(self, dabs: [Dab], color: Color, strength: Int) -> Bool {
  strength <= max_strength
    and @amount.sum_at(color) >= 256 * strength
    and any dab in dabs { all_reach(dab.fence, color, strength) }
}

pub spec fn Paint.is_near(self, color: Color) -> Bool {
  any dab in @dabs { color.squared_distance(dab.color) <= 16 * 16 }
}

// The first is the paint's ordinary color, and the rest are its other shades.
pub type DabColors = List<Color> where it.size > 0

// A dab that's nearer to gray than this is faint, and scanner noise has a large say in its hue.
const min_vivid_chroma = 26.0

// Noise may move each level of a faint dab's grain this far.
const noise_levels = 2.0

// Black ink may be this far from gray, and isn't paint.
const ink_chroma = 14.0

// Cream paper may have a paint's hue, but even its grain is lighter than this.
const darkest_paper = Color(226, 226, 226)

// However pale a paint is, its grain may be this much lighter than its dab.
pub const grain_reach = 16

// A gray paint takes in the grays within this distance of a dab, and fades out at twice as far.
const gray_reach = 36.0

// A nearly gray shade fades out over this distance, on its way to ink or paper.
const stop_width = 6.0

// The most that a change may magnify the grain, as when a dull paint becomes a vivid one.
const max_grain_gain = 2.0

// The amount takes at least this far to fall to zero, so noise costs less than a quarter of it.
const min_run = 14.0

type Vector = Vec3<F64>

const lighter: Vector = vec3(1.0, 1.0, 1.0).normalize_or_zero()
const warmer: Vector = vec3(1.0, 0.0, -1.0).normalize_or_zero()

pub fn Paint.new(dabs: DabColors, becomes: Color, tolerance: Tolerance) -> Paint {
  claim result.is_made_of(dabs) and result.is_full_at(dabs[0])
  claim (result.clearance is none) == is_exempt(dabs[0])

  paint = Paint {
    amount: amount_ramp(dabs[0], becomes),
    dabs: dabs.map(color => {
      Dab { color, fence: fence_around(color, hue_of(color), dabs[0], tolerance) }
    }),
    shades: [],
    clearance: Clearance.of(dabs[0]),
    shading: shading_ramp(dabs[0], becomes),
  }

  Paint { ..paint, shades: missing_shades(paint, tolerance) }
}

pub spec fn Paint.is_made_of(self, colors: [Color]) -> Bool {
  @dabs.size == colors.size and every i in 0..colors.size { @dabs[i].color == colors[i] }
}

pub spec fn Paint.is_full_at(self, color: Color) -> Bool {
  @reaches_by(@dabs, color, full_strength)
    and not @reaches(color, full_strength + 1)
    and (@clearance is not some(clearance) or clearance.limit_at(color) >= full_strength)
    and (@shading is not some(shading) or shading.sum_at(color) >= 256 * full_strength)
}

// The amount of paint goes by the distance from gray, so half-shaded red turns half-shaded yellow.
fn amount_ramp(dab: Color, becomes: Color) -> Ramp {
  claim result.sum_at(dab) == 256 * full_strength

  if is_gray_paint(dab) { return ramp_through(dab, 1.0, Vec3.zero()) }
  ramp_through(dab, 1.0, hue_of(dab).scale(1.0 / run_of(dab, becomes)))
}

// How far from a hued dab, toward gray and perhaps past it, the amount falls to zero.
fn run_of(dab: Color, becomes: Color) -> F64 {
  change = (position(becomes) - position(dab)).length()
  max(max(tint_of(dab).length(), min_run), change / max_grain_gain)
}

// A dull paint's amount hardly falls in shadow, so darkening it by that much would turn its folds
// black. This ramp falls evenly from the dab to black. A vivid paint's amount already does.
fn shading_ramp(dab: Color, becomes: Color) -> Ramp? {
  claim if result is some(ramp) { ramp.sum_at(dab) == 256 * full_strength }

  if mean_level(becomes) >= mean_level(dab) { return none }
  by_lightness = lighter.scale(1.0 / position(dab).dot(lighter))
  if is_gray_paint(dab) { return ramp_through(dab, 1.0, by_lightness) }
  (chroma, run) = (tint_of(dab).length(), run_of(dab, becomes))
  if chroma >= run { return none }

  // A faint tint is noisy, so the square makes it count for less than it does in the amount.
  by_tint = hue_of(dab).scale(1.0 / chroma)
  tint_part = (chroma / run).powi(2)
  ramp_through(dab, 1.0, by_tint.scale(tint_part) + by_lightness.scale(1.0 - tint_part))
}

// `along` is the hue that the fence is centered on.
fn fence_around(dab: Color, along: Vector, first_dab: Color, tolerance: Tolerance) -> List<Ramp> {
  claim is_weakened(dab, first_dab) or all_reach(result, dab, full_strength)

  if not is_faint(dab) { return hued_fence(dab, along, tolerance) }
  if is_gray_paint(first_dab) { return gray_fence(dab, tolerance) }
  if is_faint(first_dab) { return muted_fence(dab, along, first_dab, tolerance) }

  // A very pale paint's faintest shadow still has that paint's hue, and isn't paper.
  if is_like_paper(dab) and is_dimmed_from(dab, first_dab) {
    return hued_fence(dab, along, tolerance)
  }

  box = ink_and_paper_limits(dab) + gray_fence(dab, tolerance)
  if Clearance.of(first_dab) is none { box } else { faint_wedge(dab, along, tolerance) + box }
}

// Only a colored paint's faint dab is weakened, and only if it's like a gray, ink or paper.
spec fn is_weakened(dab: Color, first_dab: Color) -> Bool {
  is_faint(dab)
    and not is_gray_paint(first_dab)
    and if is_faint(first_dab) {
      is_washed_out(dab, first_dab)
    } else {
      to_ink(dab) < stop_width or is_like_paper(dab) and not is_dimmed_from(dab, first_dab)
    }
}

// Whether a muted paint's dab has less tint than the first would have if it were dimmed to half.
fn is_washed_out(dab: Color, first_dab: Color) -> Bool {
  dab != first_dab and tint_of(dab).length() < tint_of(first_dab).length() / 2.0
}

// Whether the dab is on the line from black through the first, but for rounding.
fn is_dimmed_from(dab: Color, first_dab: Color) -> Bool {
  position(dab).cross(position(first_dab).normalize_or_zero()).length() <= 2.0
}

fn is_like_paper(dab: Color) -> Bool { is_warm(dab) and to_paper(dab) < stop_width }

fn hued_fence(dab: Color, along: Vector, tolerance: Tolerance) -> List<Ramp> {
  claim all_reach(result, dab, full_strength)

  chroma = tint_of(dab).length()
  across = lighter.cross(along)

  // The first two ramps make a wedge of hues, which narrows toward gray.
  Wedge { inner, outer, height } = wedges[tolerance - 1]
  steepness = 1.0 / (chroma * (outer - inner))

  // The next shuts out ink.
  spare_chroma = chroma - max(chroma / 7.0, ink_chroma)

  [
    ramp_through(dab, height, (along.scale(outer) + across).scale(steepness)),
    ramp_through(dab, height, (along.scale(outer) - across).scale(steepness)),
    fade_toward(dab, -along, spare_chroma / 2.0),
  ] + triangle_edges(dab, along)
}

// A muted paint has too little tint to keep clear of ink by that alone. So it fades out between two
// thirds and a third of its dab's tint, and likewise of its lightness.
fn muted_fence(dab: Color, along: Vector, first_dab: Color, tolerance: Tolerance) -> List<Ramp> {
  claim is_washed_out(dab, first_dab) or all_reach(result, dab, full_strength)

  chroma = tint_of(dab).length()
  gray_limit = if is_washed_out(dab, first_dab) {
    // It stops where the first dab would if it were dimmed to half.
    third = tint_of(first_dab).length() / 2.0 / 3.0
    ramp_through(dab, chroma / third - 1.0, hue_of(dab).scale(1.0 / third))
  } else {
    fade_toward(dab, -hue_of(dab), chroma / 3.0)
  }

  dark_limit = fade_toward(dab, -lighter, max(position(dab).dot(lighter) / 3.0, gray_reach))
  faint_wedge(dab, along, tolerance) + [gray_limit, dark_limit] + triangle_edges(dab, along)
}

// A wedge of hues, whose sides are moved out so that it holds the dab's grain however narrow it is.
fn faint_wedge(dab: Color, along: Vector, tolerance: Tolerance) -> List<Ramp> {
  claim all_reach(result, dab, full_strength)

  across = lighter.cross(along)
  [wedge_side(dab, along, across, tolerance), wedge_side(dab, along, -across, tolerance)]
}

fn wedge_side(dab: Color, along: Vector, across: Vector, tolerance: Tolerance) -> Ramp {
  claim result.sum_at(dab) >= 256 * full_strength

  // It's a tenth short of twice the tolerance, to make up for being moved out.
  inner = F64(tolerance).to_radians()
  outer = 1.8 * inner
  chroma = tint_of(dab).length()
  inward = along.scale(outer.sin()) - across.scale(outer.cos())
  noise = noise_levels * inward.abs().dot(vec3(1.0, 1.0, 1.0))

  // These are distances from the center. The fade needs some width, or its slope wouldn't fit a
  // Ramp.
  full_until = max(chroma * inner.tan() * outer.cos(), noise)
  fade_width = max(chroma * outer.sin() + noise - full_until, 0.5)
  off_center = inward.dot(tint_of(dab) - along.scale(chroma))
  height = max(1.0 + (full_until + off_center) / fade_width, 1.0)
  ramp_through(dab, height, inward.scale(1.0 / fade_width))
}

// The first ramp shuts out paper, and the others follow the triangle's dark and light edges.
fn triangle_edges(dab: Color, along: Vector) -> List<Ramp> {
  claim all_reach(result, dab, full_strength)

  across = lighter.cross(along)
  past_dark_edge = across.cross(position(dab)).normalize_or_zero()
  past_light_edge = across.cross(position(Color(255, 255, 255)) - position(dab)).normalize_or_zero()
  slack = 4.0 + tint_of(dab).length() / 4.0

  [
    fade_toward(dab, lighter, reach_toward_paper(dab)),
    fade_toward(dab, past_dark_edge, slack),
    fade_toward(dab, past_light_edge, slack),
  ]
}

// The slopes at which a wedge starts to fade and has faded out, and its height at the dab.
data Wedge { inner: F64, outer: F64, height: F64 } where 1.0 <= height <= 2.0

// A proof can't work out a tangent, so the build makes and checks the wedge of each tolerance.
const wedges = List.filled_by(max_tolerance, i => wedge_of(i + 1))

fn wedge_of(tolerance: Int) -> Wedge {
  inner = F64(tolerance).to_radians().tan()
  outer = F64(2 * tolerance).to_radians().tan()
  Wedge { inner, outer, height: outer / (outer - inner) }
}

// Ink and paper are grays too, so a gray paint is kept to a box around its dab. That stops short
// of paper, unless the dab is as light as paper itself.
fn gray_fence(dab: Color, tolerance: Tolerance) -> List<Ramp> {
  claim all_reach(result, dab, full_strength)

  is_white = to_paper(dab) <= 0.0
  light_reach = if is_white { gray_reach } else { min(gray_reach, reach_toward_paper(dab)) }
  var fence: List<Ramp> = [
    fade_toward(dab, lighter, light_reach),
    fade_toward(dab, -lighter, gray_reach),
  ]
  for axis in [warmer, lighter.cross(warmer)] {
    fence.extend([fade_toward(dab, axis, F64(tolerance)), fade_toward(dab, -axis, F64(tolerance))])
  }

  fence
}

// A colored paint's deepest shadow or palest highlight is nearly gray, so its box has ink or paper
// in it. These ramps shut those out, even if that weakens the dab itself.
fn ink_and_paper_limits(dab: Color) -> List<Ramp> {
  claim to_ink(dab) < stop_width or is_like_paper(dab) or all_reach(result, dab, full_strength)

  ink_limit = stop_at(dab, -hue_of(dab), to_ink(dab))

  // That's enough for white paper too, and for cream unless the dab is warm.
  if not is_warm(dab) { return [ink_limit] }
  [ink_limit, stop_at(dab, lighter, to_paper(dab))]
}

// How much of its tint a nearly gray dab can lose before it might be ink.
fn to_ink(dab: Color) -> F64 {
  chroma = tint_of(dab).length()
  chroma - max(chroma, ink_chroma) / 2.0
}

// How much darker than paper a dab is.
fn to_paper(dab: Color) -> F64 { (position(darkest_paper) - position(dab)).dot(lighter) }

fn reach_toward_paper(dab: Color) -> F64 { max(to_paper(dab) / 2.0, F64(grain_reach)) }

// Going from the dab in this direction, the ramp is zero at `distance`.
fn stop_at(dab: Color, direction: Vector, distance: F64) -> Ramp {
  claim distance < stop_width or result.sum_at(dab) >= 256 * full_strength

  ramp_through(dab, distance / stop_width, direction.scale(-1.0 / stop_width))
}

// Going from the dab in this direction, the ramp is full at `reach`, and zero at twice as far.
fn fade_toward(dab: Color, direction: Vector, reach: F64) -> Ramp {
  claim result.sum_at(dab) >= 256 * full_strength

  ramp_through(dab, 2.0, direction.scale(-1.0 / reach))
}

// Returns the ramp with this height at the dab, where 1 is full strength.
fn ramp_through(dab: Color, height: F64, gradient: Vector) -> Ramp {
  claim result.sum_at(dab) == to_fixed(height)
  claim height < 1.0 or result.sum_at(dab) >= 256 * full_strength

  (red, green, blue) = (to_fixed(gradient.x), to_fixed(gradient.y), to_fixed(gradient.z))
  offset = to_fixed(height) - (red * dab.red + green * dab.green + blue * dab.blue)
  Ramp { red, green, blue, offset }
}

fn to_fixed(strength: F64) -> i32 {
  claim strength < 1.0 or result >= 256 * full_strength

  i32((strength * F64(full_strength * 256)).round().to_int() else panic("a ramp is finite"))
}

fn position(color: Color) -> Vector { vec3(F64(color.red), F64(color.green), F64(color.blue)) }

fn mean_level(color: Color) -> F64 { F64(Int(color.red) + color.green + color.blue) / 3.0 }

// Returns the step to this color from the gray that's just as light. Its length is the chroma.
fn tint_of(color: Color) -> Vector {
  // This is exact for a gray, so rounding can't give it a hue.
  level = mean_level(color)
  position(color) - vec3(level, level, level)
}

// The direction of the color's tint, or zero for a pure gray.
fn hue_of(color: Color) -> Vector { tint_of(color).normalize_or_zero() }

fn is_faint(color: Color) -> Bool { tint_of(color).length() < min_vivid_chroma }

// Only an exempt paint can be without a hue. Any other whose first dab is faint is muted.
fn is_gray_paint(first_dab: Color) -> Bool {
  is_faint(first_dab) and Clearance.of(first_dab) is none
}

fn is_warm(color: Color) -> Bool { hue_of(color).dot(warmer) > 0.0 }
