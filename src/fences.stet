// Fences in the colors that are like a dab.
//
// On a page, paint is thinned by white paper, and darkened by shadow and ink. So in the RGB cube,
// its colors lie near the triangle between the dab, black and white. A fence's ramps go around that
// triangle. A wedge of hues shuts out the most colors, so it comes first, where the SIMD version
// looks first.
import ./color { Color }
import ./geometry { Vector, hue_of, is_faint, is_warm, lighter, position, tint_of, warmer }
import ./ink_and_paper { likely_ink_chroma, to_likely_ink, to_likely_paper }
import ./kind { Kind }
import ./ramp { Ramp, all_reach, fade_toward, full_strength, ramp_through }
import ./wedge { Tolerance, wedge_around }

// However pale a paint is, its grain may be this much lighter than its dab.
const grain_reach = 16.0

// A gray paint takes in the grays within this distance of a dab, and fades out at twice as far.
const gray_reach = 36.0

// A nearly gray shade fades out over this distance, on its way to ink or paper.
const stop_width = 6.0

// Returns the fence around one dab of a paint. `along` is the hue that it's centered on.
pub fn fence_around(
  dab: Color,
  along: Vector,
  first_dab: Color,
  tolerance: Tolerance,
) -> List<Ramp> {
  claim is_weakened(dab, first_dab) or all_reach(result, dab, full_strength)

  // A dab with plenty of tint is fenced in the same way for any kind of paint.
  if not is_faint(dab) { return vivid_fence(dab, along, tolerance) }
  match Kind.of(first_dab) {
    :gray => gray_fence(dab, tolerance)
    :muted => muted_fence(dab, along, first_dab, tolerance)
    :vivid | :cream if is_pale_shadow(dab, first_dab) => vivid_fence(dab, along, tolerance)
    :cream => faint_shade_fence(dab, tolerance)
    :vivid => wedge_around(dab, along, tolerance, :loose) + faint_shade_fence(dab, tolerance)
  }
}

// Only a colored paint's faint dab is weakened, and only if it's like a gray, ink or paper.
spec fn is_weakened(dab: Color, first_dab: Color) -> Bool {
  is_faint(dab) and match Kind.of(first_dab) {
    :gray => false
    :muted => is_washed_out(dab, first_dab)
    :vivid | :cream =>
      to_likely_ink(dab) < stop_width or is_like_paper(dab) and not is_dimmed_from(dab, first_dab)
  }
}

// A very pale paint's faintest shadow still has that paint's hue, and isn't paper.
fn is_pale_shadow(dab: Color, first_dab: Color) -> Bool {
  is_like_paper(dab) and is_dimmed_from(dab, first_dab)
}

// Whether a muted paint's dab has less tint than the first would have if it were dimmed to half.
fn is_washed_out(dab: Color, first_dab: Color) -> Bool {
  dab != first_dab and tint_of(dab).length() < tint_of(first_dab).length() / 2.0
}

// Whether the dab is on the line from black through the first, but for rounding.
fn is_dimmed_from(dab: Color, first_dab: Color) -> Bool {
  position(dab).cross(position(first_dab).normalize_or_zero()).length() <= 2.0
}

fn is_like_paper(dab: Color) -> Bool { is_warm(dab) and to_likely_paper(dab) < stop_width }

// A vivid dab has tint to spare, so it keeps clear of ink by fading out on the way to gray.
fn vivid_fence(dab: Color, along: Vector, tolerance: Tolerance) -> List<Ramp> {
  claim all_reach(result, dab, full_strength)

  chroma = tint_of(dab).length()
  spare_chroma = chroma - max(chroma / 7.0, likely_ink_chroma)
  ink_limit = fade_toward(dab, -along, spare_chroma / 2.0)
  wedge_around(dab, along, tolerance, :tight) + [ink_limit] + triangle_edges(dab, along)
}

// A muted paint has too little tint to keep clear of ink by that alone. So it fades out between two
// thirds and a third of its dab's tint, and likewise of its lightness.
fn muted_fence(dab: Color, along: Vector, first_dab: Color, tolerance: Tolerance) -> List<Ramp> {
  claim is_washed_out(dab, first_dab) or all_reach(result, dab, full_strength)

  chroma = tint_of(dab).length()
  gray_limit = if is_washed_out(dab, first_dab) {
    // It stops where the first dab would if it were dimmed to half.
    third = tint_of(first_dab).length() / 2.0 / 3.0
    ramp_through(dab, chroma / third - 1.0, hue_of(dab).scale(1.0 / third))
  } else {
    fade_toward(dab, -hue_of(dab), chroma / 3.0)
  }

  dark_limit = fade_toward(dab, -lighter, max(position(dab).dot(lighter) / 3.0, gray_reach))
  wedge_around(dab, along, tolerance, :loose)
    + [gray_limit, dark_limit]
    + triangle_edges(dab, along)
}

// The first ramp shuts out paper, and the others follow the triangle's dark and light edges.
fn triangle_edges(dab: Color, along: Vector) -> List<Ramp> {
  claim all_reach(result, dab, full_strength)

  across = lighter.cross(along)
  past_dark_edge = across.cross(position(dab)).normalize_or_zero()
  past_light_edge = across.cross(position(Color(255, 255, 255)) - position(dab)).normalize_or_zero()
  slack = 4.0 + tint_of(dab).length() / 4.0

  [
    fade_toward(dab, lighter, reach_toward_paper(dab)),
    fade_toward(dab, past_dark_edge, slack),
    fade_toward(dab, past_light_edge, slack),
  ]
}

// Ink and paper are grays too, so a gray paint is kept to a box around its dab. That stops short
// of paper, unless the dab is as light as paper itself.
fn gray_fence(dab: Color, tolerance: Tolerance) -> List<Ramp> {
  claim all_reach(result, dab, full_strength)

  is_white = to_likely_paper(dab) <= 0.0
  light_reach = if is_white { gray_reach } else { min(gray_reach, reach_toward_paper(dab)) }
  var fence: List<Ramp> = [
    fade_toward(dab, lighter, light_reach),
    fade_toward(dab, -lighter, gray_reach),
  ]
  for axis in [warmer, lighter.cross(warmer)] {
    fence.extend([fade_toward(dab, axis, F64(tolerance)), fade_toward(dab, -axis, F64(tolerance))])
  }

  fence
}

// A colored paint's deepest shadow or palest highlight is nearly gray, so it gets a gray's box.
// That has ink or paper in it, and more ramps shut those out, even if that weakens the dab itself.
fn faint_shade_fence(dab: Color, tolerance: Tolerance) -> List<Ramp> {
  claim to_likely_ink(dab) < stop_width
    or is_like_paper(dab)
    or all_reach(result, dab, full_strength)

  var limits: List<Ramp> = [stop_at(dab, -hue_of(dab), to_likely_ink(dab))]

  // That's enough for white paper too, and for cream unless the dab is warm.
  if is_warm(dab) { limits.push(stop_at(dab, lighter, to_likely_paper(dab))) }
  limits + gray_fence(dab, tolerance)
}

fn reach_toward_paper(dab: Color) -> F64 { max(to_likely_paper(dab) / 2.0, grain_reach) }

// Going from the dab in this direction, the ramp is zero at `distance`.
fn stop_at(dab: Color, direction: Vector, distance: F64) -> Ramp {
  claim distance < stop_width or result.sum_at(dab) >= 256 * full_strength

  ramp_through(dab, distance / stop_width, direction.scale(-1.0 / stop_width))
}
