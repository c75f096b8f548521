// The plain integer version, which says what happens to each pixel.
import ./color { Color, Pixel, SquaredDistance, alpha_of, max_squared_distance }
import ./ink_and_paper { is_exempt, is_ink, is_paper, is_pure_gray }
import ./paint { Swatch, Paint }
import ./plan {
  Difference, Palette, Plan, Shift, Weight, contested_strength, fade_bits_between,
  near_squared_distance, similar_strength,
}
import ./ramp { Strength, all_reach, full_strength, max_strength }

part proofs/plain

// Returns the number of pixels that changed.
pub fn recolor(edit pixels: [Pixel], plan: Plan) -> Size {
  claim every i in 0..pixels.size { pixels[i] == recolored((old pixels)[i], plan) }
  claim result == change_count(old pixels, plan)

  var changed_count: Size = 0
  for edit pixel in pixels {
    after = recolored(pixel, plan)
    changed_count += Int(after != pixel)
    pixel = after
  }

  changed_count
}

pub spec fn change_count(pixels: [Pixel], plan: Plan) -> Int {
  pixels.count(pixel => recolored(pixel, plan) != pixel)
}

// Whether a box around this pixel would clearly change it, or change it at all if it's near a dab.
pub fn is_similar(pixel: Pixel, plan: Plan) -> Bool {
  spec is_dabbed_shade =
    plan.is_near_a_dab(Color.of_pixel(pixel)) and recolored(pixel, plan) != pixel
  claim result == (weight_of(pixel, plan).abs() >= full_strength / 3 or is_dabbed_shade)
  claim if result { plan.may_be_similar(Color.of_pixel(pixel)) }

  weight = weight_of(pixel, plan)
  if weight.abs() >= similar_strength { return true }
  if weight == 0 or shifted(pixel, plan.shift, weight) == pixel { return false }
  color = Color.of_pixel(pixel)
  is_near(plan.old_paint, color) or plan.swapped_paint is some(swapped) and is_near(swapped, color)
}

fn is_near(paint: Paint, color: Color) -> Bool {
  claim result == paint.is_near(color)

  distance_to_paint(paint, color) <= near_squared_distance
}

// Each pixel has a bit of the bitmap, which is set if it's similar.
pub fn find_similar(pixels: [Pixel], plan: Plan, edit bitmap: [u16]) {
  require bitmap.size == pixels.size.ceil_div(16)
  claim is_similar_bitmap(pixels, plan, bitmap)

  bitmap.fill(0)
  for i, pixel in pixels {
    if is_similar(pixel, plan) { bitmap[i / 16] = with_bit(bitmap[i / 16], i % 16) }
  }
}

// Whether just the bits of the similar pixels are set.
pub spec fn is_similar_bitmap(pixels: [Pixel], plan: Plan, bitmap: [u16]) -> Bool {
  every i, bits in bitmap { are_similar_bits(bits, pixels, 16 * i, plan) }
}

pub spec fn are_similar_bits(bits: u16, pixels: [Pixel], start: Int, plan: Plan) -> Bool {
  every k in 0..16 {
    has_bit(bits, k) == (pixels.get(start + k) is some(pixel) and is_similar(pixel, plan))
  }
}

fn with_bit(bits: u16, bit: Int) -> u16 {
  require 0 <= bit < 16
  claim every k in 0..16 { has_bit(result, k) == (k == bit or has_bit(bits, k)) } by bits

  bits | (u16(1) << bit)
}

pub fn recolored(pixel: Pixel, plan: Plan) -> Pixel {
  claim alpha_of(result) == alpha_of(pixel)
  claim if alpha_of(pixel) == 0 { result == pixel }
  claim if is_protected(plan.old_paint, Color.of_pixel(pixel), plan)
      and (plan.swapped_paint is not some(swapped)
        or is_protected(swapped, Color.of_pixel(pixel), plan)) {
    result == pixel
  }

  shifted(pixel, plan.shift, weight_of(pixel, plan))
}

// Whether some protected color is at least as close to this color as every dab of the paint is.
spec fn is_protected(paint: Paint, color: Color, plan: Plan) -> Bool {
  any kept in plan.protected {
    every dab in paint.dabs {
      color.squared_distance(kept) <= color.squared_distance(dab.color)
    }
  }
}

pub fn weight_of(pixel: Pixel, plan: Plan) -> Weight {
  // Each direction of a swap has its own old color, and respects the protected ones by itself.
  claim if result > 0 {
    not is_protected(plan.old_paint, Color.of_pixel(pixel), plan)
  }

  claim if result < 0 {
    plan.swapped_paint is some(swapped) and not is_protected(swapped, Color.of_pixel(pixel), plan)
  }

  if alpha_of(pixel) == 0 { return 0 }
  color = Color.of_pixel(pixel)
  weight = bare_weight(color, plan.old_paint, plan.swapped_paint)
  if weight < 0 and plan.swapped_paint is some(swapped) {
    return -unprotected_share(swapped, color, -weight, plan)
  }

  unprotected_share(plan.old_paint, color, weight, plan)
}

// The weight with nothing protected. A swap's side is chosen here, where protection has no say.
pub fn bare_weight(color: Color, old_paint: Paint, swapped_paint: Paint?) -> Weight {
  there = share_of(old_paint, color, strength_in(old_paint, color))
  swapped = swapped_paint else return there
  back = share_of(swapped, color, strength_in(swapped, color))

  // Both choices are made from the original color, and at most one of them wins.
  if min(there, back) == 0 { return there - back }

  // The side goes by the dabs alone, and not by the shades between them.
  forward = strength_by_dabs(old_paint, color)
  backward = strength_by_dabs(swapped, color)
  to_old = distance_to_paint(old_paint, color)
  to_swapped = distance_to_paint(swapped, color)
  goes_by_nearness = min(forward, backward) >= contested_strength
    or min(to_old, to_swapped) <= near_squared_distance
    or max(forward, backward) == 0
  lead = if goes_by_nearness { to_swapped - to_old } else { forward - backward }
  if lead > 0 { there } else if lead < 0 { -back } else { 0 }
}

// How much of the paint's change a color of this strength gets.
pub fn share_of(paint: Paint, color: Color, strength: Strength) -> Strength {
  claim result <= strength

  if strength == 0 { return 0 }
  var share = strength
  if paint.clearance is some(clearance) { share = min(share, clearance.limit_at(color)) }
  if paint.shadow_limit is some(shadow_limit) {
    share = min(share, max(shadow_limit.height_at(color), 0))
  }

  share
}

// A swap leaves a pixel alone, or gives it what just one of the two changes would have made of the
// original. So neither change ever sees the other's work.
pub proof fn a_swap_is_one_change_or_the_other(pixel: Pixel, plan: Plan, swapped: Paint) {
  require plan.swapped_paint == swapped

  spec there = Plan { ..plan, swapped_paint: none }
  spec back = Plan {
    ..there,
    old_paint: swapped,
    shift: Shift { red: -plan.shift.red, green: -plan.shift.green, blue: -plan.shift.blue },
  }

  claim recolored(pixel, plan) == pixel
    or recolored(pixel, plan) == recolored(pixel, there)
    or recolored(pixel, plan) == recolored(pixel, back)

  // Its side is chosen as if nothing were protected, and it gets all that's left of that change.
  spec bare = Plan { ..plan, protected: [] }
  spec side = weight_of(pixel, bare)
  claim recolored(pixel, plan)
    == if side == 0 {
      pixel
    } else {
      recolored(pixel, if side > 0 { there } else { back })
    }

  // A pixel that only one of the changes would touch does get that change.
  claim if weight_of(pixel, Plan { ..back, protected: [] }) == 0 {
    recolored(pixel, plan) == recolored(pixel, there)
  }

  claim if weight_of(pixel, Plan { ..there, protected: [] }) == 0 {
    recolored(pixel, plan) == recolored(pixel, back)
  }

  // If both would, a color that's dabbed for just one side gets that side's change.
  spec is_old = is_dab(plan.old_paint, Color.of_pixel(pixel))
  spec is_new = is_dab(swapped, Color.of_pixel(pixel))
  claim if weight_of(pixel, there) > 0 and weight_of(pixel, back) > 0 and is_old != is_new {
    recolored(pixel, plan) == recolored(pixel, if is_old { there } else { back })
  }
}

spec fn is_dab(paint: Paint, color: Color) -> Bool {
  any dab in paint.dabs { dab.color == color }
}

// A pixel that both changes would touch goes with the nearer dab, if it's within 16 of one or at
// least half strong in both. Otherwise it goes with the stronger paint. A tie leaves it alone.
// Those strengths go by the dabs alone, and if that leaves it none, it goes with the nearer dab.
pub proof fn a_swap_picks_its_side(pixel: Pixel, plan: Plan, swapped: Paint) {
  require alpha_of(pixel) > 0, plan.swapped_paint == swapped

  spec color = Color.of_pixel(pixel)
  spec there = share_of(plan.old_paint, color, strength_in(plan.old_paint, color))
  spec back = share_of(swapped, color, strength_in(swapped, color))
  spec forward = strength_in(Paint { ..plan.old_paint, between: [] }, color)
  spec backward = strength_in(Paint { ..swapped, between: [] }, color)
  spec to_old = distance_to_paint(plan.old_paint, color)
  spec to_new = distance_to_paint(swapped, color)
  spec side = weight_of(pixel, Plan { ..plan, protected: [] }).sign()
  claim if there > 0 and back > 0 {
    if 2 * min(forward, backward) >= full_strength
        or min(to_old, to_new) <= 16 * 16
        or forward + backward == 0 {
      side == (to_new - to_old).sign()
    } else {
      side == (forward - backward).sign()
    }
  }
}

// The first old dab becomes exactly the new color, and in a swap the first new dab becomes exactly
// the old. The exceptions are a dab that's also protected, or that's given for both sides of a
// swap.
pub proof fn the_first_dab_changes_in_full(palette: Palette, plan: Plan, pixel: Pixel) {
  require plan.follows(palette)
  require alpha_of(pixel) > 0, not palette.protected.has(Color.of_pixel(pixel))

  spec color = Color.of_pixel(pixel)
  spec (from, to) = (palette.old_dabs[0], palette.new_dabs[0])
  claim if color == from and not (palette.is_swap and palette.new_dabs.has(color)) {
    Color.of_pixel(recolored(pixel, plan)) == to
  } by {
    full_weight(pixel, plan)
  }

  claim if palette.is_swap and color == to and not palette.old_dabs.has(color) {
    Color.of_pixel(recolored(pixel, plan)) == from
  } by {
    if plan.swapped_paint is some(swapped) { full_weight_back(pixel, plan, swapped) }
  }
}

// Ink, paper and pure grays are never changed or reported, but by an exempt paint. In a swap, that
// goes for each direction.
pub proof fn ink_paper_and_grays_stay(palette: Palette, plan: Plan, pixel: Pixel) {
  require plan.follows(palette)
  require is_ink(Color.of_pixel(pixel))
    or is_paper(Color.of_pixel(pixel))
    or is_pure_gray(Color.of_pixel(pixel))

  spec may_go_there = is_exempt(palette.old_dabs[0])
  spec may_go_back = palette.is_swap and is_exempt(palette.new_dabs[0])
  claim may_go_there or weight_of(pixel, plan) <= 0
  claim may_go_back or weight_of(pixel, plan) >= 0
  claim if not may_go_there and not may_go_back {
    recolored(pixel, plan) == pixel and not is_similar(pixel, plan)
  }
}

// With more protected colors, each level of a pixel ends between where it started and where it
// would have gone, even in a swap.
pub proof fn protecting_more_never_moves_further(pixel: Pixel, plan: Plan, more: List<Color>) {
  require every kept in plan.protected { more.has(kept) }

  spec stricter = Plan { ..plan, protected: more }
  spec start = Color.of_pixel(pixel)
  spec end = Color.of_pixel(recolored(pixel, plan))
  spec now = Color.of_pixel(recolored(pixel, stricter))
  claim is_between(now.red, start.red, end.red)
  claim is_between(now.green, start.green, end.green)
  claim is_between(now.blue, start.blue, end.blue)

  (weaker, weight) = (weight_of(pixel, stricter), weight_of(pixel, plan))
  less_weight_moves_less(start.red, plan.shift.red, weaker, weight)
  less_weight_moves_less(start.green, plan.shift.green, weaker, weight)
  less_weight_moves_less(start.blue, plan.shift.blue, weaker, weight)
}

spec fn is_between(value: Int, from: Int, to: Int) -> Bool {
  min(from, to) <= value <= max(from, to)
}

// Outside a swap, each level of a visible pixel moves by the pixel's share of the shift.
pub proof fn every_shade_gets_its_share(pixel: Pixel, plan: Plan) {
  require alpha_of(pixel) > 0, plan.swapped_paint is none

  spec before = Color.of_pixel(pixel)
  spec after = Color.of_pixel(recolored(pixel, plan))
  spec bare = share_of(plan.old_paint, before, strength_in(plan.old_paint, before))
  spec share = unprotected_share(plan.old_paint, before, bare, plan)
  claim has_moved(before.red, after.red, share * plan.shift.red)
  claim has_moved(before.green, after.green, share * plan.shift.green)
  claim has_moved(before.blue, after.blue, share * plan.shift.blue)
}

// Whether a level has moved by this many 256ths, as nearly as a level can.
spec fn has_moved(before: u8, after: u8, step: Int) -> Bool {
  (256 * after - min(max(256 * before + step, 0), 256 * 255)).abs() <= 128
}

// The strength that's left at this color, in the fade from a dab to a protected color.
pub spec fn fade_at(color: Color, dab: Color, kept: Color) -> Int {
  margin = max(color.squared_distance(kept) - color.squared_distance(dab), 0)
  (margin * 4 * full_strength) >> fade_bits_between(dab, kept)
}

// What the protected colors leave of this share of the paint's change.
pub fn unprotected_share(paint: Paint, color: Color, share: Strength, plan: Plan) -> Strength {
  claim if is_protected(paint, color, plan) { result == 0 }
  claim result <= share
  claim every kept in plan.protected { result <= fade_limit(paint, color, kept) }
  claim result == share or any kept in plan.protected { result == fade_limit(paint, color, kept) }

  if share == 0 { return 0 }
  var left = share
  for kept in plan.protected { left = min(left, fade_limit(paint, color, kept)) }
  left
}

// The most strength that one protected color allows.
pub fn fade_limit(paint: Paint, color: Color, kept: Color) -> Size {
  claim every dab in paint.dabs { result >= fade_at(color, dab.color, kept) }
  claim result == 0 or any dab in paint.dabs { result == fade_at(color, dab.color, kept) }

  var limit: Size = 0
  for dab in paint.dabs {
    margin = max(color.squared_distance(kept) - color.squared_distance(dab.color), 0)
    limit = max(limit, (margin * 4 * full_strength) >> fade_bits_between(dab.color, kept))
  }

  limit
}

pub fn distance_to_paint(paint: Paint, color: Color) -> SquaredDistance {
  claim every dab in paint.dabs { result <= color.squared_distance(dab.color) }
  claim result == max_squared_distance
    or any dab in paint.dabs { result == color.squared_distance(dab.color) }

  var nearest: SquaredDistance = max_squared_distance
  for dab in paint.dabs { nearest = min(nearest, color.squared_distance(dab.color)) }
  nearest
}

// Takes out the old paint that the pixel holds, and puts in as much of the new. Whatever else is in
// the pixel stays, which is what keeps the grain, the shadows and the edges of ink lines.
pub fn shifted(pixel: Pixel, shift: Shift, weight: Weight) -> Pixel {
  claim if weight == 0 { result == pixel }

  color = Color.of_pixel(pixel)
  Color(
    shifted_level(color.red, shift.red, weight),
    shifted_level(color.green, shift.green, weight),
    shifted_level(color.blue, shift.blue, weight),
  ).pixel(alpha_of(pixel))
}

pub fn shifted_level(level: u8, difference: Difference, weight: Weight) -> u8 {
  step = (weight * difference + full_strength / 2).floor_div(full_strength)
  u8((level + step).clamp(0, 255))
}

// How strongly the color belongs to the paint.
pub fn strength_in(paint: Paint, color: Color) -> Strength {
  claim result == 0 or paint.reaches(color, result)
  claim not paint.reaches(color, result + 1)

  by_dabs = strength_by_dabs(paint, color)
  if paint.between.is_empty() { return by_dabs }
  max(by_dabs, strength_by(paint.between, paint, color))
}

pub fn strength_by_dabs(paint: Paint, color: Color) -> Strength {
  strength_by(paint.dabs, paint, color)
}

// How strongly it belongs, as far as the fences of these swatches tell.
pub fn strength_by(swatches: [Swatch], paint: Paint, color: Color) -> Strength {
  claim result == 0 or paint.reaches_by(swatches, color, result)
  claim not paint.reaches_by(swatches, color, result + 1)

  amount = min(paint.amount.height_at(color), max_strength)
  var strength: Strength = 0
  for swatch in swatches {
    var allowed = amount
    for j, ramp in swatch.fence {
      invariant allowed <= amount and all_reach(swatch.fence[..j], color, allowed)

      allowed = min(allowed, ramp.height_at(color))
    }

    strength = max(strength, allowed)
  }

  strength
}
