// Why a paint's first dab changes in full, why protection only holds a pixel back, and why pixels
// have only one bitmap.
part of plain

spec fn is_free_first_dab(paint: Paint, color: Color, plan: Plan) -> Bool {
  paint.dabs[0].color == color and paint.is_full_at(color) and not plan.protected.has(color)
}

proof fn full_unless_protected(paint: Paint, color: Color, plan: Plan) {
  require is_free_first_dab(paint, color, plan)
  claim distance_to_paint(paint, color) == 0
  claim strength_in(paint, color) == full_strength
  claim unprotected_share(paint, color, full_strength, plan) == full_strength
}

proof fn full_weight(pixel: Pixel, plan: Plan) {
  require alpha_of(pixel) > 0, is_free_first_dab(plan.old_paint, Color.of_pixel(pixel), plan)
  require if plan.swapped_paint is some(swapped) { not is_dab(swapped, Color.of_pixel(pixel)) }
  claim weight_of(pixel, plan) == full_strength
}

proof fn full_weight_back(pixel: Pixel, plan: Plan, swapped: Paint) {
  require alpha_of(pixel) > 0, is_free_first_dab(swapped, Color.of_pixel(pixel), plan)
  require plan.swapped_paint == swapped, not is_dab(plan.old_paint, Color.of_pixel(pixel))
  claim weight_of(pixel, plan) == -full_strength

  full_unless_protected(swapped, Color.of_pixel(pixel), plan)
}

proof fn less_weight_moves_less(level: u8, difference: Difference, weaker: Weight, weight: Weight) {
  require is_between(weaker, 0, weight)
  claim is_between(
    shifted_level(level, difference, weaker),
    level,
    shifted_level(level, difference, weight),
  )
}

proof fn the_bitmap_is_unique(pixels: [Pixel], plan: Plan, a: [u16], b: [u16]) {
  about is_similar_bitmap(pixels, plan, a), is_similar_bitmap(pixels, plan, b)
  claim if a.size == b.size
      and is_similar_bitmap(pixels, plan, a)
      and is_similar_bitmap(pixels, plan, b) {
    a == b
  }
}
