// What the packed forms stand for, and the facts about one lane that the vector code's proofs use.
part of fast

// Its ramps are the fence's, and perhaps the amount too.
spec fn PackedSwatch.packs(self, swatch: Swatch, amount: Ramp) -> Bool {
  @distance.measures(swatch.color) and every color: Color {
    every strength: Int {
      if amount.sum_at(color) >= 256 * strength {
        (packed_reach(@gate, color, strength) and fours_reach(@rest, color, strength))
          == all_reach(swatch.fence, color, strength)
      }
    }
  }
}

spec fn are_packed(packed: [PackedSwatch], swatches: [Swatch], amount: Ramp) -> Bool {
  packed.size == swatches.size
    and every i in 0..packed.size { packed[i].packs(swatches[i], amount) }
}

spec fn packed_reach(ramps: [PackedRamp], color: Color, strength: Int) -> Bool {
  every packed in ramps { packed.ramp.sum_at(color) >= 256 * strength }
}

spec fn fours_reach(fours: [[PackedRamp; 4]], color: Color, strength: Int) -> Bool {
  every four in fours { packed_reach(four, color, strength) }
}

spec fn PackedRamp.measures(self, target: Color) -> Bool {
  every color: Color {
    @ramp.sum_at(color) == color.squared_distance(target) - from_black(color)
  }
}

spec fn from_black(color: Color) -> Int { color.squared_distance(black) }

spec fn Colors.at(self, k: Int) -> Color {
  require 0 <= k < lanes

  Color.of_pixel(@block[k])
}

proof fn halves_multiply(level: u8, slope: Slope) {
  claim multiply_halves(paired(level), split(slope)) == slope * level

  prove i16.wrap(paired(level)) == level and paired(level) >> 16 == 128 * level
}

// Whether this is the lowest of the limit and the ramps' heights.
spec fn is_lowest(height: Int, limit: Int, fours: [[PackedRamp; 4]], color: Color) -> Bool {
  height <= limit
    and fours_reach(fours, color, height)
    and (height == limit or not fours_reach(fours, color, height + 1))
}

// Whether this is what the first few swatches raise the color's strength to.
spec fn is_strongest(
  strength: Int,
  least: Int,
  paint: Paint,
  swatches: [Swatch],
  count: Int,
  color: Color,
) -> Bool {
  require 0 <= count <= swatches.size

  (strength == least or (strength > least and paint.reaches_by(swatches, color, strength)))
    and (strength >= min(paint.amount.sum_at(color) >> 8, max_strength)
      or every i in 0..count { not all_reach(swatches[i].fence, color, strength + 1) })
}

spec fn are_fades(fades: [Fade], paint: Paint, kept: Color) -> Bool {
  fades.size == paint.dabs.size
    and every i, fade in fades { fade.dab == paint.dabs[i].color and fade.kept == kept }
}

spec fn is_highest_fade(limit: Int, dabs: [Swatch], color: Color, kept: Color) -> Bool {
  limit >= 0
    and (every dab in dabs { limit >= plain.fade_at(color, dab.color, kept) })
    and (limit == 0 or any dab in dabs { limit == plain.fade_at(color, dab.color, kept) })
}

// Whether this is what these protected colors leave of the share.
spec fn is_unprotected(
  left: Int,
  share: Int,
  paint: Paint,
  color: Color,
  protected: [Color],
) -> Bool {
  left <= share
    and (every kept in protected { left <= plain.fade_limit(paint, color, kept) })
    and (left == share or any kept in protected { left == plain.fade_limit(paint, color, kept) })
}

spec fn is_least_distance(distance: Int, color: Color, targets: [Color]) -> Bool {
  (every target in targets { distance <= color.squared_distance(target) })
    and any target in targets { distance == color.squared_distance(target) }
}

proof fn padding_never_changes(pixels: [Pixel], block: Words, plan: Plan) {
  require pixels.size <= lanes, every k in 0..lanes { block[k] == (pixels.get(k) else 0) }
  claim plain.change_count(block, plan) == plain.change_count(pixels, plan)

  prove block == pixels + block[pixels.size..]
}

proof fn ones_are_changes(mask: u16, block: Words, plan: Plan) {
  require every k in 0..lanes {
    has_bit(mask, k) == (plain.recolored(block[k], plan) != block[k])
  }

  claim mask.count_ones() == plain.change_count(block, plan)

  prove every n in 0..=lanes { ones_below(mask, n) == plain.change_count(block[..n], plan) }

  all_ones(mask)
}

// Whether the bitmap's first few words are right, and the rest are still empty.
spec fn is_filled_until(count: Int, pixels: [Pixel], plan: Plan, bitmap: [u16]) -> Bool {
  every i, bits in bitmap {
    if i < count { plain.are_similar_bits(bits, pixels, lanes * i, plan) } else { bits == 0 }
  }
}
