// The SIMD version of plain.stet, which works on a block of pixels at once. A helper that gives
// each pixel what a plain one does has that one's name.
//
// Arithmetic on rows uses the wrapping operators only because they need no guards. The ranges of
// Ramp, Weight and SquaredDistance keep every result in an i32.
import masks
import cpu/simd512
import ./color { Color, Pixel }
import ./ink_and_paper { Clearance, max_ink_level, max_ink_spread, min_paper }
import ./paint { Swatch, Paint }
import ./plain
import ./plan {
  Difference, FadeBits, Plan, Shift, contested_strength, fade_bits_between, near_squared_distance,
  similar_strength,
}
import ./proofs/ones { all_ones, ones_below }
import ./ramp { Ramp, Slope, all_reach, full_strength, max_strength }
import ./sieve { Sieve, run_size }
import ./wide { Row, Words, lanes, load_words, row_of, store_words, words }

part proofs/fast

// A Plan, laid out for vectors.
pub type Kernel {
  old_paint: PackedPaint,
  swapped_paint: PackedPaint?,
  shift: Shift,
  sieve: Sieve,
  pub readonly plan: ProofOnly<Plan>,
}
  claim @old_paint.paint == @plan.old_paint and @old_paint.protected == @plan.protected
  claim if @swapped_paint is some(swapped) {
    @plan.swapped_paint == swapped.paint and swapped.protected == @plan.protected
  } else {
    @plan.swapped_paint is none
  }
  claim @shift == @plan.shift and @sieve.plan == @plan

type PackedPaint {
  amount: PackedRamp,
  dabs: List<PackedSwatch>,
  between: List<PackedSwatch>,
  fades: List<List<Fade>>,  // toward each protected color, from each dab
  clearance: Clearance?,
  shadow_limit: PackedRamp?,
  paint: ProofOnly<Paint>,
  protected: ProofOnly<List<Color>>,
}
  claim @amount.ramp == @paint.amount and @clearance == @paint.clearance
  claim if @shadow_limit is some(shadow_limit) {
    @paint.shadow_limit == shadow_limit.ramp
  } else {
    @paint.shadow_limit is none
  }
  claim are_packed(@dabs, @paint.dabs, @paint.amount)
  claim are_packed(@between, @paint.between, @paint.amount)
  claim @fades.size == @protected.size
    and every i in 0..@fades.size { are_fades(@fades[i], @paint, @protected[i]) }

// The height of `margin` is how much further a color is from the protected one than from the dab.
type Fade { margin: PackedRamp, bits: FadeBits, dab: ProofOnly<Color>, kept: ProofOnly<Color> }
  claim @bits == fade_bits_between(@dab, @kept)
  claim every color: Color {
    @margin.ramp.sum_at(color) == color.squared_distance(@kept) - color.squared_distance(@dab)
  }

// Most colors are shut out by `gate`, which is the first two ramps of the fence.
type PackedSwatch { distance: PackedRamp, gate: [PackedRamp; 2], rest: List<[PackedRamp; 4]> }

// One instruction multiplies two pairs of 16-bit halves and adds them up. So a slope is split into
// its ones and its 128s, and a pixel's level is paired with 128 times itself.
type PackedRamp { red: i32, green: i32, blue: i32, offset: i32, ramp: ProofOnly<Ramp> }
  claim @red == split(@ramp.red) and @green == split(@ramp.green) and @blue == split(@ramp.blue)
  claim @offset == @ramp.offset

type Colors { red: Row, green: Row, blue: Row, block: ProofOnly<Words> }
  claim every k in 0..lanes {
    color = Color.of_pixel(@block[k])
    @red[k] == paired(color.red)
      and @green[k] == paired(color.green)
      and @blue[k] == paired(color.blue)
  }

pub fn Kernel.new(plan: Plan) -> Kernel {
  claim result.plan == plan

  Kernel {
    old_paint: packed_paint(plan.old_paint, plan.protected),
    swapped_paint: plan.swapped_paint.map(paint => packed_paint(paint, plan.protected)),
    shift: plan.shift,
    sieve: Sieve(plan),
    plan: proof_only(plan),
  }
}

fn packed_paint(paint: Paint, protected: List<Color>) -> PackedPaint {
  claim result.paint == paint and result.protected == protected

  PackedPaint {
    amount: packed(paint.amount),
    dabs: paint.dabs.map(dab => packed_swatch(dab, paint.amount)),
    between: paint.between.map(shade => packed_swatch(shade, paint.amount)),
    fades: protected.map(kept => fades_toward(kept, paint)),
    clearance: paint.clearance,
    shadow_limit: paint.shadow_limit.map(ramp => packed(ramp)),
    paint: proof_only(paint),
    protected: proof_only(protected),
  }
}

fn fades_toward(kept: Color, paint: Paint) -> List<Fade> {
  claim are_fades(result, paint, kept)

  paint.dabs.map(dab => fade_between(dab.color, kept))
}

fn fade_between(dab: Color, kept: Color) -> Fade {
  claim result.dab == dab and result.kept == kept

  Fade {
    margin: margin_ramp(kept, dab),
    bits: fade_bits_between(dab, kept),
    dab: proof_only(dab),
    kept: proof_only(kept),
  }
}

fn packed_swatch(swatch: Swatch, amount: Ramp) -> PackedSwatch {
  claim result.packs(swatch, amount)

  gate = fence_part<2>(swatch, 0, amount)
  rest = List.filled_by((swatch.fence.size + 1) / 4, i => fence_part<4>(swatch, 2 + 4 * i, amount))
  prove every i, ramp in swatch.fence {
    ramp == if i < 2 { gate[i].ramp } else { rest[(i - 2) / 4][(i - 2) % 4].ramp }
  }

  PackedSwatch { distance: distance_ramp(swatch.color), gate, rest }
}

// No strength is above the amount anyway, so that can fill up the fence.
fn fence_part<size>(swatch: Swatch, start: Size, amount: Ramp) -> [PackedRamp; size] {
  claim every i in 0..size { result[i].ramp == (swatch.fence.get(start + i) else amount) }

  var ramps = [packed(amount); size]
  for i in 0..min(size, swatch.fence.size - start) { ramps[i] = packed(swatch.fence[start + i]) }
  ramps
}

fn packed(ramp: Ramp) -> PackedRamp {
  claim result.ramp == ramp

  PackedRamp {
    red: split(ramp.red),
    green: split(ramp.green),
    blue: split(ramp.blue),
    offset: ramp.offset,
    ramp: proof_only(ramp),
  }
}

fn split(slope: Slope) -> i32 { (slope >> 7) * 0x1_0000 + (slope & 127) }

// Its height is the squared distance to this color, less that to black. That makes no difference
// where two distances are compared.
fn distance_ramp(color: Color) -> PackedRamp {
  claim result.measures(color)

  margin_ramp(color, black)
}

const black = Color(0, 0, 0)

fn margin_ramp(far: Color, near: Color) -> PackedRamp {
  claim every color: Color {
    result.ramp.sum_at(color) == color.squared_distance(far) - color.squared_distance(near)
  }

  packed(Ramp {
    red: 2 * (i32(near.red) - far.red),
    green: 2 * (i32(near.green) - far.green),
    blue: 2 * (i32(near.blue) - far.blue),
    offset: i32(far.squared_distance(black) - near.squared_distance(black)),
  })
}

// These two say what a Kernel does. The program makes its Kernel once, and calls the methods.
pub fn recolor(edit pixels: [Pixel], plan: Plan) -> Size {
  claim same as plain.recolor

  Kernel(plan).recolor(edit pixels)
}

pub fn find_similar(pixels: [Pixel], plan: Plan, edit bitmap: [u16]) {
  require bitmap.size == pixels.size.ceil_div(lanes)
  claim same as plain.find_similar

  Kernel(plan).find_similar(pixels, edit bitmap)
}

pub simd fn Kernel.recolor(self, edit pixels: [Pixel]) -> Size {
  claim every i in 0..pixels.size { pixels[i] == plain.recolored((old pixels)[i], @plan) }
  claim result == plain.change_count(old pixels, @plan)

  simd512.enable()
  var changed_count: Size = 0
  for block in 0..pixels.size.ceil_div(lanes) {
    spec done = min(block * lanes, pixels.size)

    invariant every i in 0..pixels.size {
      pixels[i] == if i < done { plain.recolored((old pixels)[i], @plan) } else { (old pixels)[i] }
    }

    changed_count += @recolor_block(edit pixels, block * lanes)
  }

  changed_count
}

inline fn Kernel.recolor_block(self, edit pixels: [Pixel], at: Size) -> Size {
  require at < pixels.size

  spec end = min(at + lanes, (old pixels).size)
  claim every i in 0..pixels.size {
    pixels[i]
      == if at <= i < end { plain.recolored((old pixels)[i], @plan) } else { (old pixels)[i] }
  }

  claim result == plain.change_count((old pixels)[at..end], @plan)

  before = block_at(pixels, at)
  proof padding_never_changes(pixels[at..end], before, @plan)
  weights = @weight_of(before)
  if is_all(weights, 0) { return 0 }
  after = shifted(before, @shift, weights)
  changed = masks.bitmask_x16(k => after[k] != before[k])
  proof ones_are_changes(changed, before, @plan)
  store_block(edit pixels, at, after)
  changed.count_ones()
}

pub simd fn Kernel.find_similar(self, pixels: [Pixel], edit bitmap: [u16]) {
  require bitmap.size == pixels.size.ceil_div(lanes)
  claim plain.is_similar_bitmap(pixels, @plan, bitmap)

  simd512.enable()
  bitmap.fill(0)
  for run in 0..pixels.size.ceil_div(run_size) {
    (start, end) = (run * run_size, run * run_size + run_size)
    if end <= pixels.size and not @sieve.may_have_similar(pixels[start..end]) { continue }
    for block in start / lanes..min(end / lanes, bitmap.size) {
      invariant is_filled_until(block, pixels, @plan, bitmap)

      bitmap[block] = @similar_bits_at(pixels, block * lanes)
    }
  }
}

inline fn Kernel.similar_bits_at(self, pixels: [Pixel], at: Size) -> u16 {
  require at < pixels.size
  claim plain.are_similar_bits(result, pixels, at, @plan)

  block = block_at(pixels, at)
  weights = @weight_of(block)
  strong = masks.bitmask_x16(k => max(weights[k], 0 -% weights[k]) >= similar_strength)

  // Nearness only matters for a faint pixel, and few blocks have one.
  if strong == masks.bitmask_x16(k => weights[k] != 0) { return strong }
  after = shifted(block, @shift, weights)
  changed = masks.bitmask_x16(k => after[k] != block[k])
  var near = is_near(@old_paint, block)
  if @swapped_paint is some(swapped) { near |= is_near(swapped, block) }
  strong | (near & changed)
}

inline fn is_near(paint: PackedPaint, block: Words) -> u16 {
  claim every k in 0..lanes {
    has_bit(result, k) == paint.paint.is_near(Color.of_pixel(block[k]))
  }

  nearest = distance_to_paint(paint, colors_of(block))
  masks.bitmask_x16(k => nearest[k] +% distance_to_black(block[k]) <= near_squared_distance)
}

// The last block is filled up with transparent pixels.
inline fn block_at(pixels: [Pixel], at: Size) -> Words {
  claim every k in 0..lanes { result[k] == (pixels.get(at + k) else 0) }

  if at + lanes <= pixels.size { return load_words(pixels, at) }
  var block: Words = [0; lanes]
  block[..pixels.size - at].copy_from(pixels[at..])
  load_words(block, 0)
}

inline fn store_block(edit pixels: [Pixel], at: Size, block: Words) {
  claim every i in 0..pixels.size {
    pixels[i] == if at <= i < at + lanes { block[i - at] } else { (old pixels)[i] }
  }

  if at + lanes <= pixels.size {
    store_words(edit pixels, at, block)
  } else {
    pixels[at..].copy_from(block[..pixels.size - at])
  }
}

inline fn level(pixel: Pixel, channel: Int) -> i32 { i32((pixel >> (8 * channel)) & 0xff) }

inline fn shifted(block: Words, shift: Shift, weights: Row) -> Words {
  claim every k in 0..lanes {
    if -max_strength <= weights[k] <= max_strength {
      result[k] == plain.shifted(block[k], shift, weights[k])
    }
  }

  words(k => shifted_pixel(block[k], shift, weights[k]))
}

inline fn shifted_pixel(pixel: Pixel, shift: Shift, weight: i32) -> Pixel {
  claim if -max_strength <= weight <= max_strength { result == plain.shifted(pixel, shift, weight) }

  shifted_level(level(pixel, 0), shift.red, weight)
    | (shifted_level(level(pixel, 1), shift.green, weight) << 8)
    | (shifted_level(level(pixel, 2), shift.blue, weight) << 16)
    | (pixel & 0xff00_0000)
}

inline fn shifted_level(before: i32, difference: Difference, weight: i32) -> u32 {
  claim if 0 <= before <= 255 and -max_strength <= weight <= max_strength {
    result == plain.shifted_level(u8(before), difference, weight)
  }

  step = (multiply_halves(weight, difference & 0xffff) +% full_strength / 2) >> 8
  u32((before +% step).clamp(0, 255))
}

inline fn multiply_halves(a: i32, b: i32) -> i32 {
  i32(i16.wrap(a)) *% i32(i16.wrap(b)) +% (a >> 16) *% (b >> 16)
}

inline fn is_all(row: Row, value: i32) -> Bool {
  claim result == every k in 0..lanes { row[k] == value }

  masks.bitmask_x16(k => row[k] != value) == 0
}

inline fn is_any_above(row: Row, other: Row) -> Bool {
  claim result == any k in 0..lanes { row[k] > other[k] }

  masks.bitmask_x16(k => row[k] > other[k]) != 0
}

inline fn paired(level: i32) -> i32 { level | (level <<% 23) }

inline fn colors_of(block: Words) -> Colors {
  claim result.block == block

  Colors {
    red: row_of(k => paired(level(block[k], 0))),
    green: row_of(k => paired(level(block[k], 1))),
    blue: row_of(k => paired(level(block[k], 2))),
    block: proof_only(block),
  }
}

inline fn Colors.levels(self, k: Int) -> (i32, i32, i32) {
  require 0 <= k < lanes
  claim result.0 == @at(k).red and result.1 == @at(k).green and result.2 == @at(k).blue

  (@red[k] & 0xff, @green[k] & 0xff, @blue[k] & 0xff)
}

inline fn Kernel.weight_of(self, block: Words) -> Row {
  claim every k in 0..lanes { result[k] == plain.weight_of(block[k], @plan) }

  colors = colors_of(block)
  bare = @bare_weight(colors, block)

  // Most of a page has none of the paint, and needs no fades.
  if is_all(bare, 0) { return bare }
  var weights = @unprotected_share(@old_paint, colors, row_of(k => max(bare[k], 0)))
  if @swapped_paint is some(swapped) {
    back = @unprotected_share(swapped, colors, row_of(k => max(0 -% bare[k], 0)))
    weights = row_of(k => weights[k] -% back[k])
  }

  row_of(k => if level(block[k], 3) == 0 { 0 } else { weights[k] })
}

inline fn Kernel.bare_weight(self, colors: Colors, block: Words) -> Row {
  proved require colors.block == block
  claim every k in 0..lanes {
    result[k] == plain.bare_weight(colors.at(k), @plan.old_paint, @plan.swapped_paint)
  }

  forward = strength_by_dabs(@old_paint, colors)
  var weights = share_of(@old_paint, colors, strength_in(@old_paint, colors, forward))
  if @swapped_paint is some(swapped) {
    backward = strength_by_dabs(swapped, colors)
    back = share_of(swapped, colors, strength_in(swapped, colors, backward))
    var lead = row_of(k => weights[k] -% back[k])
    lesser = row_of(k => min(weights[k], back[k]))
    if not is_all(lesser, 0) {
      to_old = distance_to_paint(@old_paint, colors)
      to_swapped = distance_to_paint(swapped, colors)
      lead = row_of(k => {
        nearest = min(to_old[k], to_swapped[k]) +% distance_to_black(block[k])
        goes_by_nearness = min(forward[k], backward[k]) >= contested_strength
          or nearest <= near_squared_distance
          or max(forward[k], backward[k]) == 0
        contest = if goes_by_nearness {
          to_swapped[k] -% to_old[k]
        } else {
          forward[k] -% backward[k]
        }

        if lesser[k] == 0 { lead[k] } else { contest }
      })
    }

    weights =
      row_of(k => if lead[k] > 0 { weights[k] } else if lead[k] < 0 { 0 -% back[k] } else { 0 })
  }

  weights
}

inline fn share_of(paint: PackedPaint, colors: Colors, strength: Row) -> Row {
  proved require every k in 0..lanes { 0 <= strength[k] <= max_strength }
  claim every k in 0..lanes {
    result[k] == plain.share_of(paint.paint, colors.at(k), strength[k])
  }

  if is_all(strength, 0) { return strength }
  var share = strength
  if paint.clearance is some(clearance) {
    limit = limit_at(clearance, colors)
    share = row_of(k => min(share[k], limit[k]))
  }

  if paint.shadow_limit is some(shadow_limit) {
    height = lower([i32.max_value(); lanes], shadow_limit, colors)
    share = row_of(k => min(share[k], max(height[k] >> 8, 0)))
  }

  share
}

inline fn limit_at(clearance: Clearance, colors: Colors) -> Row {
  claim every k in 0..lanes { result[k] == clearance.limit_at(colors.at(k)) }

  (from_ink, from_paper) = (levels_from_ink(colors), levels_from_paper(colors))
  row_of(k => {
    (red, green, blue) = colors.levels(k)
    limit = min(clearance.from_ink *% from_ink[k], clearance.from_paper *% from_paper[k])
    if max(red, max(green, blue)) == min(red, min(green, blue)) { 0 } else { limit }
  })
}

inline fn levels_from_ink(colors: Colors) -> Row {
  claim every k in 0..lanes { result[k] == ink_and_paper.levels_from_ink(colors.at(k)) }

  row_of(k => {
    (red, green, blue) = colors.levels(k)
    highest = max(red, max(green, blue))
    spread = highest -% min(red, min(green, blue))
    max(max(highest -% max_ink_level, spread -% max_ink_spread), 0)
  })
}

inline fn levels_from_paper(colors: Colors) -> Row {
  claim every k in 0..lanes { result[k] == ink_and_paper.levels_from_paper(colors.at(k)) }

  row_of(k => {
    (red, green, blue) = colors.levels(k)
    max(
      max(i32(min_paper.red) -% red, i32(min_paper.green) -% green),
      max(i32(min_paper.blue) -% blue, 0),
    )
  })
}

inline fn distance_to_black(pixel: Pixel) -> i32 {
  claim result == from_black(Color.of_pixel(pixel))

  (red, green, blue) = (level(pixel, 0), level(pixel, 1), level(pixel, 2))
  red * red + green * green + blue * blue
}

inline fn Kernel.unprotected_share(self, paint: PackedPaint, colors: Colors, share: Row) -> Row {
  proved require paint.protected == @plan.protected
  proved require every k in 0..lanes { 0 <= share[k] <= max_strength }
  claim every k in 0..lanes {
    result[k] == plain.unprotected_share(paint.paint, colors.at(k), share[k], @plan)
  }

  if is_all(share, 0) { return share }
  var left = share
  for i, fades in paint.fades {
    invariant every k in 0..lanes {
      is_unprotected(left[k], share[k], paint.paint, colors.at(k), @plan.protected[..i])
    }

    limit = fade_limit(fades, colors, paint.paint, proof_only(paint.protected[i]))
    left = row_of(k => min(left[k], limit[k]))
  }

  left
}

inline fn fade_limit(
  fades: [Fade],
  colors: Colors,
  paint: ProofOnly<Paint>,
  kept: ProofOnly<Color>,
) -> Row {
  proved require are_fades(fades, paint, kept)
  claim every k in 0..lanes { result[k] == plain.fade_limit(paint, colors.at(k), kept) }

  var limit: Row = [0; lanes]
  for i, fade in fades {
    invariant every k in 0..lanes {
      is_highest_fade(limit[k], paint.dabs[..i], colors.at(k), kept)
    }

    left = fade.at(colors)
    limit = row_of(k => max(limit[k], left[k]))
  }

  limit
}

inline fn Fade.at(self, colors: Colors) -> Row {
  claim every k in 0..lanes { result[k] == plain.fade_at(colors.at(k), @dab, @kept) }

  margin = lower([i32.max_value(); lanes], @margin, colors)
  row_of(k => (max(margin[k], 0) *% (4 * full_strength)) >> @bits)
}

inline fn distance_to_paint(paint: PackedPaint, colors: Colors) -> Row {
  claim every k in 0..lanes {
    result[k] + from_black(colors.at(k)) == plain.distance_to_paint(paint.paint, colors.at(k))
  }

  spec targets = paint.paint.dabs.map(dab => dab.color)
  var nearest: Row = [i32.max_value(); lanes]
  for i, dab in paint.dabs {
    invariant every k in 0..lanes {
      if i == 0 {
        nearest[k] == i32.max_value()
      } else {
        is_least_distance(nearest[k] + from_black(colors.at(k)), colors.at(k), targets[..i])
      }
    }

    nearest = lower(nearest, dab.distance, colors)
  }

  nearest
}

inline fn strength_by_dabs(paint: PackedPaint, colors: Colors) -> Row {
  claim every k in 0..lanes {
    result[k] == plain.strength_by_dabs(paint.paint, colors.at(k))
  }

  strength_by(paint.dabs, proof_only(paint.paint.dabs), paint, colors, [0; lanes])
}

inline fn strength_in(paint: PackedPaint, colors: Colors, by_dabs: Row) -> Row {
  proved require every k in 0..lanes {
    by_dabs[k] == plain.strength_by_dabs(paint.paint, colors.at(k))
  }

  claim every k in 0..lanes { result[k] == plain.strength_in(paint.paint, colors.at(k)) }

  if paint.between.is_empty() { return by_dabs }
  strength_by(paint.between, proof_only(paint.paint.between), paint, colors, by_dabs)
}

// Unlike the plain one, it starts from the `least` strengths that are known already. So it can stop
// as soon as no swatch can raise any pixel's.
inline fn strength_by(
  packed: [PackedSwatch],
  swatches: ProofOnly<List<Swatch>>,
  paint: PackedPaint,
  colors: Colors,
  least: Row,
) -> Row {
  proved require are_packed(packed, swatches, paint.paint.amount)
  proved require every k in 0..lanes { 0 <= least[k] <= max_strength }
  claim every k in 0..lanes {
    result[k] == max(Int(least[k]), plain.strength_by(swatches, paint.paint, colors.at(k)))
  }

  amount = lower([max_strength << 8; lanes], paint.amount, colors)
  var strength = row_of(k => least[k] *% 256)
  for i, swatch in packed {
    invariant every k in 0..lanes {
      is_strongest(strength[k] >> 8, least[k], paint.paint, swatches, i, colors.at(k))
    }

    if not is_any_above(amount, strength) { break }
    gated = lower(lower(amount, swatch.gate[0], colors), swatch.gate[1], colors)
    if not is_any_above(gated, strength) { continue }
    allowed = lower_by_fours(gated, swatch.rest, colors)
    strength = row_of(k => max(strength[k], allowed[k]))
  }

  row_of(k => strength[k] >> 8)
}

inline fn lower_by_fours(limit: Row, fours: [[PackedRamp; 4]], colors: Colors) -> Row {
  claim every k in 0..lanes {
    is_lowest(result[k] >> 8, limit[k] >> 8, fours, colors.at(k))
  }

  var lowest = limit
  for done, four in fours {
    invariant every k in 0..lanes {
      is_lowest(lowest[k] >> 8, limit[k] >> 8, fours[..done], colors.at(k))
    }

    for i in 0..4 { lowest = lower(lowest, four[i], colors) }
  }

  lowest
}

// Returns the lower of `limit` and the ramp's height. That stays in 256ths, since it's cheaper to
// round only the height that wins.
inline fn lower(limit: Row, ramp: PackedRamp, colors: Colors) -> Row {
  claim every k in 0..lanes {
    result[k] == min(Int(limit[k]), ramp.ramp.sum_at(colors.at(k)))
  }

  prove every k in 0..lanes {
    multiply_halves(colors.red[k], ramp.red) == ramp.ramp.red * colors.at(k).red
      and multiply_halves(colors.green[k], ramp.green) == ramp.ramp.green * colors.at(k).green
      and multiply_halves(colors.blue[k], ramp.blue) == ramp.ramp.blue * colors.at(k).blue
  } by {
    halves_multiply(colors.at(k).red, ramp.ramp.red)
    halves_multiply(colors.at(k).green, ramp.ramp.green)
    halves_multiply(colors.at(k).blue, ramp.ramp.blue)
  }

  row_of(k => {
    height = ramp.offset
      +% multiply_halves(colors.red[k], ramp.red)
      +% multiply_halves(colors.green[k], ramp.green)
      +% multiply_halves(colors.blue[k], ramp.blue)
    min(limit[k], height)
  })
}
