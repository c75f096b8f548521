// The SIMD version of plain.stet, which works on a block of pixels at once. Its helpers have the
// names of the plain ones that they match.
import masks
import cpu/simd512
import ./color { Color, Pixel }
import ./paint { Paint, Ramp, full_strength, max_strength }
import ./plain
import ./plan { Difference, FadeBits, Plan, Shift, contested_strength, similar_strength }
import ./sieve { Sieve, run_size }
import ./wide { Words, lanes, load_words, store_words, words }

// A number for each pixel of a block. Arithmetic on rows uses the wrapping operators only because
// they need no guards. The ranges of Ramp, Weight and SquaredDistance keep every result in an i32.
type Row = [i32; lanes]

// A Plan, laid out for vectors.
pub type Kernel {
  old_paint: PackedPaint,
  swapped_paint: PackedPaint?,
  protected: List<PackedRamp>,
  shift: Shift,
  fade_bits: FadeBits,
  sieve: Sieve,
}

type PackedPaint { amount: PackedRamp, dabs: List<PackedDab> }

// Most colors are shut out by `gate`, which is the first two ramps of the fence.
type PackedDab { distance: PackedRamp, gate: [PackedRamp; 2], rest: List<[PackedRamp; 4]> }

// One instruction multiplies two pairs of 16-bit halves and adds them up. So a slope is split into
// its ones and its 128s, and a pixel's level is paired with 128 times itself.
data PackedRamp { red: i32, green: i32, blue: i32, offset: i32 }
data Colors { red: Row, green: Row, blue: Row }

pub fn Kernel.new(plan: Plan) -> Kernel {
  Kernel {
    old_paint: packed_paint(plan.old_paint),
    swapped_paint: plan.swapped_paint.map(packed_paint),
    protected: plan.protected.map(distance_ramp),
    shift: plan.shift,
    fade_bits: plan.fade_bits,
    sieve: Sieve(plan),
  }
}

fn packed_paint(paint: Paint) -> PackedPaint {
  amount = packed(paint.amount)
  dabs = paint.dabs.map(dab => {
    // No strength is above the amount anyway, so that can fill up the fence.
    var ramps = dab.fence.map(packed)
    ramps.grow_to((ramps.size + 2).round_up(4) - 2, amount)
    rest = ramps[2..].chunks(4).map(four => [four[0], four[1], four[2], four[3]])
    PackedDab { distance: distance_ramp(dab.color), gate: [ramps[0], ramps[1]], rest }
  })

  PackedPaint { amount, dabs }
}

fn packed(ramp: Ramp) -> PackedRamp {
  PackedRamp {
    red: split(ramp.red),
    green: split(ramp.green),
    blue: split(ramp.blue),
    offset: ramp.offset,
  }
}

fn split(slope: i32) -> i32 { (slope >> 7) * 0x1_0000 + (slope & 127) }

// Its height is the squared distance to this color, less that to black. Distances are only ever
// compared, so that makes no difference.
fn distance_ramp(color: Color) -> PackedRamp {
  offset = i32(color.squared_distance(Color(0, 0, 0)))
  packed(Ramp {
    red: -2 * i32(color.red),
    green: -2 * i32(color.green),
    blue: -2 * i32(color.blue),
    offset,
  })
}

// These two say what a Kernel does. The program makes its Kernel once, and calls the methods.
pub fn recolor(edit pixels: [Pixel], plan: Plan) -> Size {
  tested claim same as plain.recolor

  Kernel(plan).recolor(edit pixels)
}

pub fn mark_similar(pixels: [Pixel], plan: Plan, edit marks: [u16]) {
  require marks.size == pixels.size.ceil_div(lanes)
  tested claim same as plain.mark_similar

  Kernel(plan).mark_similar(pixels, edit marks)
}

pub simd fn Kernel.recolor(self, edit pixels: [Pixel]) -> Size {
  simd512.enable()
  var changed_count: Size = 0
  for at in 0..pixels.size by lanes {
    before = block_at(pixels, at)
    weights = @weights_of(before, 0)
    if is_all(weights, 0) { continue }
    after = shifted(before, @shift, weights)
    changed_count += masks.bitmask_x16(k => after[k] != before[k]).count_ones()
    if at + lanes <= pixels.size {
      store_words(edit pixels, at, after)
    } else {
      pixels[at..].copy_from(after[..pixels.size - at])
    }
  }

  changed_count
}

pub simd fn Kernel.mark_similar(self, pixels: [Pixel], edit marks: [u16]) {
  require marks.size == pixels.size.ceil_div(lanes)

  simd512.enable()
  marks.fill(0)
  for start in 0..pixels.size by run_size {
    end = start + run_size
    if end <= pixels.size and not @sieve.may_have_similar(pixels[start..end]) { continue }
    for at in start..min(end, pixels.size) by lanes {
      weights = @weights_of(block_at(pixels, at), similar_strength - 1)
      marks[at / lanes] =
        masks.bitmask_x16(k => max(weights[k], 0 -% weights[k]) >= similar_strength)
    }
  }
}

// The last block is filled up with transparent pixels.
inline fn block_at(pixels: [Pixel], at: Size) -> Words {
  if at + lanes <= pixels.size { return load_words(pixels, at) }
  var block: Words = [0; lanes]
  block[..pixels.size - at].copy_from(pixels[at..])
  load_words(block, 0)
}

inline fn level(pixel: Pixel, channel: Int) -> i32 { i32((pixel >> (8 * channel)) & 0xff) }

inline fn shifted(block: Words, shift: Shift, weights: Row) -> Words {
  words(k => {
    shifted_level(level(block[k], 0), shift.red, weights[k])
      | (shifted_level(level(block[k], 1), shift.green, weights[k]) << 8)
      | (shifted_level(level(block[k], 2), shift.blue, weights[k]) << 16)
      | (block[k] & 0xff00_0000)
  })
}

inline fn shifted_level(before: i32, difference: Difference, weight: i32) -> u32 {
  step = (multiply_halves(weight, difference & 0xffff) +% full_strength / 2) >> 8
  u32((before +% step).clamp(0, 255))
}

inline fn multiply_halves(a: i32, b: i32) -> i32 {
  i32(i16.wrap(a)) *% i32(i16.wrap(b)) +% (a >> 16) *% (b >> 16)
}

inline fn row_of(lane: fn(Int) -> i32) -> Row {
  var row: Row = [0; lanes]
  for k in 0..lanes { row[k] = lane(k) }
  row
}

inline fn is_all(row: Row, value: i32) -> Bool { masks.bitmask_x16(k => row[k] != value) == 0 }

inline fn is_any_above(row: Row, other: Row) -> Bool {
  masks.bitmask_x16(k => row[k] > other[k]) != 0
}

inline fn paired_levels(block: Words, channel: Int) -> Row {
  row_of(k => level(block[k], channel) | (level(block[k], channel) <<% 23))
}

// A weight that's no further from 0 than `negligible` may come out as any other such weight.
inline fn Kernel.weights_of(self, block: Words, negligible: i32) -> Row {
  colors = Colors {
    red: paired_levels(block, 0),
    green: paired_levels(block, 1),
    blue: paired_levels(block, 2),
  }

  var weights = @unprotected_strength(@old_paint, colors, negligible)
  if @swapped_paint is some(swapped) {
    backward = @unprotected_strength(swapped, colors, negligible)
    var lead = row_of(k => weights[k] -% backward[k])
    weaker = row_of(k => min(weights[k], backward[k]))
    if is_any_above(weaker, [contested_strength - 1; lanes]) {
      to_old = distance_to_paint(@old_paint, colors)
      to_swapped = distance_to_paint(swapped, colors)
      lead = row_of(k => if weaker[k] >= contested_strength {
        to_swapped[k] -% to_old[k]
      } else {
        lead[k]
      })
    }

    weights =
      row_of(k => if lead[k] > 0 { weights[k] } else if lead[k] < 0 { 0 -% backward[k] } else { 0 })
  }

  row_of(k => if level(block[k], 3) == 0 { 0 } else { weights[k] })
}

inline fn Kernel.unprotected_strength(
  self,
  paint: PackedPaint,
  colors: Colors,
  negligible: i32,
) -> Row {
  var strength = strength_in(paint, colors, negligible)

  // Most of a page has none of the paint, and needs no distances.
  if not @protected.is_empty() and not is_all(strength, negligible) {
    to_paint = distance_to_paint(paint, colors)
    var to_kept: Row = [i32.max_value(); lanes]
    for kept in @protected { to_kept = lower(to_kept, kept, colors) }
    strength = row_of(k => {
      margin = max(to_kept[k] -% to_paint[k], 0)
      min(strength[k], (margin *% (4 * full_strength)) >> @fade_bits)
    })
  }

  strength
}

inline fn distance_to_paint(paint: PackedPaint, colors: Colors) -> Row {
  var nearest: Row = [i32.max_value(); lanes]
  for dab in paint.dabs { nearest = lower(nearest, dab.distance, colors) }
  nearest
}

// Returns at least `least`. It stops as soon as no dab can raise any pixel's strength.
inline fn strength_in(paint: PackedPaint, colors: Colors, least: i32) -> Row {
  amount = lower([max_strength << 8; lanes], paint.amount, colors)
  var strength: Row = [least * 256; lanes]
  for dab in paint.dabs {
    if not is_any_above(amount, strength) { break }
    var allowed = lower(lower(amount, dab.gate[0], colors), dab.gate[1], colors)
    if not is_any_above(allowed, strength) { continue }
    for four in dab.rest {
      for i in 0..4 { allowed = lower(allowed, four[i], colors) }
    }

    strength = row_of(k => max(strength[k], allowed[k]))
  }

  row_of(k => strength[k] >> 8)
}

// Returns the lower of `limit` and the ramp's height. That stays in 256ths, since it's cheaper to
// round only the height that wins.
inline fn lower(limit: Row, ramp: PackedRamp, colors: Colors) -> Row {
  row_of(k => {
    height = ramp.offset
      +% multiply_halves(colors.red[k], ramp.red)
      +% multiply_halves(colors.green[k], ramp.green)
      +% multiply_halves(colors.blue[k], ramp.blue)
    min(limit[k], height)
  })
}
