// The SIMD version of plain.stet, which works on a block of pixels at once. Its helpers have the
// names of the plain ones that they match.
import masks
import ./color { Color, Pixel, max_squared_distance }
import ./paint { Paint, Ramp, full_strength, max_strength }
import ./plain
import ./plan { Difference, Plan, contested_strength, similar_strength }

const lanes = 16

type Block = [Pixel; lanes]

// A number for each pixel of a block. Arithmetic on rows uses the wrapping operators only because
// they need no guards. The ranges of Ramp, Weight and SquaredDistance keep every result in an i32.
type Row = [i32; lanes]

data Colors { red: Row, green: Row, blue: Row }

pub simd fn recolor(edit pixels: [Pixel], plan: Plan) -> Size {
  tested claim same as plain.recolor

  var at: Size = 0, changed_count: Size = 0
  while at + lanes <= pixels.size {
    changed_count += recolor_block(edit pixels[at..at + lanes], plan)
    at += lanes
  }

  if at < pixels.size {
    var last = padded(pixels[at..])
    changed_count += recolor_block(edit last, plan)
    pixels[at..].copy_from(last[..pixels.size - at])
  }

  changed_count
}

pub simd fn mark_similar(pixels: [Pixel], plan: Plan, edit marks: [u8]) {
  require marks.size == pixels.size
  tested claim same as plain.mark_similar

  var at: Size = 0
  while at + lanes <= pixels.size {
    marks[at..at + lanes].copy_from(marks_of(pixels[at..at + lanes], plan))
    at += lanes
  }

  if at < pixels.size {
    marks[at..].copy_from(marks_of(padded(pixels[at..]), plan)[..pixels.size - at])
  }
}

inline fn padded(pixels: [Pixel]) -> Block {
  require pixels.size <= lanes

  var block: Block = [0; lanes]
  block[..pixels.size].copy_from(pixels)
  block
}

inline fn recolor_block(edit block: [Pixel], plan: Plan) -> Size {
  require block.size == lanes

  weights = weights_of(block, plan)
  (before, shift) = (padded(block), plan.shift)
  for k in 0..lanes {
    pixel = block[k]
    block[k] = shifted_level(level(pixel, 0), shift.red, weights[k])
      | (shifted_level(level(pixel, 1), shift.green, weights[k]) << 8)
      | (shifted_level(level(pixel, 2), shift.blue, weights[k]) << 16)
      | (pixel & 0xff00_0000)
  }

  masks.bitmask_x16(k => block[k] != before[k]).count_ones()
}

inline fn marks_of(block: [Pixel], plan: Plan) -> [u8; lanes] {
  require block.size == lanes

  weights = weights_of(block, plan)
  var marks = [u8(0); lanes]
  for k in 0..lanes {
    marks[k] = if max(weights[k], 0 -% weights[k]) >= similar_strength { 1 } else { 0 }
  }

  marks
}

inline fn level(pixel: Pixel, channel: Int) -> i32 { i32((pixel >> (8 * channel)) & 0xff) }

inline fn shifted_level(before: i32, difference: Difference, weight: i32) -> u32 {
  step = (weight *% difference +% full_strength / 2) >> 8
  u32((before +% step).clamp(0, 255))
}

inline fn row_of(lane: fn(Int) -> i32) -> Row {
  var row: Row = [0; lanes]
  for k in 0..lanes { row[k] = lane(k) }
  row
}

inline fn weights_of(block: [Pixel], plan: Plan) -> Row {
  require block.size == lanes

  colors = Colors {
    red: row_of(k => level(block[k], 0)),
    green: row_of(k => level(block[k], 1)),
    blue: row_of(k => level(block[k], 2)),
  }

  var weights = unprotected_strength(plan.old_paint, colors, plan)
  if plan.swapped_paint is some(swapped) {
    backward = unprotected_strength(swapped, colors, plan)
    if not is_zero(backward) {
      to_old = distance_to_paint(plan.old_paint, colors)
      to_swapped = distance_to_paint(swapped, colors)
      for k in 0..lanes {
        is_contested = min(weights[k], backward[k]) >= contested_strength
        lead = if is_contested { to_swapped[k] -% to_old[k] } else { weights[k] -% backward[k] }
        weights[k] = if lead > 0 { weights[k] } else if lead < 0 { 0 -% backward[k] } else { 0 }
      }
    }
  }

  row_of(k => if level(block[k], 3) == 0 { 0 } else { weights[k] })
}

inline fn is_zero(row: Row) -> Bool {
  var bits: i32 = 0
  for k in 0..lanes { bits |= row[k] }
  bits == 0
}

inline fn unprotected_strength(paint: Paint, colors: Colors, plan: Plan) -> Row {
  var strength = strength_in(paint, colors)

  // Most of a page has none of the paint, and needs no distances.
  if not plan.protected.is_empty() and not is_zero(strength) {
    to_paint = distance_to_paint(paint, colors)
    for kept in plan.protected {
      to_kept = squared_distance(colors, kept)
      for k in 0..lanes {
        margin = max(to_kept[k] -% to_paint[k], 0)
        strength[k] = min(strength[k], (margin *% (4 * full_strength)) >> plan.fade_bits)
      }
    }
  }

  strength
}

inline fn distance_to_paint(paint: Paint, colors: Colors) -> Row {
  var nearest: Row = [max_squared_distance; lanes]
  for dab in paint.dabs {
    to_dab = squared_distance(colors, dab.color)
    for k in 0..lanes { nearest[k] = min(nearest[k], to_dab[k]) }
  }

  nearest
}

inline fn squared_distance(colors: Colors, other: Color) -> Row {
  row_of(k => {
    red = colors.red[k] -% i32(other.red)
    green = colors.green[k] -% i32(other.green)
    blue = colors.blue[k] -% i32(other.blue)
    red *% red +% green *% green +% blue *% blue
  })
}

inline fn strength_in(paint: Paint, colors: Colors) -> Row {
  amount = height_at(paint.amount, colors)
  var strength: Row = [0; lanes]
  for dab in paint.dabs {
    var allowed = copy amount
    for ramp in dab.fence {
      height = height_at(ramp, colors)
      for k in 0..lanes { allowed[k] = min(allowed[k], height[k]) }
    }

    for k in 0..lanes { strength[k] = max(strength[k], allowed[k]) }
  }

  row_of(k => min(strength[k] >> 8, max_strength))
}

// This stays in 256ths, since it's cheaper to round only the height that wins.
inline fn height_at(ramp: Ramp, colors: Colors) -> Row {
  row_of(k => {
    colors.red[k] *% ramp.red
      +% colors.green[k] *% ramp.green
      +% colors.blue[k] *% ramp.blue
      +% ramp.offset
  })
}
