// A soft fold passes through every shade between the coat's first dab and a darker one. Where the
// dabs' own fences leave one of those short, it gets the fence that it would have as a dab.
part of paint

// A shade isn't worth a fence if that would add no more than this to its share of the change.
const unseen_share = 3

fn missing_shades(dabbed: Paint, tolerance: Tolerance) -> List<Swatch> {
  first = dabbed.dabs[0].color
  var paint = copy dabbed, seen = Set<Color>()
  for dab in dabbed.dabs {
    if not is_fold(dab.color, first, tolerance) { continue }
    for (color, hue) in shades_between(first, dab.color) {
      if seen.has(color) { continue }
      seen.add(color)
      shade = Swatch { color, fence: fence_around(color, hue, first, tolerance) }
      as_it_is = plain.share_of(paint, color, plain.strength_in(paint, color))
      as_a_dab = plain.share_of(paint, color, plain.strength_by([shade], paint, color))
      if as_a_dab > as_it_is + unseen_share { paint.between.push(shade) }
    }
  }

  paint.between
}

// Whether the dab is darker than the first, and has its hue, or is gray as it is.
fn is_fold(dab: Color, first: Color, tolerance: Tolerance) -> Bool {
  if mean_level(dab) >= mean_level(first) { return false }
  if Kind.of(first) is :gray and is_faint(dab) { return true }

  along = tint_of(dab).dot(hue_of(first))
  across = tint_of(dab).cross(hue_of(first)).length()

  // A color picker's degrees may be a tenth larger than these. Rounding may move a dab by 1, which
  // mustn't make one that's all but gray pass for any hue.
  rounding = min(along / 5.0, 1.0)
  along > 0.0 and across <= along * (1.1 * F64(tolerance)).to_radians().tan() + rounding
}

// Returns the colors on the line, rounded each way. Each comes with the hue that it had before
// rounding, since a fence around any other could take in hues that are too far from both dabs'.
fn shades_between(first: Color, last: Color) -> List<(Color, Vector)> {
  // With steps of half a level, even a color that's a tie to round is among them.
  step_count = 2 * (position(last) - position(first)).max_abs_component().to_int_clamped(0, 255)
  var shades = List<(Color, Vector)>()
  for step in 1..step_count {
    part = F64(step) / F64(step_count)
    hue = tint_of(first).mix(tint_of(last), part).normalize_or_zero()
    for red in levels_between(first.red, last.red, step, step_count) {
      for green in levels_between(first.green, last.green, step, step_count) {
        for blue in levels_between(first.blue, last.blue, step, step_count) {
          shades.push((Color(red, green, blue), hue))
        }
      }
    }
  }

  shades
}

fn levels_between(first: u8, last: u8, step: Int, step_count: Int) -> List<u8> {
  sum = first * (step_count - step) + last * step
  var levels: List<u8> = [u8(sum / step_count)]
  if sum % step_count != 0 { levels.push(levels[0] + 1) }
  levels
}
