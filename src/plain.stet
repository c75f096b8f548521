// The plain integer version, which says what happens to each pixel.
import ./color { Color }
import ./paint { Paint, Ramp, Strength, max_strength }

// How strongly the color belongs to the paint.
fn strength_in(paint: Paint, color: Color) -> Strength {
  amount = min(height_at(paint.amount, color), max_strength)
  var strength: Strength = 0
  for dab in paint.dabs {
    var allowed = amount
    for ramp in dab.fence { allowed = min(allowed, height_at(ramp, color)) }
    strength = max(strength, allowed)
  }

  strength
}

fn height_at(ramp: Ramp, color: Color) -> Int {
  sum: Int = ramp.red * color.red + ramp.green * color.green + ramp.blue * color.blue + ramp.offset
  sum >> 8
}
