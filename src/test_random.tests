// Draws colors at random.
import random
import ./color { Color }
import ./ink_and_paper { Clearance }
import ./test_colors { black, mix, white }

pub fn any_color(edit rng: random.Rng) -> Color { Color.of_pixel(u32.wrap(rng.next())) }

pub fn any_gray(edit rng: random.Rng) -> Color { mix(white, black, rng.below(101)) }

// Moves each level by at most this many.
pub fn nudged(color: Color, levels: Size, edit rng: random.Rng) -> Color {
  [r, g, b] = [color.red, color.green, color.blue].map(
    level => u8((level + rng.below(2 * levels + 1) - levels).clamp(0, 255))
  ) else {
    panic("a color has three levels")
  }

  Color(r, g, b)
}

// It isn't exempt, and its levels are at most twice this many apart.
pub fn any_hued_coat(levels: Size, edit rng: random.Rng) -> Color {
  loop {
    coat = nudged(any_gray(edit rng), levels, edit rng)
    if Clearance.of(coat) is not none { return coat }
  }
}
