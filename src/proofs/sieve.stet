// Why no color in a box of the RGB cube is higher on a ramp than the corner that the sieve tries.
part of sieve

spec fn Mesh.passes(self, color: Color) -> Bool {
  all_reach(@ramps[..ramps_per_set], color, similar_strength)
    or all_reach(@ramps[ramps_per_set..], color, similar_strength)
}

spec fn is_no_lighter(a: Color, b: Color) -> Bool {
  a.red <= b.red and a.green <= b.green and a.blue <= b.blue
}

spec fn bounds(limit: Pixel, pixel: Pixel, end: End) -> Bool {
  match end {
    :lowest => is_no_lighter(Color.of_pixel(limit), Color.of_pixel(pixel))
    :highest => is_no_lighter(Color.of_pixel(pixel), Color.of_pixel(limit))
  }
}

spec fn is_between(pixel: Pixel, low: Words, high: Words) -> Bool {
  every k in 0..lanes {
    bounds(low[k], pixel, :lowest) and bounds(high[k], pixel, :highest)
  }
}

proof fn corner_is_highest(ramp: Ramp, pixel: Pixel, low: Pixel, high: Pixel, corner: Pixel) {
  require corner == (high & rising_levels(ramp)) | (low & ~rising_levels(ramp))
  claim if bounds(low, pixel, :lowest) and bounds(high, pixel, :highest) {
    ramp.sum_at(Color.of_pixel(pixel)) <= ramp.sum_at(Color.of_pixel(corner))
  } by {
    (color, top) = (Color.of_pixel(pixel), Color.of_pixel(corner))
    prove top.red == Color.of_pixel(if ramp.red > 0 { high } else { low }).red
    prove top.green == Color.of_pixel(if ramp.green > 0 { high } else { low }).green
    prove top.blue == Color.of_pixel(if ramp.blue > 0 { high } else { low }).blue

    // So each channel adds the most at the corner, whichever way the ramp slopes.
    prove ramp.red * color.red <= ramp.red * top.red
      and ramp.green * color.green <= ramp.green * top.green
      and ramp.blue * color.blue <= ramp.blue * top.blue
  }
}
