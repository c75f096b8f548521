import random
import ./plan { Palette }
import ./test_colors { mix, red, white, yellow }
import ./test_plans { plan_for }

// A random color seldom belongs to a paint, so these are shades and mixtures of the palette's.
fn pixels_near(chosen: Palette, count: Size, seed: u64) -> List<Pixel> {
  var rng = random.new(seed), pixels = List<Pixel>()
  paints = chosen.old_dabs + chosen.new_dabs
  others = paints + chosen.protected + [black, white, Color.of_pixel(u32.wrap(rng.next()))]
  for _ in 0..count {
    color = mix(paints[rng.below(paints.size)], others[rng.below(others.size)], rng.below(101))
    pixels.push(color.pixel([u8(0), 7, 255, 255][rng.below(4)]))
  }

  pixels
}

fn expect_same_pixels(pixels: [Pixel], plan: Plan) {
  var actual = copy pixels, expected = copy pixels
  expect recolor(edit actual, plan) == plain.recolor(edit expected, plan)
  expect actual == expected

  var bitmap = List.filled(pixels.size.ceil_div(lanes), u16(9)), expected_bitmap = copy bitmap
  find_similar(pixels, plan, edit bitmap)
  plain.find_similar(pixels, plan, edit expected_bitmap)
  expect bitmap == expected_bitmap
}

test "matches the plain version on any palette" (chosen: Palette, count: u8, seed: u64) {
  expect_same_pixels(pixels_near(chosen, count, seed), Plan(chosen))
}

test "matches the plain version at the ends of a plan's ranges" (plan: Plan, pixels: List<Pixel>) {
  expect_same_pixels(pixels + [black.pixel(), white.pixel()], plan)
}

test "matches the plain version whatever is left after the last whole block" {
  chosen = Palette {
    old_dabs: [red],
    new_dabs: [each(yellow, Color(200, 70, 40))],
    protected: [Color(200, 70, 80)],
    is_swap: true,
  }

  for count in 0..=3 * lanes {
    expect_same_pixels(pixels_near(chosen, count, 1), Plan(chosen))
  }
}

test "matches the plain version where a swap's folds cross" (seed: u64) {
  chosen = Palette {
    old_dabs: [Color(240, 240, 232), Color(40, 40, 48)],
    new_dabs: [Color(200, 200, 208), Color(20, 20, 12)],
    is_swap: true,
  }

  expect_same_pixels(pixels_near(chosen, 200, seed), Plan(chosen))
}

test "matches the plain version on paper with one spot of paint" {
  plan = plan_for([red], [yellow], is_swap: true)
  var pixels = List.filled(2 * run_size + 3, white.pixel())
  pixels[each(0, run_size - 1, run_size, 2 * run_size + 2)] = each(red, yellow).pixel()
  expect_same_pixels(pixels, plan)
}
