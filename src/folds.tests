// How a coat keeps its folds, at its dabs and between them.
import random
import ./color { Color }
import ./ink_and_paper { Clearance }
import ./plain { weight_of }
import ./plan { Palette, Plan }
import ./ramp { full_strength }
import ./test_colors { black, gap, gray, hex, is_hue_within, lightened, mix, red, total_of, white }
import ./test_plans { after, is_left_alone, plan_for }
import ./test_random { any_color, any_gray, any_hued_coat, nudged }
import ./wedge { Tolerance }

// The coat is anything from vivid to black, gray or white. The other color is darker.
fn any_darkening(edit rng: random.Rng) -> (Color, Color) {
  loop {
    neutral = [white, black, any_gray(edit rng)][rng.below(3)]
    coat = mix(any_color(edit rng), neutral, rng.below(101))
    to = mix(any_color(edit rng), black, [100, rng.below(101)][rng.below(2)])
    if total_of(to) < total_of(coat) { return (coat, to) }
  }
}

// Returns a coat, and a darker dab that's of its hue, or else is gray as the coat is.
fn any_fold(tolerance: Tolerance, edit rng: random.Rng) -> (Color, Color) {
  is_gray = rng.below(4) == 0
  loop {
    coat = if is_gray {
      nudged(any_gray(edit rng), 8, edit rng)
    } else {
      any_hued_coat([16, 40, 200][rng.below(3)], edit rng)
    }

    shadow = mix(coat, [black, any_gray(edit rng)][rng.below(2)], rng.below(101))
    dab = if is_gray {
      nudged(any_gray(edit rng), 8, edit rng)
    } else {
      nudged(shadow, [0, 3, 8, 60][rng.below(4)], edit rng)
    }

    is_alike = is_gray or is_hue_within(dab, coat, tolerance)
    if is_alike and total_of(dab) < total_of(coat) { return (coat, dab) }
  }
}

// Whether the fade toward ink, which comes first, allows less than this much of the change.
fn is_held_back(shade: Color, coat: Color, percent: Int) -> Bool {
  Clearance.of(coat) is not none and 100 * Int(ink_and_paper.levels_from_ink(shade)) < 12 * percent
}

test "a light coat that's made darker keeps its folds" {
  (coat, shadow, to, expected) = each(
    (Color(208, 208, 200), Color(112, 112, 104), Color(47, 79, 63), Color(25, 43, 34)),
    (Color(168, 200, 232), Color(84, 100, 116), Color(96, 24, 32), Color(48, 12, 16)),
  )

  plan = plan_for([coat, shadow], [to])
  expect gap(after(shadow, plan), expected) <= 6
}

test "a middling coat that's made darker keeps its folds" {
  (coat, shadow, to, expected): (u32, u32, u32, u32) = each(
    (0x787878, 0x484848, 0x203020, 0x131d13),
    (0x708068, 0x434d3e, 0x203020, 0x131d13),
    (0x607890, 0x3a4856, 0x401018, 0x260a0e),
  )

  expect gap(after(hex(shadow), plan_for([hex(coat), hex(shadow)], [hex(to)])), hex(expected)) <= 6
}

test "a cream coat that's made darker keeps a fold that's as light as paper" {
  (coat, shadow) = (Color(252, 243, 216), Color(249, 241, 214))
  plan = plan_for([coat, shadow], [red], tolerance: each(1, 11))
  expect gap(after(shadow, plan), mix(red, black, 99)) <= 6
}

test "a scanner's color noise gets no coarser in the folds of a coat that's made darker" {
  (coat, to) =
    each((Color(208, 208, 200), Color(47, 79, 63)), (Color(168, 200, 232), Color(96, 24, 32)))
  shadow = mix(coat, black, 50)
  plan = plan_for([coat, shadow], [to])
  noise = each(-5..=5)
  noisy = each(
    Color { ..shadow, red: u8(shadow.red + noise) },
    Color { ..shadow, green: u8(shadow.green + noise) },
    Color { ..shadow, blue: u8(shadow.blue + noise) },
  )

  expect gap(after(noisy, plan), after(shadow, plan)) <= noise.abs()
}

test "any coat's dabbed shadow becomes the darker color, dimmed alike" (
  seed: u64,
  tolerance: Tolerance,
) {
  var rng = random.new(seed)
  for percent in 50..=100 {
    (coat, to) = any_darkening(edit rng)
    (shadow, expected) = (mix(coat, black, percent), mix(to, black, percent))
    if is_held_back(shadow, coat, percent) { continue }
    there = Palette { old_dabs: [coat, shadow], new_dabs: [to], tolerance }
    back = Palette { old_dabs: [to], new_dabs: [coat, shadow], tolerance, is_swap: true }
    expect gap(after(shadow, Plan(there)), expected) <= 6
    expect shadow == to or gap(after(shadow, Plan(back)), expected) <= 6
  }
}

test "the grain of any coat that's made darker only softens in proportion" (seed: u64) {
  var rng = random.new(seed)
  for percent in 50..=100 by 5 {
    (coat, to) = any_darkening(edit rng)
    shade = mix(coat, black, percent)
    plan = plan_for([coat, shade], [to])

    // Grain needs room on both sides of every level.
    if not [shade, after(shade, plan)].all(color => gap(color, gray) < 110) { continue }
    (light, dark) = (lightened(shade, 5), lightened(shade, -5))

    // Near ink or paper, the change is fading out.
    if is_held_back(dark, coat, percent) { continue }
    if light.red > 212 and light.green > 212 and light.blue > 196 { continue }
    contrast = total_of(after(light, plan)) - total_of(after(dark, plan))
    expect 30 * total_of(to) / total_of(coat) - 4 <= contrast <= 30 + 4
  }
}

test "the shades between two dabs change with them" {
  (plan, (shade, expected)): (Plan, (u32, u32)) = each(
    (
      plan_for([hex(0xf4d0dc), hex(0x7a686e)], [hex(0x203060)]),
      each((0xd6b6c1, 0x1c2a54), (0xb79ca5, 0x182448), (0x98828a, 0x141e3c)),
    ),
    (plan_for([hex(0xd8d0f0), hex(0x6c6878)], [hex(0x203060)]), (0xa29cb4, 0x182448)),
    (plan_for([hex(0xd0d0c8), hex(0x707068)], [hex(0x2f4f3f)]), (0xa0a098, 0x243d30)),
    (plan_for([hex(0x8fb8b6), hex(0x70908e)], [hex(0xa67da2)], tolerance: 1), (0x8bb2b1, 0xa1799d)),
  )

  expect gap(after(hex(shade), plan), hex(expected)) <= 6
}

test "no shades are added between the first dab and one that's lighter, or of another hue" {
  dabs: [u32; 2] = each([0x707068, 0xd0d0c8], [0xd0d0c8, 0x501010], [0xc8c0e0, 0x304030])
  expect plan_for(dabs.map(hex), [hex(0x2f4f3f)]).old_paint.between.is_empty()
}

test "a vivid coat's own dabs leave no shade short, so it has no more fences to measure" {
  expect plan_for([hex(0xbe3731), hex(0x601b1c), hex(0xc84b46)], [hex(0xe8b820)]).old_paint.between
    .is_empty()
}

test "a shade between two dabs is no dab to protection, or to a swap" {
  (shade, tinted) = (hex(0xa0a098), hex(0xa0a0b0))
  palette = Palette { old_dabs: [hex(0xd0d0c8), hex(0x707068)], new_dabs: [hex(0x2f4f3f)] }
  expect is_left_alone(shade, Plan(Palette { ..palette, protected: [tinted] }))

  // The other paint holds less than half of it, but the old dabs alone hold none.
  swapping = Palette { ..palette, new_dabs: [tinted], is_swap: true }
  expect -full_strength / 2 < weight_of(shade.pixel(), Plan(swapping)) < 0
  expect after(shade, Plan(Palette { ..palette, is_swap: true })) == after(shade, Plan(palette))
}

test "any shade between the first dab and a darker one comes out as if it were dabbed" (
  seed: u64,
  tolerance: Tolerance,
) {
  var rng = random.new(seed)
  ((coat, dab), to) = (any_fold(tolerance, edit rng), any_color(edit rng))
  palette = Palette { old_dabs: [coat, dab], new_dabs: [to], tolerance }
  plan = Plan(palette)
  for tenth in 0..10 {
    shade = mix(coat, dab, 10 * tenth + rng.below(10))
    dabbed = Plan(Palette { ..palette, old_dabs: [coat, dab, shade] })
    expect gap(after(shade, plan), after(shade, dabbed)) <= 6
  }
}

test "any coat that's made darker keeps its folds between its dabs" (
  seed: u64,
  tolerance: Tolerance,
) {
  var rng = random.new(seed)
  ((coat, to), deepest) = (any_darkening(edit rng), 50 + rng.below(30))
  plan = plan_for([coat, mix(coat, black, deepest)], [to], tolerance: tolerance)
  for percent in deepest..=100 {
    shade = mix(coat, black, percent)
    if is_held_back(shade, coat, percent) { continue }
    expect gap(after(shade, plan), mix(to, black, percent)) <= 6
  }
}
