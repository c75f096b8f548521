import random
import ./ink_and_paper
import ./ramp { full_strength }
import ./test_colors {
  black, blue, brown, gap, gray, hex, ink, is_hue_within, lightened, mix, paper, red, skin,
  wheel_hue, white, yellow,
}
import ./test_plans { after, is_left_alone, plan_for }
import ./test_random { any_color, any_gray, any_hued_coat, nudged }
import ./wedge { Tolerance, default_tolerance }

fn paint_of(dab: Color) -> Paint { Paint([dab], yellow, default_tolerance) }

test "a paint's first dab has full strength" (
  dab: Color,
  others: List<Color>,
  becomes: Color,
  tolerance: Tolerance,
) {
  expect strength_in(Paint([dab] + others, becomes, tolerance), dab) == full_strength
}

test "a faint dab that's clear of ink and paper is well inside its own fence" {
  level = each(0, 40, 128, 209)
  (low, high) = (u8(level), u8(level + 19))
  dab = each(Color(high, low, low), Color(high, high, low), Color(low, low + 9, high))
  paint = Paint([each(red, blue, gray), dab], yellow, each(1, 44))
  for ramp in paint.dabs[1].fence { expect height_at(ramp, dab) >= full_strength }
}

test "a shadow or a wash holds its share of the paint" {
  percent = each(40, 50, 75, 90)
  strength = strength_in(paint_of(red), mix(red, each(black, white), percent))
  expect (strength - full_strength * percent / 100).abs() <= 2
}

test "paper, ink, skin and other paints don't belong to red" {
  expect strength_in(paint_of(red), each(paper, ink, skin, yellow, blue, gray, black, white)) == 0
}

test "skin and orange don't belong to a dark brown of the same hue" {
  expect strength_in(paint_of(Color(80, 50, 30)), each(skin, Color(230, 130, 50))) == 0
}

test "cream paper doesn't belong to a brown or a yellow of the same hue" {
  dab = each(Color(106, 74, 43), yellow, Color(220, 190, 130))
  expect strength_in(paint_of(dab), lightened(paper, each(-12..=5))) == 0
}

test "a gray paint takes in its grain, but not ink, paper or colors" {
  expect strength_in(paint_of(gray), each(Color(140, 142, 141), Color(115, 112, 118)))
    == full_strength
  expect strength_in(paint_of(gray), each(paper, ink, skin, red, blue)) == 0
}

type Percent = Int where 0 <= it <= 100

// This much of any color leaves a gray with no clear hue.
type Trace = Int where 0 <= it <= 12

test "no dab lets a colored paint take in a gray, from black ink to white paper" (
  tint: Color,
  percent: Percent,
  level: u8,
  becomes: Color,
  tolerance: Tolerance,
) {
  neutral = Color(level, level, level)
  for coat in [red, yellow, blue, brown] {
    paint = Paint([coat, mix(tint, neutral, percent)], becomes, tolerance)
    for cast in 0..=3 { expect strength_in(paint, mix(tint, neutral, cast)) == 0 }
  }
}

test "no faint highlight lets a colored paint take in cream paper" (
  tint: Color,
  amount: Trace,
  cream: Percent,
  becomes: Color,
  tolerance: Tolerance,
) {
  for coat in [red, yellow, blue, brown] {
    for darker in 0..=12 by 4 {
      paint = Paint([coat, mix(tint, lightened(white, -darker), amount)], becomes, tolerance)
      expect strength_in(paint, lightened(mix(paper, white, cream), -darker)) == 0
    }
  }
}

test "no paint takes in paper that's clearly lighter than its dab" (
  tint: Color,
  percent: Percent,
  becomes: Color,
  tolerance: Tolerance,
) {
  dab = mix(mix(tint, paper, percent), black, 80)
  for darker in 0..=12 by 4 {
    expect strength_in(Paint([dab], becomes, tolerance), lightened(paper, -darker)) == 0
  }
}

test "another dab or a wider tolerance takes in another hue" {
  rust = Color(180, 104, 40)
  expect strength_in(paint_of(red), rust) == 0
  expect strength_in(Paint([red, rust], yellow, default_tolerance), rust) > 180
  expect strength_in(Paint([red], yellow, 30), rust) > 180
}

test "the first dab becomes exactly the new color" (from: Color, to: Color) {
  expect after(from, plan_for([from], [to])) == to
}

test "changing a color to itself changes nothing" (dab: Color, pixel: Pixel) {
  expect recolored(pixel, plan_for([dab], [dab])) == pixel
}

test "shadows, washes and the edges of ink lines become the same mix of the new color" {
  (other, percent, to) = (each(black, white), each(40..=100), each(yellow, blue, gray))
  expect gap(after(mix(red, other, percent), plan_for([red], [to])), mix(to, other, percent)) <= 2
}

test "grain is just as light or dark in the new color as it was in the old" {
  (from, grain) = (each(red, blue, gray), each(-15..=15))
  expect gap(after(lightened(from, grain), plan_for([from], [yellow])), lightened(yellow, grain))
    <= 1
}

test "a muted coat leaves grays and other hues alone" {
  (plan, other) = each(
    (plan_for([hex(0xc8c0e0)], [hex(0x1c2860)]), hex(each(0xc0d0e0, 0xc8c8c8))),
    (
      plan_for([hex(0xc8c0e0), hex(0x9690a8)], [hex(0x1c2860)]),
      hex(each(0xc0d0e0, 0xc8c8c8, 0x909ca8, 0x969696)),
    ),
    (plan_for([hex(0xc8c0e0)], [hex(0x1c2860)], tolerance: each(20, 44)), hex(0xc8c8c8)),
    (plan_for([hex(0xc4aaac), hex(0x484748)], [hex(0x1c2860)], tolerance: 1), hex(0xb1a0aa)),
    (plan_for([hex(0x8a9a7e)], [hex(0xc0302a)]), hex(each(0x8c8c8c, 0x9a8c7e))),
    (plan_for([hex(0x2f4f3f)], [hex(0xe8b820)]), hex(each(0x404040, 0x2f404f))),
  )

  expect is_left_alone(other, plan)
}

test "a muted coat takes its own shadow along, dabbed or not" {
  plan = each(
    plan_for([hex(0xc8c0e0)], [hex(0x1c2860)]),
    plan_for([hex(0xc8c0e0), hex(0x9690a8)], [hex(0x1c2860)]),
  )
  expect gap(after(hex(0x9690a8), plan), hex(0x151e48)) <= 6
}

// Returns the colors that are within this many of each of the color's levels.
fn colors_around(color: Color, levels: Int) -> List<Color> {
  var colors = List<Color>()
  for r in max(color.red - levels, 0)..=min(color.red + levels, 255) {
    for g in max(color.green - levels, 0)..=min(color.green + levels, 255) {
      for b in max(color.blue - levels, 0)..=min(color.blue + levels, 255) {
        colors.push(Color(u8(r), u8(g), u8(b)))
      }
    }
  }

  colors
}

fn has_no_flecks(shade: Color, plan: Plan) -> Bool {
  least = 3 * weight_of(shade.pixel(), plan) / 4
  least > 0 and colors_around(shade, 2).all(grain => weight_of(grain.pixel(), plan) >= least)
}

test "a muted coat's grain gets at least three quarters of its change" {
  (coat, to): (u32, u32) = each((0xc8c0e0, 0x1c2860), (0x8a9a7e, 0xc0302a), (0x2f4f3f, 0xe8b820))
  expect has_no_flecks(hex(coat), plan_for([hex(coat)], [hex(to)]))
}

test "a paint with a hue only takes in hues near a dab's, but for 3 levels of noise" (
  seed: u64,
  tolerance: Tolerance,
) {
  var rng = random.new(seed)
  coat = any_hued_coat([16, 30, 128][rng.below(3)], edit rng)
  others = List.filled_by(rng.below(3), _ => {
    shade = mix(coat, [black, any_gray(edit rng)][rng.below(2)], rng.below(101))
    nudged(shade, [0, 2, 12][rng.below(3)], edit rng)
  })

  dabs = [coat] + others
  plan = plan_for(dabs, [any_color(edit rng)], tolerance: tolerance)
  for _ in 0..300 {
    shade = mix(dabs[rng.below(dabs.size)], any_gray(edit rng), 50 + rng.below(51))
    color = nudged(shade, rng.below(30), edit rng)
    if is_left_alone(color, plan) { continue }
    expect wheel_hue(color.red, color.green, color.blue) is not none
    expect [0, 3].any(noise => dabs.any(dab => is_hue_within(color, dab, 2 * tolerance, noise)))
  }
}

// Whether the color's grain is past the fades toward ink and paper.
fn is_in_the_clear(color: Color) -> Bool {
  min(ink_and_paper.levels_from_ink(color), ink_and_paper.levels_from_paper(color)) >= 16
}

test "any muted coat's grain changes with it, at any tolerance" (
  seed: u64,
  to: Color,
  tolerance: Tolerance,
) {
  var rng = random.new(seed)
  coat = any_hued_coat(15, edit rng)
  plan = plan_for([coat], [to], tolerance: tolerance)
  expect has_no_flecks(coat, plan) or not is_in_the_clear(coat)
}

test "a pixel keeps its transparency, and an invisible one is left alone" {
  var pixels = [red.pixel(alpha: 90), red.pixel(alpha: 0), ink.pixel()]
  _ = recolor(edit pixels, plan_for([red], [yellow]))
  expect pixels == [yellow.pixel(alpha: 90), red.pixel(alpha: 0), ink.pixel()]
}

test "a protected color stays, and the change fades out on the way to it" {
  lips = Color(200, 70, 80)
  expect after(lips, plan_for([red], [yellow])) != lips

  plan = plan_for([red], [yellow], protected: [blue, lips])
  expect after(red, plan) == yellow
  for percent in 0..=50 {
    expect after(mix(red, lips, percent), plan) == mix(red, lips, percent)
  }

  fading = [55, 60].map(percent => weight_of(mix(red, lips, percent).pixel(), plan))
  expect 0 < fading[0] < full_strength / 2 < fading[1] < full_strength
}

test "the fade toward protected ink stays soft, whatever else is near a dab" {
  palette = each(
    Palette { old_dabs: [red], new_dabs: [yellow], protected: [ink] },
    Palette { old_dabs: [red], new_dabs: [yellow], protected: [ink, Color(200, 58, 56)] },
    Palette {
      old_dabs: [red],
      new_dabs: [yellow, Color(40, 32, 8)],
      protected: [ink],
      is_swap: true,
    },
    Palette { old_dabs: [red, Color(36, 12, 10)], new_dabs: [yellow], protected: [ink] },
  )

  plan = Plan(palette)
  weights = List.filled_by(41, i => weight_of(mix(red, black, 50 + i).pixel(), plan))
  expect weights[0] == 0 and weights[40] > 220
  for i in 0..40 {
    expect (weights[i + 1] - weights[i]).abs() <= full_strength / 8
  }
}

test "a color that's both dabbed and protected stays" (dab: Color, pixel: Pixel) {
  plan = plan_for([dab], [yellow], protected: [dab])
  expect after(dab, plan) == dab and recolored(pixel, plan) == pixel
}

test "the first dab changes in full, however near a protected color is" (dab: Color, kept: Color) {
  plan = plan_for([dab], [yellow], protected: [kept])
  expect after(dab, plan) == if kept == dab { dab } else { yellow }
}

test "a shadow that's closer to protected ink needs a dab of its own" {
  shadow = mix(red, black, 45)
  palette = Palette { old_dabs: [red], new_dabs: [yellow], protected: [ink] }
  expect after(shadow, Plan(palette)) == shadow

  dabbed = Plan(Palette { ..palette, old_dabs: [red, shadow] })
  expect gap(after(shadow, dabbed), mix(yellow, black, 45)) <= 2
}

test "a faint pixel is similar just when it's within 16 of a dab, and would change" {
  shadow = Color(60, 16, 14)
  palette = each(
    Palette { old_dabs: [red, shadow], new_dabs: [yellow] },
    Palette { old_dabs: [yellow], new_dabs: [red, shadow], is_swap: true },
  )

  (near, far) = (Color(44, 16, 14), Color(44, 17, 14))
  expect is_similar(near.pixel(), Plan(palette))
  expect after(far, Plan(palette)) != far and not is_similar(far.pixel(), Plan(palette))
  expect not is_similar(near.pixel(alpha: 0), Plan(palette))
  expect not is_similar(near.pixel(), Plan(Palette { ..palette, protected: [near] }))

  // This change is too slight to move the shadow by a level.
  slight = plan_for([red, shadow], [lightened(red, 1)])
  expect not is_similar(shadow.pixel(), slight)
}

test "any two colors trade places, however alike they are" (first: Color, second: Color) {
  plan = plan_for([first], [second], is_swap: true)
  expect after(first, plan) == second and after(second, plan) == first
}

test "a color that's dabbed for both sides of a swap stays" {
  plan = plan_for([red], [Color(200, 70, 40), red], is_swap: true)
  expect after(red, plan) == red
}

test "a swap keeps the shadows of both paints, and leaves the rest alone" {
  (plan, percent) = (plan_for([red], [yellow], is_swap: true), each(40, 60, 80))
  expect gap(after(mix(red, black, percent), plan), mix(yellow, black, percent)) <= 2
  expect gap(after(mix(yellow, black, percent), plan), mix(red, black, percent)) <= 2
  for color in [paper, ink, blue, gray] { expect after(color, plan) == color }
}

test "in a swap, a dabbed shadow and its grain go the same way as their paint" {
  (coat, shadow, other) = each(
    (yellow, Color(106, 84, 16), Color(104, 72, 40)),
    (red, Color(96, 27, 28), Color(128, 0, 0)),
    (blue, Color(22, 40, 80), Color(32, 44, 72)),
  )

  palette = Palette { old_dabs: [coat, shadow], new_dabs: [other] }
  grain = lightened(shadow, each(0, -3, 3))
  expect after(grain, Plan(Palette { ..palette, is_swap: true })) == after(grain, Plan(palette))
}

test "in a swap, a pixel that's weak in one paint goes with the stronger" {
  expect after(Color(208, 100, 95), plan_for([red], [Color(192, 96, 32)], is_swap: true))
    == Color(208, 136, 88)
}

test "in a swap, a pixel that's half strong in both paints goes with the nearer dab" {
  expect after(Color(160, 40, 35), plan_for([red], [Color(128, 0, 0)], is_swap: true))
    == Color(107, 0, 0)
}

test "it doesn't matter which color of a swap is called the old one" (
  chosen: Palette,
  percent: u8,
) {
  there = Palette { ..chosen, is_swap: true }
  back = Palette { ..there, old_dabs: there.new_dabs, new_dabs: there.old_dabs }
  color = mix(there.old_dabs[0], there.new_dabs[0], percent % 101)
  expect after(color, Plan(there)) == after(color, Plan(back))
}

test "a swap protects colors from both paints" {
  (lips, hair) = (Color(200, 70, 80), Color(225, 190, 70))
  plan = plan_for([red], [yellow], protected: [lips, hair], is_swap: true)
  expect [red, yellow, lips, hair].map(color => after(color, plan)) == [yellow, red, lips, hair]
}

// Whether each level is between the other two colors', ends included.
fn lies_between(color: Color, from: Color, to: Color) -> Bool {
  min(from.red, to.red) <= color.red <= max(from.red, to.red)
    and min(from.green, to.green) <= color.green <= max(from.green, to.green)
    and min(from.blue, to.blue) <= color.blue <= max(from.blue, to.blue)
}

test "in a swap, a pixel that's protected from its own change doesn't get the other" {
  palette = Palette { old_dabs: [red], new_dabs: [hex(0x800000)], is_swap: true }
  expect after(hex(0x941230), Plan(palette)) == hex(0x73001a)

  protecting = Plan(Palette { ..palette, protected: [hex(0x68482a)] })
  expect lies_between(after(hex(0x941230), protecting), hex(0x941230), hex(0x73001a))
}
