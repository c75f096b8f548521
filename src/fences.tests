// Which colors belong to a paint, and how strongly.
import random
import ./ink_and_paper
import ./paint { Paint }
import ./plain { strength_in, weight_of }
import ./plan { Plan }
import ./ramp { full_strength }
import ./test_colors {
  black, blue, brown, gap, gray, hex, ink, is_hue_within, lightened, mix, paper, red, skin,
  wheel_hue, white, yellow,
}
import ./test_plans { after, is_left_alone, plan_for }
import ./test_random { any_color, any_gray, any_hued_coat, nudged }
import ./wedge { Tolerance, default_tolerance }

type Percent = Int where 0 <= it <= 100

// This much of any color leaves a gray with no clear hue.
type Trace = Int where 0 <= it <= 12

fn paint_of(dab: Color) -> Paint { Paint([dab], yellow, default_tolerance) }

// Returns the colors that are within this many of each of the color's levels.
fn colors_around(color: Color, levels: Int) -> List<Color> {
  var colors = List<Color>()
  for r in max(color.red - levels, 0)..=min(color.red + levels, 255) {
    for g in max(color.green - levels, 0)..=min(color.green + levels, 255) {
      for b in max(color.blue - levels, 0)..=min(color.blue + levels, 255) {
        colors.push(Color(u8(r), u8(g), u8(b)))
      }
    }
  }

  colors
}

fn has_no_flecks(shade: Color, plan: Plan) -> Bool {
  least = 3 * weight_of(shade.pixel(), plan) / 4
  least > 0 and colors_around(shade, 2).all(grain => weight_of(grain.pixel(), plan) >= least)
}

// Whether the color's grain is past the fades toward ink and paper.
fn is_in_the_clear(color: Color) -> Bool {
  min(ink_and_paper.levels_from_ink(color), ink_and_paper.levels_from_paper(color)) >= 16
}

test "a paint's first dab has full strength" (
  dab: Color,
  others: List<Color>,
  becomes: Color,
  tolerance: Tolerance,
) {
  expect strength_in(Paint([dab] + others, becomes, tolerance), dab) == full_strength
}

test "a faint dab that's clear of ink and paper is well inside its own fence" {
  level = each(0, 40, 128, 209)
  (low, high) = (u8(level), u8(level + 19))
  dab = each(Color(high, low, low), Color(high, high, low), Color(low, low + 9, high))
  paint = Paint([each(red, blue, gray), dab], yellow, each(1, 44))
  for ramp in paint.dabs[1].fence { expect ramp.height_at(dab) >= full_strength }
}

test "a shadow or a wash holds its share of the paint" {
  percent = each(40, 50, 75, 90)
  strength = strength_in(paint_of(red), mix(red, each(black, white), percent))
  expect (strength - full_strength * percent / 100).abs() <= 2
}

test "paper, ink, skin and other paints don't belong to red" {
  expect strength_in(paint_of(red), each(paper, ink, skin, yellow, blue, gray, black, white)) == 0
}

test "skin and orange don't belong to a dark brown of the same hue" {
  expect strength_in(paint_of(Color(80, 50, 30)), each(skin, Color(230, 130, 50))) == 0
}

test "cream paper doesn't belong to a brown or a yellow of the same hue" {
  dab = each(Color(106, 74, 43), yellow, Color(220, 190, 130))
  expect strength_in(paint_of(dab), lightened(paper, each(-12..=5))) == 0
}

test "a gray paint takes in its grain, but not ink, paper or colors" {
  expect strength_in(paint_of(gray), each(Color(140, 142, 141), Color(115, 112, 118)))
    == full_strength
  expect strength_in(paint_of(gray), each(paper, ink, skin, red, blue)) == 0
}

test "no dab lets a colored paint take in a gray, from black ink to white paper" (
  tint: Color,
  percent: Percent,
  level: u8,
  becomes: Color,
  tolerance: Tolerance,
) {
  neutral = Color(level, level, level)
  for coat in [red, yellow, blue, brown] {
    paint = Paint([coat, mix(tint, neutral, percent)], becomes, tolerance)
    for cast in 0..=3 { expect strength_in(paint, mix(tint, neutral, cast)) == 0 }
  }
}

test "no faint highlight lets a colored paint take in cream paper" (
  tint: Color,
  amount: Trace,
  cream: Percent,
  becomes: Color,
  tolerance: Tolerance,
) {
  for coat in [red, yellow, blue, brown] {
    for darker in 0..=12 by 4 {
      paint = Paint([coat, mix(tint, lightened(white, -darker), amount)], becomes, tolerance)
      expect strength_in(paint, lightened(mix(paper, white, cream), -darker)) == 0
    }
  }
}

test "no paint takes in paper that's clearly lighter than its dab" (
  tint: Color,
  percent: Percent,
  becomes: Color,
  tolerance: Tolerance,
) {
  dab = mix(mix(tint, paper, percent), black, 80)
  for darker in 0..=12 by 4 {
    expect strength_in(Paint([dab], becomes, tolerance), lightened(paper, -darker)) == 0
  }
}

test "another dab or a wider tolerance takes in another hue" {
  rust = Color(180, 104, 40)
  expect strength_in(paint_of(red), rust) == 0
  expect strength_in(Paint([red, rust], yellow, default_tolerance), rust) > 180
  expect strength_in(Paint([red], yellow, 30), rust) > 180
}

test "a muted coat leaves grays and other hues alone" {
  (plan, other) = each(
    (plan_for([hex(0xc8c0e0)], [hex(0x1c2860)]), hex(each(0xc0d0e0, 0xc8c8c8))),
    (
      plan_for([hex(0xc8c0e0), hex(0x9690a8)], [hex(0x1c2860)]),
      hex(each(0xc0d0e0, 0xc8c8c8, 0x909ca8, 0x969696)),
    ),
    (plan_for([hex(0xc8c0e0)], [hex(0x1c2860)], tolerance: each(20, 44)), hex(0xc8c8c8)),
    (plan_for([hex(0xc4aaac), hex(0x484748)], [hex(0x1c2860)], tolerance: 1), hex(0xb1a0aa)),
    (plan_for([hex(0x8a9a7e)], [hex(0xc0302a)]), hex(each(0x8c8c8c, 0x9a8c7e))),
    (plan_for([hex(0x2f4f3f)], [hex(0xe8b820)]), hex(each(0x404040, 0x2f404f))),
  )

  expect is_left_alone(other, plan)
}

test "a muted coat takes its own shadow along, dabbed or not" {
  plan = each(
    plan_for([hex(0xc8c0e0)], [hex(0x1c2860)]),
    plan_for([hex(0xc8c0e0), hex(0x9690a8)], [hex(0x1c2860)]),
  )
  expect gap(after(hex(0x9690a8), plan), hex(0x151e48)) <= 6
}

test "a muted coat's grain gets at least three quarters of its change" {
  (coat, to): (u32, u32) = each((0xc8c0e0, 0x1c2860), (0x8a9a7e, 0xc0302a), (0x2f4f3f, 0xe8b820))
  expect has_no_flecks(hex(coat), plan_for([hex(coat)], [hex(to)]))
}

test "any muted coat's grain changes with it, at any tolerance" (
  seed: u64,
  to: Color,
  tolerance: Tolerance,
) {
  var rng = random.new(seed)
  coat = any_hued_coat(15, edit rng)
  plan = plan_for([coat], [to], tolerance: tolerance)
  expect has_no_flecks(coat, plan) or not is_in_the_clear(coat)
}

test "a paint with a hue only takes in hues near a dab's, but for 3 levels of noise" (
  seed: u64,
  tolerance: Tolerance,
) {
  var rng = random.new(seed)
  coat = any_hued_coat([16, 30, 128][rng.below(3)], edit rng)
  others = List.filled_by(rng.below(3), _ => {
    shade = mix(coat, [black, any_gray(edit rng)][rng.below(2)], rng.below(101))
    nudged(shade, [0, 2, 12][rng.below(3)], edit rng)
  })

  dabs = [coat] + others
  plan = plan_for(dabs, [any_color(edit rng)], tolerance: tolerance)
  for _ in 0..300 {
    shade = mix(dabs[rng.below(dabs.size)], any_gray(edit rng), 50 + rng.below(51))
    color = nudged(shade, rng.below(30), edit rng)
    if is_left_alone(color, plan) { continue }
    expect wheel_hue(color.red, color.green, color.blue) is not none
    expect [0, 3].any(noise => dabs.any(dab => is_hue_within(color, dab, 2 * tolerance, noise)))
  }
}
