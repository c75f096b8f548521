import random
import ./ink_and_paper { Clearance }
import ./plan { Palette }
import ./ramp { full_strength }
import ./test_colors { black, blue, brown, gray, hex, ink, mix, paper, red, skin, white, yellow }
import ./test_plans { after, is_left_alone, plan_for }
import ./wedge { Tolerance, default_tolerance }

fn paint_of(dab: Color) -> Paint { Paint([dab], yellow, default_tolerance) }

test "a paint's first dab has full strength" (
  dab: Color,
  others: List<Color>,
  becomes: Color,
  tolerance: Tolerance,
) {
  expect strength_in(Paint([dab] + others, becomes, tolerance), dab) == full_strength
}

test "a faint dab that's clear of ink and paper is well inside its own fence" {
  level = each(0, 40, 128, 209)
  (low, high) = (u8(level), u8(level + 19))
  dab = each(Color(high, low, low), Color(high, high, low), Color(low, low + 9, high))
  paint = Paint([each(red, blue, gray), dab], yellow, each(1, 44))
  for ramp in paint.dabs[1].fence { expect height_at(ramp, dab) >= full_strength }
}

test "a shadow or a wash holds its share of the paint" {
  percent = each(40, 50, 75, 90)
  strength = strength_in(paint_of(red), mix(red, each(black, white), percent))
  expect (strength - full_strength * percent / 100).abs() <= 2
}

test "paper, ink, skin and other paints don't belong to red" {
  expect strength_in(paint_of(red), each(paper, ink, skin, yellow, blue, gray, black, white)) == 0
}

test "skin and orange don't belong to a dark brown of the same hue" {
  expect strength_in(paint_of(Color(80, 50, 30)), each(skin, Color(230, 130, 50))) == 0
}

test "cream paper doesn't belong to a brown or a yellow of the same hue" {
  dab = each(Color(106, 74, 43), yellow, Color(220, 190, 130))
  expect strength_in(paint_of(dab), lightened(paper, each(-12..=5))) == 0
}

test "a gray paint takes in its grain, but not ink, paper or colors" {
  expect strength_in(paint_of(gray), each(Color(140, 142, 141), Color(115, 112, 118)))
    == full_strength
  expect strength_in(paint_of(gray), each(paper, ink, skin, red, blue)) == 0
}

type Percent = Int where 0 <= it <= 100

// This much of any color leaves a gray with no clear hue.
type Trace = Int where 0 <= it <= 12

test "no dab lets a colored paint take in a gray, from black ink to white paper" (
  tint: Color,
  percent: Percent,
  level: u8,
  becomes: Color,
  tolerance: Tolerance,
) {
  neutral = Color(level, level, level)
  for coat in [red, yellow, blue, brown] {
    paint = Paint([coat, mix(tint, neutral, percent)], becomes, tolerance)
    for cast in 0..=3 { expect strength_in(paint, mix(tint, neutral, cast)) == 0 }
  }
}

test "no faint highlight lets a colored paint take in cream paper" (
  tint: Color,
  amount: Trace,
  cream: Percent,
  becomes: Color,
  tolerance: Tolerance,
) {
  for coat in [red, yellow, blue, brown] {
    for darker in 0..=12 by 4 {
      paint = Paint([coat, mix(tint, lightened(white, -darker), amount)], becomes, tolerance)
      expect strength_in(paint, lightened(mix(paper, white, cream), -darker)) == 0
    }
  }
}

test "no paint takes in paper that's clearly lighter than its dab" (
  tint: Color,
  percent: Percent,
  becomes: Color,
  tolerance: Tolerance,
) {
  dab = mix(mix(tint, paper, percent), black, 80)
  for darker in 0..=12 by 4 {
    expect strength_in(Paint([dab], becomes, tolerance), lightened(paper, -darker)) == 0
  }
}

test "another dab or a wider tolerance takes in another hue" {
  rust = Color(180, 104, 40)
  expect strength_in(paint_of(red), rust) == 0
  expect strength_in(Paint([red, rust], yellow, default_tolerance), rust) > 180
  expect strength_in(Paint([red], yellow, 30), rust) > 180
}

fn gap(a: Color, b: Color) -> Int {
  max((Int(a.red) - b.red).abs(), max((Int(a.green) - b.green).abs(), (Int(a.blue) - b.blue).abs()))
}

test "the first dab becomes exactly the new color" (from: Color, to: Color) {
  expect after(from, plan_for([from], [to])) == to
}

test "changing a color to itself changes nothing" (dab: Color, pixel: Pixel) {
  expect recolored(pixel, plan_for([dab], [dab])) == pixel
}

test "shadows, washes and the edges of ink lines become the same mix of the new color" {
  (other, percent, to) = (each(black, white), each(40..=100), each(yellow, blue, gray))
  expect gap(after(mix(red, other, percent), plan_for([red], [to])), mix(to, other, percent)) <= 2
}

test "grain is just as light or dark in the new color as it was in the old" {
  (from, grain) = (each(red, blue, gray), each(-15..=15))
  expect gap(after(lightened(from, grain), plan_for([from], [yellow])), lightened(yellow, grain))
    <= 1
}

fn lightened(color: Color, levels: Int) -> Color {
  Color(u8(color.red + levels), u8(color.green + levels), u8(color.blue + levels))
}

test "a light coat that's made dark keeps its folds" {
  (coat, shadow, to, expected) = each(
    (Color(208, 208, 200), Color(112, 112, 104), Color(47, 79, 63), Color(25, 43, 34)),
    (Color(168, 200, 232), Color(84, 100, 116), Color(96, 24, 32), Color(48, 12, 16)),
  )

  plan = plan_for([coat, shadow], [to])
  expect gap(after(shadow, plan), expected) <= 6
}

test "so does a middling one" {
  (coat, shadow, to, expected): (u32, u32, u32, u32) = each(
    (0x787878, 0x484848, 0x203020, 0x131d13),
    (0x708068, 0x434d3e, 0x203020, 0x131d13),
    (0x607890, 0x3a4856, 0x401018, 0x260a0e),
  )

  expect gap(after(hex(shadow), plan_for([hex(coat), hex(shadow)], [hex(to)])), hex(expected)) <= 6
}

test "so does a cream coat whose fold is as light as paper" {
  (coat, shadow) = (Color(252, 243, 216), Color(249, 241, 214))
  plan = plan_for([coat, shadow], [red], tolerance: each(1, 11))
  expect gap(after(shadow, plan), mix(red, black, 99)) <= 6
}

test "a scanner's color noise gets no coarser in those folds" {
  (coat, to) =
    each((Color(208, 208, 200), Color(47, 79, 63)), (Color(168, 200, 232), Color(96, 24, 32)))
  shadow = mix(coat, black, 50)
  plan = plan_for([coat, shadow], [to])
  noise = each(-5..=5)
  noisy = each(
    Color { ..shadow, red: u8(shadow.red + noise) },
    Color { ..shadow, green: u8(shadow.green + noise) },
    Color { ..shadow, blue: u8(shadow.blue + noise) },
  )

  expect gap(after(noisy, plan), after(shadow, plan)) <= noise.abs()
}

fn total_of(color: Color) -> Int { Int(color.red) + color.green + color.blue }

fn any_color(edit rng: random.Rng) -> Color { Color.of_pixel(u32.wrap(rng.next())) }

// The coat is anything from vivid to black, gray or white. The other color is darker.
fn any_darkening(edit rng: random.Rng) -> (Color, Color) {
  loop {
    neutral = [white, black, any_gray(edit rng)][rng.below(3)]
    coat = mix(any_color(edit rng), neutral, rng.below(101))
    to = mix(any_color(edit rng), black, [100, rng.below(101)][rng.below(2)])
    if total_of(to) < total_of(coat) { return (coat, to) }
  }
}

// Whether the fade toward ink, which comes first, allows less than this much of the change.
fn is_held_back(shade: Color, coat: Color, percent: Int) -> Bool {
  Clearance.of(coat) is not none and 100 * Int(ink_and_paper.levels_from_ink(shade)) < 12 * percent
}

test "any coat's dabbed shadow becomes the darker color, dimmed alike" (
  seed: u64,
  tolerance: Tolerance,
) {
  var rng = random.new(seed)
  for percent in 50..=100 {
    (coat, to) = any_darkening(edit rng)
    (shadow, expected) = (mix(coat, black, percent), mix(to, black, percent))
    if is_held_back(shadow, coat, percent) { continue }
    there = Palette { old_dabs: [coat, shadow], new_dabs: [to], tolerance }
    back = Palette { old_dabs: [to], new_dabs: [coat, shadow], tolerance, is_swap: true }
    expect gap(after(shadow, Plan(there)), expected) <= 6
    expect shadow == to or gap(after(shadow, Plan(back)), expected) <= 6
  }
}

test "the grain of any coat that's made darker only softens in proportion" (seed: u64) {
  var rng = random.new(seed)
  for percent in 50..=100 by 5 {
    (coat, to) = any_darkening(edit rng)
    shade = mix(coat, black, percent)
    plan = plan_for([coat, shade], [to])

    // Grain needs room on both sides of every level.
    if not [shade, after(shade, plan)].all(color => gap(color, gray) < 110) { continue }
    (light, dark) = (lightened(shade, 5), lightened(shade, -5))

    // Near ink or paper, the change is fading out.
    if is_held_back(dark, coat, percent) { continue }
    if light.red > 212 and light.green > 212 and light.blue > 196 { continue }
    contrast = total_of(after(light, plan)) - total_of(after(dark, plan))
    expect 30 * total_of(to) / total_of(coat) - 4 <= contrast <= 30 + 4
  }
}

test "the shades between two dabs change with them" {
  (plan, (shade, expected)): (Plan, (u32, u32)) = each(
    (
      plan_for([hex(0xf4d0dc), hex(0x7a686e)], [hex(0x203060)]),
      each((0xd6b6c1, 0x1c2a54), (0xb79ca5, 0x182448), (0x98828a, 0x141e3c)),
    ),
    (plan_for([hex(0xd8d0f0), hex(0x6c6878)], [hex(0x203060)]), (0xa29cb4, 0x182448)),
    (plan_for([hex(0xd0d0c8), hex(0x707068)], [hex(0x2f4f3f)]), (0xa0a098, 0x243d30)),
    (plan_for([hex(0x8fb8b6), hex(0x70908e)], [hex(0xa67da2)], tolerance: 1), (0x8bb2b1, 0xa1799d)),
  )

  expect gap(after(hex(shade), plan), hex(expected)) <= 6
}

test "but not if the second is lighter, or of another hue" {
  dabs: [u32; 2] = each([0x707068, 0xd0d0c8], [0xd0d0c8, 0x501010], [0xc8c0e0, 0x304030])
  expect plan_for(dabs.map(hex), [hex(0x2f4f3f)]).old_paint.between.is_empty()
}

test "a vivid coat's own dabs leave no shade short, so it has no more fences to measure" {
  expect plan_for([hex(0xbe3731), hex(0x601b1c), hex(0xc84b46)], [hex(0xe8b820)]).old_paint.between
    .is_empty()
}

test "a shade between two dabs is no dab to protection, or to a swap" {
  (shade, tinted) = (hex(0xa0a098), hex(0xa0a0b0))
  palette = Palette { old_dabs: [hex(0xd0d0c8), hex(0x707068)], new_dabs: [hex(0x2f4f3f)] }
  expect is_left_alone(shade, Plan(Palette { ..palette, protected: [tinted] }))

  // The other paint holds less than half of it, but the old dabs alone hold none.
  swapping = Palette { ..palette, new_dabs: [tinted], is_swap: true }
  expect -full_strength / 2 < weight_of(shade.pixel(), Plan(swapping)) < 0
  expect after(shade, Plan(Palette { ..palette, is_swap: true })) == after(shade, Plan(palette))
}

test "a dab of a deep shadow leaves the ink alone" {
  (shadow, outline) = (Color(55, 39, 36), Color(36, 30, 30))
  plan = plan_for([brown, shadow], [yellow])
  expect after(outline, plan) == outline
  expect weight_of(shadow.pixel(), plan) > full_strength / 2
}

test "a dab of a pale highlight leaves the paper alone" {
  (coat, highlight) = each((red, Color(240, 220, 208)), (blue, Color(216, 224, 240)))
  plan = plan_for([coat, highlight], [yellow])
  expect [after(paper, plan), after(white, plan)] == [paper, white]
  expect after(highlight, plan) != highlight
}

test "a pale coat leaves the paper alone" {
  expect after(paper, plan_for([Color(227, 204, 204)], [red])) == paper
}

test "a dark green coat leaves black ink alone" {
  expect after(Color(32, 32, 32), plan_for([Color(47, 79, 63)], [yellow])) == Color(32, 32, 32)
}

test "a dab of a yellow highlight leaves cream paper alone" {
  highlight = Color(248, 236, 192)
  plan = plan_for([yellow, highlight], [blue])
  expect after(paper, plan) == paper
  expect after(highlight, plan) != highlight
}

type InkLevel = Int where 0 <= it <= 46
type Cast = Int where 0 <= it <= 10

// The second dab takes in the ground if any dab can.
fn expect_fade(coat: Color, ground: Color, next_to_it: Color, tolerance: Tolerance) {
  dabs: List<Color> = [coat, ground, mix(coat, ground, 20)]
  for palette in [
    Palette { old_dabs: dabs, new_dabs: [blue], tolerance },
    Palette { old_dabs: [blue], new_dabs: dabs, tolerance, is_swap: true },
  ] {
    plan = Plan(palette)
    expect after(ground, plan) == ground and not is_similar(ground.pixel(), plan)
    expect weight_of(next_to_it.pixel(), plan).abs() <= full_strength / 8
  }
}

test "the change to any dark coat fades out on the way to any ink" (
  level: InkLevel,
  cast: Cast,
  tint: (Cast, Cast, Cast),
  tolerance: Tolerance,
) {
  ground = Color(u8(level), u8(level + 10), u8(level + cast))
  coat = Color(u8(level + tint.0), u8(level + 28 + tint.1), u8(level + 3 * tint.2))
  expect_fade(coat, ground, Color { ..ground, green: ground.green + 1 }, tolerance)
}

test "the change to any pale coat fades out on the way to any paper" (
  cast: (Cast, Cast),
  tint: (Cast, Cast, Cast),
  tolerance: Tolerance,
) {
  ground = Color(u8(224 + 3 * cast.0), u8(224 + 3 * cast.1), 208)
  coat = Color(u8(224 + 3 * tint.0), u8(205 + 5 * tint.1), u8(200 - 3 * tint.2))
  expect_fade(coat, ground, Color { ..ground, blue: 207 }, tolerance)
}

test "a muted coat leaves grays and other hues alone" {
  (plan, other) = each(
    (plan_for([hex(0xc8c0e0)], [hex(0x1c2860)]), hex(each(0xc0d0e0, 0xc8c8c8))),
    (
      plan_for([hex(0xc8c0e0), hex(0x9690a8)], [hex(0x1c2860)]),
      hex(each(0xc0d0e0, 0xc8c8c8, 0x909ca8, 0x969696)),
    ),
    (plan_for([hex(0xc8c0e0)], [hex(0x1c2860)], tolerance: each(20, 44)), hex(0xc8c8c8)),
    (plan_for([hex(0xc4aaac), hex(0x484748)], [hex(0x1c2860)], tolerance: 1), hex(0xb1a0aa)),
    (plan_for([hex(0x8a9a7e)], [hex(0xc0302a)]), hex(each(0x8c8c8c, 0x9a8c7e))),
    (plan_for([hex(0x2f4f3f)], [hex(0xe8b820)]), hex(each(0x404040, 0x2f404f))),
  )

  expect is_left_alone(other, plan)
}

test "a muted coat takes its own shadow along, dabbed or not" {
  plan = each(
    plan_for([hex(0xc8c0e0)], [hex(0x1c2860)]),
    plan_for([hex(0xc8c0e0), hex(0x9690a8)], [hex(0x1c2860)]),
  )
  expect gap(after(hex(0x9690a8), plan), hex(0x151e48)) <= 6
}

// Returns the colors that are within this many of each of the color's levels.
fn colors_around(color: Color, levels: Int) -> List<Color> {
  var colors = List<Color>()
  for r in max(color.red - levels, 0)..=min(color.red + levels, 255) {
    for g in max(color.green - levels, 0)..=min(color.green + levels, 255) {
      for b in max(color.blue - levels, 0)..=min(color.blue + levels, 255) {
        colors.push(Color(u8(r), u8(g), u8(b)))
      }
    }
  }

  colors
}

fn has_no_flecks(shade: Color, plan: Plan) -> Bool {
  least = 3 * weight_of(shade.pixel(), plan) / 4
  least > 0 and colors_around(shade, 2).all(grain => weight_of(grain.pixel(), plan) >= least)
}

test "a muted coat's grain gets at least three quarters of its change" {
  (coat, to): (u32, u32) = each((0xc8c0e0, 0x1c2860), (0x8a9a7e, 0xc0302a), (0x2f4f3f, 0xe8b820))
  expect has_no_flecks(hex(coat), plan_for([hex(coat)], [hex(to)]))
}

// Moves each level by at most this many.
fn nudged(color: Color, levels: Size, edit rng: random.Rng) -> Color {
  [r, g, b] = [color.red, color.green, color.blue].map(
    level => u8((level + rng.below(2 * levels + 1) - levels).clamp(0, 255))
  ) else {
    panic("a color has three levels")
  }

  Color(r, g, b)
}

fn any_gray(edit rng: random.Rng) -> Color { mix(white, black, rng.below(101)) }

// It isn't exempt, and its levels are at most twice this many apart.
fn any_hued_coat(levels: Size, edit rng: random.Rng) -> Color {
  loop {
    coat = nudged(any_gray(edit rng), levels, edit rng)
    if Clearance.of(coat) is not none { return coat }
  }
}

// In degrees around the color wheel. A pure gray has none.
fn hue_of(r: Int, g: Int, b: Int) -> F64? {
  if r == g and g == b { return none }
  (F64(g - b) * F64(3).sqrt()).atan2(F64(2 * r - g - b)).to_degrees()
}

// The noise may take a level past 0 or 255, since a scanner clips it there. It's tried in halves,
// since near gray a whole level can step right over a narrow range of hues.
fn is_hue_within(color: Color, dab: Color, degrees: Int, noise: Size = 0) -> Bool {
  from = hue_of(dab.red, dab.green, dab.blue) else return false
  for r in 2 * (color.red - noise)..=2 * (color.red + noise) {
    for g in 2 * (color.green - noise)..=2 * (color.green + noise) {
      for b in 2 * (color.blue - noise)..=2 * (color.blue + noise) {
        to = hue_of(r, g, b) else continue
        if min((to - from).abs(), 360.0 - (to - from).abs()) <= F64(degrees) { return true }
      }
    }
  }

  false
}

test "a paint with a hue only takes in hues near a dab's, but for 3 levels of noise" (
  seed: u64,
  tolerance: Tolerance,
) {
  var rng = random.new(seed)
  coat = any_hued_coat([16, 30, 128][rng.below(3)], edit rng)
  others = List.filled_by(rng.below(3), _ => {
    shade = mix(coat, [black, any_gray(edit rng)][rng.below(2)], rng.below(101))
    nudged(shade, [0, 2, 12][rng.below(3)], edit rng)
  })

  dabs = [coat] + others
  plan = plan_for(dabs, [any_color(edit rng)], tolerance: tolerance)
  for _ in 0..300 {
    shade = mix(dabs[rng.below(dabs.size)], any_gray(edit rng), 50 + rng.below(51))
    color = nudged(shade, rng.below(30), edit rng)
    if is_left_alone(color, plan) { continue }
    expect hue_of(color.red, color.green, color.blue) is not none
    expect [0, 3].any(noise => dabs.any(dab => is_hue_within(color, dab, 2 * tolerance, noise)))
  }
}

// Returns a coat, and a darker dab that's of its hue, or else is gray as the coat is.
fn any_fold(tolerance: Tolerance, edit rng: random.Rng) -> (Color, Color) {
  is_gray = rng.below(4) == 0
  loop {
    coat = if is_gray {
      nudged(any_gray(edit rng), 8, edit rng)
    } else {
      any_hued_coat([16, 40, 200][rng.below(3)], edit rng)
    }

    shadow = mix(coat, [black, any_gray(edit rng)][rng.below(2)], rng.below(101))
    dab = if is_gray {
      nudged(any_gray(edit rng), 8, edit rng)
    } else {
      nudged(shadow, [0, 3, 8, 60][rng.below(4)], edit rng)
    }

    is_alike = is_gray or is_hue_within(dab, coat, tolerance)
    if is_alike and total_of(dab) < total_of(coat) { return (coat, dab) }
  }
}

test "any shade between the first dab and a darker one comes out as if it were dabbed" (
  seed: u64,
  tolerance: Tolerance,
) {
  var rng = random.new(seed)
  ((coat, dab), to) = (any_fold(tolerance, edit rng), any_color(edit rng))
  palette = Palette { old_dabs: [coat, dab], new_dabs: [to], tolerance }
  plan = Plan(palette)
  for tenth in 0..10 {
    shade = mix(coat, dab, 10 * tenth + rng.below(10))
    dabbed = Plan(Palette { ..palette, old_dabs: [coat, dab, shade] })
    expect gap(after(shade, plan), after(shade, dabbed)) <= 6
  }
}

test "any coat that's made darker keeps its folds between its dabs" (
  seed: u64,
  tolerance: Tolerance,
) {
  var rng = random.new(seed)
  ((coat, to), deepest) = (any_darkening(edit rng), 50 + rng.below(30))
  plan = plan_for([coat, mix(coat, black, deepest)], [to], tolerance: tolerance)
  for percent in deepest..=100 {
    shade = mix(coat, black, percent)
    if is_held_back(shade, coat, percent) { continue }
    expect gap(after(shade, plan), mix(to, black, percent)) <= 6
  }
}

// Whether the color's grain is past the fades toward ink and paper.
fn is_in_the_clear(color: Color) -> Bool {
  min(ink_and_paper.levels_from_ink(color), ink_and_paper.levels_from_paper(color)) >= 16
}

test "any muted coat's grain changes with it, at any tolerance" (
  seed: u64,
  to: Color,
  tolerance: Tolerance,
) {
  var rng = random.new(seed)
  coat = any_hued_coat(15, edit rng)
  plan = plan_for([coat], [to], tolerance: tolerance)
  expect has_no_flecks(coat, plan) or not is_in_the_clear(coat)
}

test "a pixel keeps its transparency, and an invisible one is left alone" {
  var pixels = [red.pixel(alpha: 90), red.pixel(alpha: 0), ink.pixel()]
  _ = recolor(edit pixels, plan_for([red], [yellow]))
  expect pixels == [yellow.pixel(alpha: 90), red.pixel(alpha: 0), ink.pixel()]
}

test "a protected color stays, and the change fades out on the way to it" {
  lips = Color(200, 70, 80)
  expect after(lips, plan_for([red], [yellow])) != lips

  plan = plan_for([red], [yellow], protected: [blue, lips])
  expect after(red, plan) == yellow
  for percent in 0..=50 {
    expect after(mix(red, lips, percent), plan) == mix(red, lips, percent)
  }

  fading = [55, 60].map(percent => weight_of(mix(red, lips, percent).pixel(), plan))
  expect 0 < fading[0] < full_strength / 2 < fading[1] < full_strength
}

test "the fade toward protected ink stays soft, whatever else is near a dab" {
  palette = each(
    Palette { old_dabs: [red], new_dabs: [yellow], protected: [ink] },
    Palette { old_dabs: [red], new_dabs: [yellow], protected: [ink, Color(200, 58, 56)] },
    Palette {
      old_dabs: [red],
      new_dabs: [yellow, Color(40, 32, 8)],
      protected: [ink],
      is_swap: true,
    },
    Palette { old_dabs: [red, Color(36, 12, 10)], new_dabs: [yellow], protected: [ink] },
  )

  plan = Plan(palette)
  weights = List.filled_by(41, i => weight_of(mix(red, black, 50 + i).pixel(), plan))
  expect weights[0] == 0 and weights[40] > 220
  for i in 0..40 {
    expect (weights[i + 1] - weights[i]).abs() <= full_strength / 8
  }
}

test "a color that's both dabbed and protected stays" (dab: Color, pixel: Pixel) {
  plan = plan_for([dab], [yellow], protected: [dab])
  expect after(dab, plan) == dab and recolored(pixel, plan) == pixel
}

test "the first dab changes in full, however near a protected color is" (dab: Color, kept: Color) {
  plan = plan_for([dab], [yellow], protected: [kept])
  expect after(dab, plan) == if kept == dab { dab } else { yellow }
}

test "a shadow that's closer to protected ink needs a dab of its own" {
  shadow = mix(red, black, 45)
  palette = Palette { old_dabs: [red], new_dabs: [yellow], protected: [ink] }
  expect after(shadow, Plan(palette)) == shadow

  dabbed = Plan(Palette { ..palette, old_dabs: [red, shadow] })
  expect gap(after(shadow, dabbed), mix(yellow, black, 45)) <= 2
}

test "a faint pixel is similar just when it's within 16 of a dab, and would change" {
  shadow = Color(60, 16, 14)
  palette = each(
    Palette { old_dabs: [red, shadow], new_dabs: [yellow] },
    Palette { old_dabs: [yellow], new_dabs: [red, shadow], is_swap: true },
  )

  (near, far) = (Color(44, 16, 14), Color(44, 17, 14))
  expect is_similar(near.pixel(), Plan(palette))
  expect after(far, Plan(palette)) != far and not is_similar(far.pixel(), Plan(palette))
  expect not is_similar(near.pixel(alpha: 0), Plan(palette))
  expect not is_similar(near.pixel(), Plan(Palette { ..palette, protected: [near] }))

  // This change is too slight to move the shadow by a level.
  slight = plan_for([red, shadow], [lightened(red, 1)])
  expect not is_similar(shadow.pixel(), slight)
}

test "any two colors trade places, however alike they are" (first: Color, second: Color) {
  plan = plan_for([first], [second], is_swap: true)
  expect after(first, plan) == second and after(second, plan) == first
}

test "a color that's dabbed for both sides of a swap stays" {
  plan = plan_for([red], [Color(200, 70, 40), red], is_swap: true)
  expect after(red, plan) == red
}

test "a swap keeps the shadows of both paints, and leaves the rest alone" {
  (plan, percent) = (plan_for([red], [yellow], is_swap: true), each(40, 60, 80))
  expect gap(after(mix(red, black, percent), plan), mix(yellow, black, percent)) <= 2
  expect gap(after(mix(yellow, black, percent), plan), mix(red, black, percent)) <= 2
  for color in [paper, ink, blue, gray] { expect after(color, plan) == color }
}

test "in a swap, a dabbed shadow and its grain go the same way as their paint" {
  (coat, shadow, other) = each(
    (yellow, Color(106, 84, 16), Color(104, 72, 40)),
    (red, Color(96, 27, 28), Color(128, 0, 0)),
    (blue, Color(22, 40, 80), Color(32, 44, 72)),
  )

  palette = Palette { old_dabs: [coat, shadow], new_dabs: [other] }
  grain = lightened(shadow, each(0, -3, 3))
  expect after(grain, Plan(Palette { ..palette, is_swap: true })) == after(grain, Plan(palette))
}

test "in a swap, a pixel that's weak in one paint goes with the stronger" {
  expect after(Color(208, 100, 95), plan_for([red], [Color(192, 96, 32)], is_swap: true))
    == Color(208, 136, 88)
}

test "in a swap, a pixel that's half strong in both paints goes with the nearer dab" {
  expect after(Color(160, 40, 35), plan_for([red], [Color(128, 0, 0)], is_swap: true))
    == Color(107, 0, 0)
}

test "it doesn't matter which color of a swap is called the old one" (
  chosen: Palette,
  percent: u8,
) {
  there = Palette { ..chosen, is_swap: true }
  back = Palette { ..there, old_dabs: there.new_dabs, new_dabs: there.old_dabs }
  color = mix(there.old_dabs[0], there.new_dabs[0], percent % 101)
  expect after(color, Plan(there)) == after(color, Plan(back))
}

test "a swap protects colors from both paints" {
  (lips, hair) = (Color(200, 70, 80), Color(225, 190, 70))
  plan = plan_for([red], [yellow], protected: [lips, hair], is_swap: true)
  expect [red, yellow, lips, hair].map(color => after(color, plan)) == [yellow, red, lips, hair]
}

// Whether each level is between the other two colors', ends included.
fn lies_between(color: Color, from: Color, to: Color) -> Bool {
  min(from.red, to.red) <= color.red <= max(from.red, to.red)
    and min(from.green, to.green) <= color.green <= max(from.green, to.green)
    and min(from.blue, to.blue) <= color.blue <= max(from.blue, to.blue)
}

test "in a swap, a pixel that's protected from its own change doesn't get the other" {
  palette = Palette { old_dabs: [red], new_dabs: [hex(0x800000)], is_swap: true }
  expect after(hex(0x941230), Plan(palette)) == hex(0x73001a)

  protecting = Plan(Palette { ..palette, protected: [hex(0x68482a)] })
  expect lies_between(after(hex(0x941230), protecting), hex(0x941230), hex(0x73001a))
}
