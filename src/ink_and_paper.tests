import ./plain { is_similar, weight_of }
import ./plan { Palette, Plan }
import ./test_colors { blue, brown, mix, paper, red, white, yellow }
import ./test_plans { after, plan_for }
import ./wedge { Tolerance }

type InkLevel = Int where 0 <= it <= 46
type Cast = Int where 0 <= it <= 10

// The second dab takes in the ground if any dab can.
fn expect_fade(coat: Color, ground: Color, next_to_it: Color, tolerance: Tolerance) {
  dabs: List<Color> = [coat, ground, mix(coat, ground, 20)]
  for palette in [
    Palette { old_dabs: dabs, new_dabs: [blue], tolerance },
    Palette { old_dabs: [blue], new_dabs: dabs, tolerance, is_swap: true },
  ] {
    plan = Plan(palette)
    expect after(ground, plan) == ground and not is_similar(ground.pixel(), plan)
    expect weight_of(next_to_it.pixel(), plan).abs() <= full_strength / 8
  }
}

test "a dab of a deep shadow leaves the ink alone" {
  (shadow, outline) = (Color(55, 39, 36), Color(36, 30, 30))
  plan = plan_for([brown, shadow], [yellow])
  expect after(outline, plan) == outline
  expect weight_of(shadow.pixel(), plan) > full_strength / 2
}

test "a dab of a pale highlight leaves the paper alone" {
  (coat, highlight) = each((red, Color(240, 220, 208)), (blue, Color(216, 224, 240)))
  plan = plan_for([coat, highlight], [yellow])
  expect [after(paper, plan), after(white, plan)] == [paper, white]
  expect after(highlight, plan) != highlight
}

test "a pale coat leaves the paper alone" {
  expect after(paper, plan_for([Color(227, 204, 204)], [red])) == paper
}

test "a dark green coat leaves black ink alone" {
  expect after(Color(32, 32, 32), plan_for([Color(47, 79, 63)], [yellow])) == Color(32, 32, 32)
}

test "a dab of a yellow highlight leaves cream paper alone" {
  highlight = Color(248, 236, 192)
  plan = plan_for([yellow, highlight], [blue])
  expect after(paper, plan) == paper
  expect after(highlight, plan) != highlight
}

test "the change to any dark coat fades out on the way to any ink" (
  level: InkLevel,
  cast: Cast,
  tint: (Cast, Cast, Cast),
  tolerance: Tolerance,
) {
  ground = Color(u8(level), u8(level + 10), u8(level + cast))
  coat = Color(u8(level + tint.0), u8(level + 28 + tint.1), u8(level + 3 * tint.2))
  expect_fade(coat, ground, Color { ..ground, green: ground.green + 1 }, tolerance)
}

test "the change to any pale coat fades out on the way to any paper" (
  cast: (Cast, Cast),
  tint: (Cast, Cast, Cast),
  tolerance: Tolerance,
) {
  ground = Color(u8(224 + 3 * cast.0), u8(224 + 3 * cast.1), 208)
  coat = Color(u8(224 + 3 * tint.0), u8(205 + 5 * tint.1), u8(200 - 3 * tint.2))
  expect_fade(coat, ground, Color { ..ground, blue: 207 }, tolerance)
}
