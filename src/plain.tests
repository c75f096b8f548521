import ./paint { Tolerance, default_tolerance, full_strength }
import ./palette { black, blue, gray, ink, mix, paper, red, skin, white, yellow }

fn paint_of(dab: Color) -> Paint { Paint([dab], yellow, default_tolerance) }

test "a paint's first dab has full strength" (
  dab: Color,
  others: List<Color>,
  becomes: Color,
  tolerance: Tolerance,
) {
  expect strength_in(Paint([dab] + others, becomes, tolerance), dab) == full_strength
}

test "a shadow or a wash holds its share of the paint" {
  percent = each(40, 50, 75, 90)
  strength = strength_in(paint_of(red), mix(red, each(black, white), percent))
  expect (strength - full_strength * percent / 100).abs() <= 2
}

test "paper, ink, skin and other paints don't belong to red" {
  expect strength_in(paint_of(red), each(paper, ink, skin, yellow, blue, gray, black, white)) == 0
}

test "skin and orange don't belong to a dark brown of the same hue" {
  expect strength_in(paint_of(Color(80, 50, 30)), each(skin, Color(230, 130, 50))) == 0
}

test "a gray paint takes in its grain, but not ink, paper or colors" {
  expect strength_in(paint_of(gray), each(Color(140, 142, 141), Color(115, 112, 118)))
    == full_strength
  expect strength_in(paint_of(gray), each(paper, ink, skin, red, blue)) == 0
}

test "another dab or a wider tolerance takes in another hue" {
  rust = Color(180, 104, 40)
  expect strength_in(paint_of(red), rust) == 0
  expect strength_in(Paint([red, rust], yellow, default_tolerance), rust) > 180
  expect strength_in(Paint([red], yellow, 30), rust) > 180
}
