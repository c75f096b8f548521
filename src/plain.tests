import ./test_colors { black, blue, gap, gray, ink, lightened, mix, red, white, yellow }
import ./test_plans { after, plan_for }

test "the first dab becomes exactly the new color" (from: Color, to: Color) {
  expect after(from, plan_for([from], [to])) == to
}

test "changing a color to itself changes nothing" (dab: Color, pixel: Pixel) {
  expect recolored(pixel, plan_for([dab], [dab])) == pixel
}

test "shadows, washes and the edges of ink lines become the same mix of the new color" {
  (other, percent, to) = (each(black, white), each(40..=100), each(yellow, blue, gray))
  expect gap(after(mix(red, other, percent), plan_for([red], [to])), mix(to, other, percent)) <= 2
}

test "grain is just as light or dark in the new color as it was in the old" {
  (from, grain) = (each(red, blue, gray), each(-15..=15))
  expect gap(after(lightened(from, grain), plan_for([from], [yellow])), lightened(yellow, grain))
    <= 1
}

test "a pixel keeps its transparency, and an invisible one is left alone" {
  var pixels = [red.pixel(alpha: 90), red.pixel(alpha: 0), ink.pixel()]
  _ = recolor(edit pixels, plan_for([red], [yellow]))
  expect pixels == [yellow.pixel(alpha: 90), red.pixel(alpha: 0), ink.pixel()]
}

test "a faint pixel is similar just when it's within 16 of a dab, and would change" {
  shadow = Color(60, 16, 14)
  palette = each(
    Palette { old_dabs: [red, shadow], new_dabs: [yellow] },
    Palette { old_dabs: [yellow], new_dabs: [red, shadow], is_swap: true },
  )

  (near, far) = (Color(44, 16, 14), Color(44, 17, 14))
  expect is_similar(near.pixel(), Plan(palette))
  expect after(far, Plan(palette)) != far and not is_similar(far.pixel(), Plan(palette))
  expect not is_similar(near.pixel(alpha: 0), Plan(palette))
  expect not is_similar(near.pixel(), Plan(Palette { ..palette, protected: [near] }))

  // This change is too slight to move the shadow by a level.
  slight = plan_for([red, shadow], [lightened(red, 1)])
  expect not is_similar(shadow.pixel(), slight)
}
