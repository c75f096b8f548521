// What protected colors hold back.
import ./color { Color, Pixel }
import ./plain { recolored, weight_of }
import ./plan { Palette, Plan }
import ./ramp { full_strength }
import ./test_colors { black, blue, gap, ink, mix, red, yellow }
import ./test_plans { after, plan_for }

test "a protected color stays, and the change fades out on the way to it" {
  lips = Color(200, 70, 80)
  expect after(lips, plan_for([red], [yellow])) != lips

  plan = plan_for([red], [yellow], protected: [blue, lips])
  expect after(red, plan) == yellow
  for percent in 0..=50 {
    expect after(mix(red, lips, percent), plan) == mix(red, lips, percent)
  }

  fading = [55, 60].map(percent => weight_of(mix(red, lips, percent).pixel(), plan))
  expect 0 < fading[0] < full_strength / 2 < fading[1] < full_strength
}

test "the fade toward protected ink stays soft, whatever else is near a dab" {
  palette = each(
    Palette { old_dabs: [red], new_dabs: [yellow], protected: [ink] },
    Palette { old_dabs: [red], new_dabs: [yellow], protected: [ink, Color(200, 58, 56)] },
    Palette {
      old_dabs: [red],
      new_dabs: [yellow, Color(40, 32, 8)],
      protected: [ink],
      is_swap: true,
    },
    Palette { old_dabs: [red, Color(36, 12, 10)], new_dabs: [yellow], protected: [ink] },
  )

  plan = Plan(palette)
  weights = List.filled_by(41, i => weight_of(mix(red, black, 50 + i).pixel(), plan))
  expect weights[0] == 0 and weights[40] > 220
  for i in 0..40 {
    expect (weights[i + 1] - weights[i]).abs() <= full_strength / 8
  }
}

test "a color that's both dabbed and protected stays" (dab: Color, pixel: Pixel) {
  plan = plan_for([dab], [yellow], protected: [dab])
  expect after(dab, plan) == dab and recolored(pixel, plan) == pixel
}

test "the first dab changes in full, however near a protected color is" (dab: Color, kept: Color) {
  plan = plan_for([dab], [yellow], protected: [kept])
  expect after(dab, plan) == if kept == dab { dab } else { yellow }
}

test "a shadow that's closer to protected ink needs a dab of its own" {
  shadow = mix(red, black, 45)
  palette = Palette { old_dabs: [red], new_dabs: [yellow], protected: [ink] }
  expect after(shadow, Plan(palette)) == shadow

  dabbed = Plan(Palette { ..palette, old_dabs: [red, shadow] })
  expect gap(after(shadow, dabbed), mix(yellow, black, 45)) <= 2
}
