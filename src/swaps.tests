// Which way a pixel goes in a swap.
import ./color { Color }
import ./plan { Palette, Plan }
import ./test_colors { black, blue, gap, gray, hex, ink, lightened, mix, paper, red, yellow }
import ./test_plans { after, plan_for }

// Whether each level is between the other two colors', ends included.
fn lies_between(color: Color, from: Color, to: Color) -> Bool {
  min(from.red, to.red) <= color.red <= max(from.red, to.red)
    and min(from.green, to.green) <= color.green <= max(from.green, to.green)
    and min(from.blue, to.blue) <= color.blue <= max(from.blue, to.blue)
}

test "any two colors trade places, however alike they are" (first: Color, second: Color) {
  plan = plan_for([first], [second], is_swap: true)
  expect after(first, plan) == second and after(second, plan) == first
}

test "a color that's dabbed for both sides of a swap stays" {
  plan = plan_for([red], [Color(200, 70, 40), red], is_swap: true)
  expect after(red, plan) == red
}

test "a swap keeps the shadows of both paints, and leaves the rest alone" {
  (plan, percent) = (plan_for([red], [yellow], is_swap: true), each(40, 60, 80))
  expect gap(after(mix(red, black, percent), plan), mix(yellow, black, percent)) <= 2
  expect gap(after(mix(yellow, black, percent), plan), mix(red, black, percent)) <= 2
  for color in [paper, ink, blue, gray] { expect after(color, plan) == color }
}

test "in a swap, a dabbed shadow and its grain go the same way as their paint" {
  (coat, shadow, other) = each(
    (yellow, Color(106, 84, 16), Color(104, 72, 40)),
    (red, Color(96, 27, 28), Color(128, 0, 0)),
    (blue, Color(22, 40, 80), Color(32, 44, 72)),
  )

  palette = Palette { old_dabs: [coat, shadow], new_dabs: [other] }
  grain = lightened(shadow, each(0, -3, 3))
  expect after(grain, Plan(Palette { ..palette, is_swap: true })) == after(grain, Plan(palette))
}

test "in a swap, a pixel that's weak in one paint goes with the stronger" {
  expect after(Color(208, 100, 95), plan_for([red], [Color(192, 96, 32)], is_swap: true))
    == Color(208, 136, 88)
}

test "in a swap, a pixel that's half strong in both paints goes with the nearer dab" {
  expect after(Color(160, 40, 35), plan_for([red], [Color(128, 0, 0)], is_swap: true))
    == Color(107, 0, 0)
}

test "it doesn't matter which color of a swap is called the old one" (
  chosen: Palette,
  percent: u8,
) {
  there = Palette { ..chosen, is_swap: true }
  back = Palette { ..there, old_dabs: there.new_dabs, new_dabs: there.old_dabs }
  color = mix(there.old_dabs[0], there.new_dabs[0], percent % 101)
  expect after(color, Plan(there)) == after(color, Plan(back))
}

test "a swap protects colors from both paints" {
  (lips, hair) = (Color(200, 70, 80), Color(225, 190, 70))
  plan = plan_for([red], [yellow], protected: [lips, hair], is_swap: true)
  expect [red, yellow, lips, hair].map(color => after(color, plan)) == [yellow, red, lips, hair]
}

test "in a swap, a pixel that's protected from its own change doesn't get the other" {
  palette = Palette { old_dabs: [red], new_dabs: [hex(0x800000)], is_swap: true }
  expect after(hex(0x941230), Plan(palette)) == hex(0x73001a)

  protecting = Plan(Palette { ..palette, protected: [hex(0x68482a)] })
  expect lies_between(after(hex(0x941230), protecting), hex(0x941230), hex(0x73001a))
}
