import random
import ./color { Color }
import ./plain
import ./plan { Palette }
import ./test_colors { black, blue, ink, mix, paper, red, skin, white, yellow }
import ./test_plans { plan_for }

test "a run with even one similar pixel gets through" (chosen: Palette, ground: Color, seed: u64) {
  var rng = random.new(seed)
  (plan, paints) = (Plan(chosen), chosen.old_dabs + chosen.new_dabs)
  sieve = Sieve(plan)
  for percent in 0..=100 by 2 {
    color = mix(paints[rng.below(paints.size)], [ground, black, white][rng.below(3)], percent)
    var run = [[color, ground][rng.below(2)].pixel(); run_size], bitmap = [u16(0)]
    run[rng.below(run_size)] = color.pixel()
    plain.find_similar([color.pixel()], plan, edit bitmap)
    expect bitmap[0] == 0 or sieve.may_have_similar(run)
  }
}

test "a run of grainy paper, ink or another paint is shut out" {
  (color, plan) = (each(paper, ink, skin, blue), plan_for([red], [yellow], is_swap: true))
  run = List.filled_by(run_size, i => mix(color, [black, white][i % 2], 98).pixel())
  expect not Sieve(plan).may_have_similar(run)
}
