// Makes the tests' plans, and tries colors on them.
import ./color { Color }
import ./plain
import ./plan { Palette, Plan }
import ./wedge { Tolerance, default_tolerance }

pub fn plan_for(
  old_dabs: [Color],
  new_dabs: [Color],
  protected: [Color] = [],
  tolerance: Tolerance = default_tolerance,
  is_swap: Bool = false,
) -> Plan {
  Plan(Palette { old_dabs, new_dabs, protected, tolerance, is_swap })
}

// What a box would make of the color.
pub fn after(color: Color, plan: Plan) -> Color {
  Color.of_pixel(plain.recolored(color.pixel(), plan))
}

pub fn is_left_alone(color: Color, plan: Plan) -> Bool {
  after(color, plan) == color and not plain.is_similar(color.pixel(), plan)
}
