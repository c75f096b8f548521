// All that's needed to recolor a pixel, worked out once for the whole book.
import ./color { Color }
import ./ink_and_paper { is_exempt }
import ./paint { DabColors, Paint }
import ./ramp { full_strength, max_strength }
import ./wedge { Tolerance, default_tolerance }

// The colors that the author chose.
pub data Palette {
  old_dabs: DabColors,
  new_dabs: DabColors,
  protected: List<Color> = [],
  tolerance: Tolerance = default_tolerance,
  is_swap: Bool = false,
}

// What's added to a pixel of full strength.
pub data Shift { red: Difference, green: Difference, blue: Difference }
pub type Difference = i32 where -255 <= it <= 255

pub spec fn Shift.leads(self, from: Color, to: Color) -> Bool {
  from.red + @red == to.red and from.green + @green == to.green and from.blue + @blue == to.blue
}

// The change fades out as a pixel nears a protected color's side, so that it leaves no hard edge.
// The fade is about 2 to this power wide, in squared distance.
pub type FadeBits = Int where 0 <= it <= 18

// Each dab has its own fade toward each protected color, which is as wide as they leave room for.
pub fn fade_bits_between(dab: Color, kept: Color) -> FadeBits {
  // It ends well short of the dab.
  claim 1 << result <= max(2 * dab.squared_distance(kept), 1)

  u32(dab.squared_distance(kept)).bit_width()
}

// How much of the shift a pixel gets. In a swap, it's negative for a pixel that goes the other way.
pub type Weight = Int where -max_strength <= it <= max_strength

// In a swap, a pixel that's at least this strong in both paints goes by which is nearer.
pub const contested_strength = full_strength / 2

// So does a weaker one that's this near a dab, since a dabbed shadow holds little of its own paint.
pub const near_distance = 16
pub const near_squared_distance = near_distance * near_distance

// A pixel that would get this much of the shift is worth pointing out if no shape covers it.
// So is one within `near_distance` of a dab, if it would change at all.
pub const similar_strength = full_strength / 3

pub data Plan {
  old_paint: Paint,
  swapped_paint: Paint?,  // In a swap, this is the new color's paint, which becomes the old color.
  shift: Shift,
  protected: List<Color>,
}

// Whether a color is strong or near enough to be similar, if nothing protects it.
pub spec fn Plan.may_be_similar(self, color: Color) -> Bool {
  @old_paint.reaches(color, similar_strength)
    or @swapped_paint is some(swapped) and swapped.reaches(color, similar_strength)
    or @is_near_a_dab(color)
}

pub spec fn Plan.is_near_a_dab(self, color: Color) -> Bool {
  @old_paint.is_near(color) or @swapped_paint is some(swapped) and swapped.is_near(color)
}

pub spec fn Plan.follows(self, palette: Palette) -> Bool {
  @protected == palette.protected
    and @shift.leads(palette.old_dabs[0], palette.new_dabs[0])
    and measures(@old_paint, palette.old_dabs)
    and (@swapped_paint is not none) == palette.is_swap
    and (@swapped_paint is not some(swapped) or measures(swapped, palette.new_dabs))
}

spec fn measures(paint: Paint, dabs: DabColors) -> Bool {
  paint.is_made_of(dabs)
    and paint.is_full_at(dabs[0])
    and (paint.clearance is none) == is_exempt(dabs[0])
}

pub fn Plan.new(palette: Palette) -> Plan {
  claim result.follows(palette)

  (from, to) = (palette.old_dabs[0], palette.new_dabs[0])
  Plan {
    old_paint: Paint(palette.old_dabs, to, palette.tolerance),
    swapped_paint: if palette.is_swap {
      Paint(palette.new_dabs, from, palette.tolerance)
    } else {
      none
    },
    shift: shift_between(from, to),
    protected: palette.protected,
  }
}

// So what's proved of two plans that protect different colors holds of two such recipes.
pub proof fn protection_changes_nothing_else(palette: Palette, protected: List<Color>) {
  claim if Plan(palette) returns plan and Plan(Palette { ..palette, protected }) returns other {
    other == Plan { ..plan, protected }
  }
}

fn shift_between(from: Color, to: Color) -> Shift {
  Shift {
    red: i32(to.red) - from.red,
    green: i32(to.green) - from.green,
    blue: i32(to.blue) - from.blue,
  }
}
