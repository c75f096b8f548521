// All that's needed to recolor a pixel, worked out once for the whole book.
import ./color { Color, SquaredDistance, max_squared_distance }
import ./paint { DabColors, Paint, Tolerance, default_tolerance }

// The colors that the author chose.
pub data Palette {
  old_dabs: DabColors,
  new_dabs: DabColors,
  protected: List<Color> = [],
  tolerance: Tolerance = default_tolerance,
}

// What's added to a pixel of full strength.
pub data Shift { red: Difference, green: Difference, blue: Difference }
pub type Difference = i32 where -255 <= it <= 255

// The change fades out as a pixel nears a protected color's side, so that it leaves no hard edge.
// The fade is about 2 to this power wide, in squared distance.
pub type FadeBits = Int where 0 <= it <= 18

pub data Plan { old_paint: Paint, shift: Shift, protected: List<Color>, fade_bits: FadeBits }

pub fn Plan.new(palette: Palette) -> Plan {
  claim result.old_paint.is_made_of(palette.old_dabs) and result.protected == palette.protected

  (from, to) = (palette.old_dabs[0], palette.new_dabs[0])
  Plan {
    old_paint: Paint(palette.old_dabs, to, palette.tolerance),
    shift: shift_between(from, to),
    protected: palette.protected,
    fade_bits: fade_bits_between(palette.old_dabs, palette.protected),
  }
}

// Returns a fade that's narrow enough to leave every dab at its whole strength.
fn fade_bits_between(dabs: [Color], protected: [Color]) -> FadeBits {
  var nearest: SquaredDistance = max_squared_distance
  for dab in dabs {
    for color in protected { nearest = min(nearest, dab.squared_distance(color)) }
  }

  u32(nearest).bit_width()
}

fn shift_between(from: Color, to: Color) -> Shift {
  Shift {
    red: i32(to.red) - from.red,
    green: i32(to.green) - from.green,
    blue: i32(to.blue) - from.blue,
  }
}
