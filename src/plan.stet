// All that's needed to recolor a pixel, worked out once for the whole book.
import ./color { Color }
import ./paint { DabColors, Paint, Tolerance, default_tolerance }

// The colors that the author chose.
pub data Palette {
  old_dabs: DabColors,
  new_dabs: DabColors,
  tolerance: Tolerance = default_tolerance,
}

// What's added to a pixel of full strength.
pub data Shift { red: Difference, green: Difference, blue: Difference }
pub type Difference = i32 where -255 <= it <= 255

pub data Plan { old_paint: Paint, shift: Shift }

pub fn Plan.new(palette: Palette) -> Plan {
  (from, to) = (palette.old_dabs[0], palette.new_dabs[0])
  Plan { old_paint: Paint(palette.old_dabs, to, palette.tolerance), shift: shift_between(from, to) }
}

fn shift_between(from: Color, to: Color) -> Shift {
  Shift {
    red: i32(to.red) - from.red,
    green: i32(to.green) - from.green,
    blue: i32(to.blue) - from.blue,
  }
}
