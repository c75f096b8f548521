// The hues that belong with a dab. They lie between two ramps, in a wedge that narrows toward gray.
import vectors { vec3 }
import ./color { Color }
import ./geometry { Vector, lighter, tint_of }
import ./ramp { Ramp, all_reach, full_strength, ramp_through }

// How many degrees a hue may be from a dab's and still belong in full. At twice as many, it doesn't
// belong at all. A gray has no hue, so there it counts levels of tint.
pub type Tolerance = Int where 1 <= it <= max_tolerance

pub const default_tolerance = 11
pub const max_tolerance = 44  // Twice this has to be less than a right angle.

// A tight wedge is for a dab whose hue can be trusted, and fades out at twice the tolerance.
//
// A loose one is for a faint dab. Its sides are moved out by the levels that noise may add, so that
// it holds the dab's grain however narrow it is, and its spread is a tenth less to make up for
// that. Its fade needs some width, or the slope wouldn't fit a Ramp.
pub table Fit | spread: F64 | noise_levels: F64 | min_fade_width: F64 {
  tight       | 2.0         | 0.0               | 0.0
  loose       | 1.8         | 2.0               | 0.5
}

// The change starts to fade at the inner angle, and has faded out at the outer one.
data Angles { inner_tan: F64, outer_sin: F64, outer_cos: F64 }

// The shades between two dabs can take a thousand wedges, so the build works their angles out.
const angles = Fit.all.map(fit => List.filled_by(max_tolerance, i => angles_of(i + 1, fit)))

fn angles_of(tolerance: Int, fit: Fit) -> Angles {
  inner = F64(tolerance).to_radians()
  outer = fit.spread * inner
  Angles { inner_tan: inner.tan(), outer_sin: outer.sin(), outer_cos: outer.cos() }
}

// `along` is the hue that the wedge is centered on.
pub fn wedge_around(dab: Color, along: Vector, tolerance: Tolerance, fit: Fit) -> List<Ramp> {
  claim all_reach(result, dab, full_strength)

  Angles { inner_tan, outer_sin, outer_cos } = angles[Int(fit)][tolerance - 1]
  (tint, across) = (tint_of(dab), lighter.cross(along))
  chroma = tint.length()

  [across, -across].map(side => {
    inward = along.scale(outer_sin) - side.scale(outer_cos)
    noise = fit.noise_levels * inward.abs().dot(vec3(1.0, 1.0, 1.0))

    // These are distances from the center.
    full_until = max(chroma * inner_tan * outer_cos, noise)
    fade_width = max(chroma * outer_sin + noise - full_until, fit.min_fade_width)

    // Rounding puts a shade between two dabs a little off center. A tight wedge moves with it, but
    // a loose one would then take in hues that are too far from both dabs'.
    off_center = if fit is :loose { inward.dot(tint - along.scale(chroma)) } else { 0.0 }
    height = max(1.0 + (full_until + off_center) / fade_width, 1.0)
    ramp_through(dab, height, inward.scale(1.0 / fade_width))
  })
}
