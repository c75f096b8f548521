// Tells at a glance that a run of pixels has nothing similar to a paint, as most runs haven't.
//
// The run's colors lie in a box of the RGB cube, and a ramp is highest at one of its corners. If
// even that is too low for some ramp of every swatch, no pixel needs to be measured. A swatch has
// two sets of ramps: one for the colors that are strong enough, and one for those near enough.
import masks
import ./color { Color, Pixel }
import ./paint { Swatch, Paint }
import ./plain
import ./plan { Plan, near_distance, near_squared_distance, similar_strength }
import ./ramp { Ramp, all_reach }
import ./wide { Row, Words, as_octets, as_words, lanes, load_words, octets, row_of, words }

part proofs/sieve

pub const run_size = 8 * lanes

// A set of ramps takes half of a vector's lanes. Any more ramps are left out, which only
// lets more runs through.
const ramps_per_set = lanes / 2

pub type Sieve { meshes: List<Mesh>, pub readonly plan: ProofOnly<Plan> }
  claim every color: Color {
    if @plan.may_be_similar(color) {
      any mesh in @meshes { mesh.passes(color) }
    }
  }

// A swatch's two sets of ramps. A byte of `rising` is all ones if the ramp rises with that level.
type Mesh {
  red: Row,
  green: Row,
  blue: Row,
  offset: Row,
  rising: Words,
  ramps: ProofOnly<[Ramp; lanes]>,
}
  claim every k in 0..lanes {
    @red[k] == @ramps[k].red
      and @green[k] == @ramps[k].green
      and @blue[k] == @ramps[k].blue
      and @offset[k] == @ramps[k].offset
      and @rising[k] == rising_levels(@ramps[k])
  }

type RampSet = List<Ramp> where it.size == ramps_per_set

pub fn Sieve.new(plan: Plan) -> Sieve {
  claim result.plan == plan

  var meshes = meshes_of(plan.old_paint)
  if plan.swapped_paint is some(swapped) { meshes.append(meshes_of(swapped)) }
  Sieve { meshes, plan: proof_only(plan) }
}

fn meshes_of(paint: Paint) -> List<Mesh> {
  claim every color: Color {
    if paint.reaches(color, similar_strength) or paint.is_near(color) {
      any mesh in result { mesh.passes(color) }
    }
  }

  paint.dabs.map(dab => mesh_around(dab, paint))
    + paint.between.map(shade => mesh_around(shade, paint))
}

fn mesh_around(swatch: Swatch, paint: Paint) -> Mesh {
  fence = List.filled_by(ramps_per_set, i => swatch.fence.get(i) else paint.amount)
  mesh_of(fence, cube_around(swatch.color))
}

fn cube_around(center: Color) -> RampSet {
  claim every color: Color {
    if color.squared_distance(center) <= near_squared_distance {
      all_reach(result, color, similar_strength)
    }
  }

  [
    face(center, 1, 0, 0),
    face(center, -1, 0, 0),
    face(center, 0, 1, 0),
    face(center, 0, -1, 0),
    face(center, 0, 0, 1),
    face(center, 0, 0, -1),
    face(center, 0, 0, 0),
    face(center, 0, 0, 0),
  ]
}

// This ramp is just high enough at `near_distance` levels downhill from the center. A flat one
// passes all.
fn face(center: Color, red: Sign, green: Sign, blue: Sign) -> Ramp {
  at_center = red * center.red + green * center.green + blue * center.blue
  Ramp { red, green, blue, offset: 256 * similar_strength + near_distance - at_center }
}

type Sign = i32 where -1 <= it <= 1

fn mesh_of(first: RampSet, second: RampSet) -> Mesh {
  claim every color: Color {
    result.passes(color)
      == (all_reach(first, color, similar_strength) or all_reach(second, color, similar_strength))
  }

  var ramps = [first[0]; lanes]
  ramps.copy_from(first + second)
  Mesh {
    red: row_of(k => ramps[k].red),
    green: row_of(k => ramps[k].green),
    blue: row_of(k => ramps[k].blue),
    offset: row_of(k => ramps[k].offset),
    rising: words(k => rising_levels(ramps[k])),
    ramps: proof_only(ramps),
  }
}

fn rising_levels(ramp: Ramp) -> u32 {
  u32(0xff * Int(ramp.red > 0) + 0xff00 * Int(ramp.green > 0) + 0xff_0000 * Int(ramp.blue > 0))
}

pub inline fn Sieve.may_have_similar(self, run: [Pixel]) -> Bool {
  require run.size == run_size

  // No run is skipped if it has even one similar pixel.
  claim result or every pixel in run { not plain.is_similar(pixel, @plan) }

  low = extreme_levels(run, :lowest)
  high = extreme_levels(run, :highest)
  for mesh in @meshes {
    if mesh.may_pass(low, high) { return true }
  }

  prove every pixel in run { not @plan.may_be_similar(Color.of_pixel(pixel)) } by {
    prove is_between(pixel, low, high)
  }

  false
}

inline fn Mesh.may_pass(self, low: Words, high: Words) -> Bool {
  claim every pixel: Pixel {
    if is_between(pixel, low, high) and @passes(Color.of_pixel(pixel)) { result }
  }

  corner = words(k => (high[k] & @rising[k]) | (low[k] & ~@rising[k]))
  reached = masks.bitmask_x16(k => @height(k, corner[k]) >= similar_strength << 8)
  prove every pixel: Pixel {
    every k in 0..lanes {
      if is_between(pixel, low, high)
          and @ramps[k].sum_at(Color.of_pixel(pixel)) >= 256 * similar_strength {
        has_bit(reached, k)
      }
    }
  } by {
    corner_is_highest(@ramps[k], pixel, low[k], high[k], corner[k])
  }

  reached & 0xff == 0xff or reached >> 8 == 0xff
}

// As in fast.stet, a Ramp's ranges keep this from wrapping.
inline fn Mesh.height(self, k: masks.Lane16, pixel: Pixel) -> i32 {
  claim result == @ramps[k].sum_at(Color.of_pixel(pixel))

  @offset[k]
    +% @red[k] *% i32(pixel & 0xff)
    +% @green[k] *% i32((pixel >> 8) & 0xff)
    +% @blue[k] *% i32((pixel >> 16) & 0xff)
}

type End = lowest | highest

// Every lane gets the run's lowest or highest level of each channel.
inline fn extreme_levels(run: [Pixel], end: End) -> Words {
  require run.size == run_size
  claim every k in 0..lanes {
    every pixel in run { bounds(result[k], pixel, end) }
  }

  var best = load_words(run, 0)
  for i in 1..run_size / lanes {
    invariant every at in 0..i * lanes { bounds(best[at % lanes], run[at], end) }

    best = picked(best, load_words(run, i * lanes), end)
  }

  across_lanes(best, end)
}

inline fn across_lanes(row: Words, end: End) -> Words {
  claim every k in 0..lanes {
    every j in 0..lanes { bounds(result[k], row[j], end) }
  }

  twos = picked(row, words(k => row[k ^ 8]), end)
  fours = picked(twos, words(k => twos[k ^ 4]), end)
  eights = picked(fours, words(k => fours[k ^ 2]), end)
  picked(eights, words(k => eights[k ^ 1]), end)
}

inline fn picked(first: Words, second: Words, end: End) -> Words {
  claim every k in 0..lanes {
    bounds(result[k], first[k], end) and bounds(result[k], second[k], end)
  }

  (a, b) = (as_octets(first), as_octets(second))
  as_words(octets(k => if end is :lowest { min(a[k], b[k]) } else { max(a[k], b[k]) }))
}
