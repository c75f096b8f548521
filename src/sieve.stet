// Tells at a glance that a run of pixels has nothing similar to a paint, as most runs haven't.
//
// The run's colors lie in a box of the RGB cube, and a ramp is highest at one of its corners. If
// even that is too low for some ramp of every dab, no pixel needs to be measured.
import masks
import ./color { Pixel }
import ./paint { Paint, Ramp }
import ./plan { Plan, similar_strength }
import ./wide { Words, as_octets, as_words, lanes, load_words, octets, words }

pub const run_size = 8 * lanes

// A dab's amount and fence take half of a vector's lanes. Any more ramps are left out, which only
// lets more runs through.
const ramps_per_dab = lanes / 2

pub type Sieve { meshes: List<Mesh> }

// The ramps of two dabs. A byte of `rising` is all ones if the ramp rises with that level.
type Mesh { red: Row, green: Row, blue: Row, offset: Row, rising: Words }
type Row = [i32; lanes]

pub fn Sieve.new(plan: Plan) -> Sieve {
  var ramps = ramps_of(plan.old_paint)
  if plan.swapped_paint is some(swapped) { ramps.append(ramps_of(swapped)) }
  ramps.grow_to(ramps.size.round_up(lanes), Ramp { red: 0, green: 0, blue: 0, offset: 0 })
  Sieve { meshes: ramps.chunks(lanes).map(mesh_of) }
}

fn ramps_of(paint: Paint) -> List<Ramp> {
  paint.dabs.flat_map(dab => List.filled_by(ramps_per_dab, i => dab.fence.get(i) else paint.amount))
}

fn mesh_of(ramps: [Ramp]) -> Mesh {
  var mesh = Mesh {
    red: [0; lanes],
    green: [0; lanes],
    blue: [0; lanes],
    offset: [0; lanes],
    rising: [0; lanes],
  }

  for k, ramp in ramps {
    (mesh.red[k], mesh.green[k], mesh.blue[k]) = (ramp.red, ramp.green, ramp.blue)
    mesh.offset[k] = ramp.offset
    for channel, slope in [ramp.red, ramp.green, ramp.blue] {
      if slope > 0 { mesh.rising[k] |= u32(0xff) << (8 * channel) }
    }
  }

  mesh
}

pub inline fn Sieve.may_have_similar(self, run: [Pixel]) -> Bool {
  require run.size == run_size

  low = extreme_levels(run, (a, b) => min(a, b))
  high = extreme_levels(run, (a, b) => max(a, b))
  for mesh in @meshes {
    corner = words(k => (high[k] & mesh.rising[k]) | (low[k] & ~mesh.rising[k]))

    // As in fast.stet, a Ramp's ranges keep this from wrapping.
    reached = masks.bitmask_x16(k => {
      height = mesh.offset[k]
        +% mesh.red[k] *% i32(corner[k] & 0xff)
        +% mesh.green[k] *% i32((corner[k] >> 8) & 0xff)
        +% mesh.blue[k] *% i32((corner[k] >> 16) & 0xff)
      height >= similar_strength << 8
    })

    if reached & 0xff == 0xff or reached >> 8 == 0xff { return true }
  }

  false
}

// Every lane gets the run's lowest or highest level of each channel.
inline fn extreme_levels(run: [Pixel], pick: fn(u8, u8) -> u8) -> Words {
  var best = load_words(run, 0)
  for i in 1..run_size / lanes { best = picked(best, load_words(run, i * lanes), pick) }
  best = picked(best, words(k => best[k ^ 8]), pick)
  best = picked(best, words(k => best[k ^ 4]), pick)
  best = picked(best, words(k => best[k ^ 2]), pick)
  picked(best, words(k => best[k ^ 1]), pick)
}

inline fn picked(first: Words, second: Words, pick: fn(u8, u8) -> u8) -> Words {
  (a, b) = (as_octets(first), as_octets(second))
  as_words(octets(k => pick(a[k], b[k])))
}
