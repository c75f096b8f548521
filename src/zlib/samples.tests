// Data for the tests to compress.
import random

pub type Texture = grain | coarse_grain | noise | flat | stripes

pub fn bytes_of(texture: Texture, size: Size, seed: u64) -> List<u8> {
  var rng = random.new(seed)
  period = 1 + rng.below(40)
  List.filled_by(size, i => u8.wrap(match texture {
    :grain => if rng.below(300) == 0 { rng.below(256) } else { rng.below(4) - rng.below(4) }
    :coarse_grain => rng.below(1 + rng.below(90)) - rng.below(9)
    :noise => rng.below(256)
    :flat => period
    :stripes => if rng.below(200) == 0 { 99 } else { i % period }
  }))
}

// Each part has up to 8 KB.
pub fn patchwork(parts: [(Texture, u8)], seed: u64) -> List<u8> {
  parts.flat_map(((texture, size)) => bytes_of(texture, 31 * Int(size), seed ^ size))
}
