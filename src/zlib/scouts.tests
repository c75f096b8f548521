import gzip
import ./samples { bytes_of }

// The inflater would be right even if no trail were of any use, so its tests can't show this.
test "nearly every trail falls into step, and reaches the next" {
  var view = gzip.compress(bytes_of(each(:grain, :coarse_grain), 15_000, 1), :zlib)[2..].list()
  view.grow_to(view_size + 1000, 0)
  var codes = Codes(), scouts = Scouts()
  first = codes.read(view, 3)
  scouts.learn(codes)
  block = view[first / 8..first / 8 + view_size]
  scouts.explore(block, first % 8, 32_000, codes)

  var true_starts = Set<Int>(), bit = first % 8
  while codes.token_at(block, bit) is some(token) {
    true_starts.add(bit)
    bit += bit_count(token.literals)
  }

  trails = List.filled_by(count, scout => scouts.trail(scout))
  expect trails.count(trail => true_starts.has(trail.end)) >= count - 1
  for scout in 1..count { expect trails[scout - 1].end > trails[scout].start }
}
