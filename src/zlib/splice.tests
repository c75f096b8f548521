import gzip
import random
import ./samples { Texture, bytes_of }
import ./streams { any_stream }

// Makes each edit, which is a gap to leave and then a number of bytes to invert.
fn spliced(stream: [u8], edits: [(Size, Size)]) -> List<u8> {
  var expected = gzip.decompress(stream, 1 << 24, :zlib)
  var inflater = Inflater(), splicer = Splicer(), written = List<u8>(), end: Size = 0
  inflater.add_input(stream)
  for (gap, size) in edits {
    start = min(end + gap, expected.size)
    end = min(start + size, expected.size)
    while inflater.output.end <= end and not inflater.is_finished() { inflater.step() }
    for edit byte in expected[start..end] { byte = ~byte }
    if size > 0 { splicer.replace(start, expected[start..end], inflater) }
    splicer.keep_until(end, inflater)
    inflater.release(end)
    written.extend(splicer.output())
    splicer.clear_output()
  }

  while not inflater.is_finished() { inflater.step() }
  splicer.finish(inflater)
  written.extend(splicer.output())
  expect gzip.decompress(written, 1 << 24, :zlib) == expected
  written
}

// Each part ends a block, and may have matches in the ones before it.
fn in_blocks(parts: [List<u8>]) -> List<u8> {
  var compressor = gzip.Compressor.new(:zlib), stream = List<u8>()
  for part in parts {
    compressor.write(part, edit stream)
    if part.size % 4 > 0 { compressor.flush(edit stream) }
  }

  compressor.finish(edit stream)
  stream
}

test "the library reads back any edits to any blocks" (textures: [Texture; 8], seed: u64) {
  var rng = random.new(seed)
  parts = textures.map(texture => bytes_of(texture, rng.below(25_000), u64(rng.below(3))))
  edits = List.filled_by(rng.below(6), _ => {
    (Size(rng.below(1 << rng.below(18))), Size(rng.below(1 << rng.below(14))))
  })

  _ = spliced(in_blocks(parts), edits)
}

test "a match as far back as it can reach doesn't see an edit" {
  noise = bytes_of(:noise, window_size - each(1, 301), 1)
  _ = spliced(in_blocks([noise, noise, noise]), [(0, 5)])
}

test "a long edit comes after the short ones that were gathered before it" {
  stream = in_blocks([bytes_of(:grain, 100_000, 1)])
  _ = spliced(stream, [(10, 100), (10, min_packed_size + each(-1, 0, 1)), (0, 100)])
}

test "what's far from an edit is copied" {
  stream = in_blocks(List.filled_by(8, i => bytes_of(:grain, 20_001, u64(i))))
  written = spliced(stream, [(50_000, 10)])
  expect written.contains(stream[2..10_000]) and written.contains(stream[40_000..55_000])
}

test "any valid stream can be cut in mid-block, and resumed at any bit" (gap: u16, seed: u64) {
  _ = spliced(any_stream([40_000, 0, 30_000, 30_000, 900], seed), [(gap, 100), (40_000, 0)])
}
