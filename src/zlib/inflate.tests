import gzip
import ./samples { Texture, bytes_of, patchwork }

fn unpacked(stream: [u8]) -> List<u8> {
  var inflater = Inflater(), rest = stream, all = List<u8>()
  while not inflater.is_finished() {
    while inflater.wants_input() and not rest.is_empty() {
      inflater.add_input(rest.first_items(5000))
      rest = rest[min(5000, rest.size)..]
    }

    inflater.step()
    all.extend(inflater.output.between(all.size, inflater.output.end))
    inflater.release(all.size)
  }

  all
}

test "unpacks what the library packs" (parts: [(Texture, u8); 4], seed: u64, is_fast: Bool) {
  bytes = patchwork(parts, seed)
  stream = if is_fast { gzip.compress(bytes, :zlib, :fast) } else { gzip.compress(bytes, :zlib) }
  expect unpacked(stream) == bytes
}

test "unpacks a short stream" (bytes: List<u8>) {
  expect unpacked(gzip.compress(bytes, :zlib)) == bytes
}

test "unpacks a stream that's longer than its buffers" {
  bytes = bytes_of(each(Texture.all), 500_000, 1)
  expect unpacked(gzip.compress(bytes, :zlib, :fast)) == bytes
}

test "refuses a stream that's cut short or goes on too long" {
  stream = gzip.compress(bytes_of(:grain, 300, 1), :zlib)
  for size in 0..stream.size { expect unpacked(stream[..size]) fails Unreadable {} }
  expect unpacked(stream + [0]) fails Unreadable {}
}

test "accepts no damage that the library refuses" {
  var stream = gzip.compress(bytes_of(each(Texture.all), 200, 1), :zlib)
  for bit in 0..8 * stream.size {
    stream[bit / 8] ^= u8(1) << (bit % 8)
    if (some(unpacked(stream)) catch _ { none }) is some(bytes) {
      expect gzip.decompress(stream, 1 << 20, :zlib) == bytes
    }

    stream[bit / 8] ^= u8(1) << (bit % 8)
  }
}
