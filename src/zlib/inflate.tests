import gzip
import ./bit_writer { BitWriter }
import ./samples { Texture, bytes_of, patchwork }
import ./streams { any_stream }

fn unpacked(stream: [u8]) -> List<u8> {
  var inflater = Inflater(), rest = stream, all = List<u8>()
  while not inflater.is_finished() {
    while inflater.wants_input() and not rest.is_empty() {
      inflater.add_input(rest.first_items(5000))
      rest = rest[min(5000, rest.size)..]
    }

    inflater.step()
    all.extend(inflater.output.between(all.size, inflater.output.end))
    inflater.release(all.size)
  }

  all
}

test "unpacks what the library packs" (parts: [(Texture, u8); 4], seed: u64, is_fast: Bool) {
  bytes = patchwork(parts, seed)
  stream = if is_fast { gzip.compress(bytes, :zlib, :fast) } else { gzip.compress(bytes, :zlib) }
  expect unpacked(stream) == bytes
}

test "unpacks a short stream" (bytes: List<u8>) {
  expect unpacked(gzip.compress(bytes, :zlib)) == bytes
}

test "unpacks a stream that's longer than its buffers" {
  bytes = bytes_of(each(Texture.all), 500_000, 1)
  expect unpacked(gzip.compress(bytes, :zlib, :fast)) == bytes
}

test "a match can reach the far end of the window, just after a release" {
  var bytes = bytes_of(:noise, 100_000, 1), out = BitWriter {}
  out.put(0x0178, 16)
  for block in bytes.chunks(50_000) {
    out.tape.add(concat([[u8(0)], u16(50_000).le_bytes(), (~u16(50_000)).le_bytes(), block]))
  }

  // The last block has the fixed codes, and repeats three bytes from 32,768 back.
  for (bits, count) in [(0b011, 3), (0b100_0000, 7), (0b10111, 5), (8191, 13), (0, 7)] {
    out.put(bits, count)
  }

  for _ in 0..3 { bytes.push(bytes[bytes.size - 32_768]) }
  out.finish_byte()
  out.tape.add(adler.update(1, bytes).be_bytes())
  expect unpacked(out.tape.between(0, out.tape.end)) == bytes
}

test "refuses a stream that's cut short or goes on too long" {
  stream = gzip.compress(bytes_of(:grain, 300, 1), :zlib)
  for size in 0..stream.size { expect unpacked(stream[..size]) fails Unreadable {} }
  expect unpacked(stream + [0]) fails Unreadable {}
}

test "accepts no damage that the library refuses" {
  var stream = gzip.compress(bytes_of(each(Texture.all), 200, 1), :zlib)
  for bit in 0..8 * stream.size {
    stream[bit / 8] ^= u8(1) << (bit % 8)
    if (some(unpacked(stream)) catch _ { none }) is some(bytes) {
      expect gzip.decompress(stream, 1 << 20, :zlib) == bytes
    }

    stream[bit / 8] ^= u8(1) << (bit % 8)
  }
}

test "unpacks any valid stream as the library does" (sizes: [u16; 3], seed: u64) {
  stream = any_stream(sizes.map(size => Size(size)), seed)
  expect unpacked(stream) == gzip.decompress(stream, 1 << 20, :zlib)
}

test "a long block after a short one goes on past the scouts' view" {
  stream = any_stream([10_000, 1_500_000], u64(each(0..3)))
  expect unpacked(stream) == gzip.decompress(stream, 1 << 21, :zlib)
}

test "damage to a long stream is refused as the library refuses it" (seed: u64, at: u32, flip: u8) {
  var stream = any_stream([20_000, 20_000], seed)
  stream[Int(at) % stream.size] ^= flip
  expect (some(unpacked(stream)) catch _ { none })
    == (some(gzip.decompress(stream, 1 << 24, :zlib)) catch _ { none })
}
