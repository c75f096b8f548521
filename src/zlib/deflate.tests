import ./samples { Texture, bytes_of, patchwork }

fn unpacked(take out: BitWriter) -> List<u8> {
  put_empty_block(true, edit out)
  out.finish_byte()
  gzip.decompress(out.tape.between(0, out.tape.end), 1 << 24, :raw)
}

test "the library unpacks any blocks, with any padding between them" (
  blocks: [([(Texture, u8); 2], u8); 3],
  seed: u64,
) {
  var out = BitWriter {}, all = List<u8>()
  for (parts, bit) in blocks {
    bytes = patchwork(parts, seed)
    pack(bytes, 9.0, edit out)
    pad_to(bit % 8, edit out)
    expect out.pending_count == bit % 8
    all.extend(bytes)
  }

  expect unpacked(out) == all
}

test "small differences that the sample missed have long codes, even many in a row" {
  var bytes = bytes_of(:grain, 40_000, 1), out = BitWriter {}
  for i in 0..each(1..10) { bytes[128 + i] = u8(20 + i) }
  pack(bytes, 9.0, edit out)
  expect unpacked(out) == bytes
}

fn packed_size(texture: Texture, max_bits: F64) -> Size {
  var out = BitWriter {}
  pack(bytes_of(texture, 40_000, 1), max_bits, edit out)
  out.tape.end
}

test "grain packs within 2% of the library, and flat color and patterns get matches" {
  expect packed_size(:grain, 9.0) < packed_size(:grain, 0.0) * 102 / 100
  expect packed_size(:flat, 9.0) < 400 and packed_size(:stripes, 1.0) < 4000
}

test "no code is too long, however uneven the weights" {
  sizes = code_sizes(List.filled_by(257, symbol => 1 << min(symbol, 30)))
  expect Huffman(sizes).is_complete() and sizes.all(size => 1 <= size <= max_code_size)
}
