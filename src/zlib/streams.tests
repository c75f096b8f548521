// Makes valid streams that no ordinary compressor would: with any codes, however long or even, and
// matches of any size from anywhere in the window.
import random
import ./adler
import ./bit_writer { BitWriter }
import ./format { Code, Huffman, end_of_block, max_code_size, size_code_order }

pub fn any_stream(block_sizes: [Size], seed: u64) -> List<u8> {
  var rng = random.new(seed), out = BitWriter {}, bytes = List<u8>()
  out.put(0x0178, 16)
  for size in block_sizes { put_block(size, edit rng, edit out, edit bytes) }
  out.put(0b011, 10)
  out.finish_byte()
  out.put(adler.update(1, bytes).swap_bytes(), 32)
  out.tape.between(0, out.tape.end).list()
}

fn put_block(size: Size, edit rng: random.Rng, edit out: BitWriter, edit bytes: List<u8>) {
  symbol_sizes = any_sizes(286, [end_of_block, 0, 257 + rng.below(8)], edit rng)
  distance_sizes = any_sizes(30, [0, 1 + rng.below(29)], edit rng)
  out.put(0b1111_11101_11101_100, 17)
  for symbol in size_code_order {
    out.put(if symbol < 16 { 4 } else { 0 }, 3)
  }

  for code_size in symbol_sizes + distance_sizes { out.put(code_size.reverse_bits() >> 4, 4) }

  (symbols, distances) = (codes_of(symbol_sizes), codes_of(distance_sizes))
  end = bytes.size + size
  while bytes.size < end {
    (symbol, code) = symbols[rng.below(1 + rng.below(symbols.size))]
    if symbol < end_of_block {
      out.put_code(code)
      bytes.push(u8(symbol))
    } else if symbol > end_of_block {
      (distance_symbol, distance_code) = distances[rng.below(distances.size)]
      length = if symbol == 285 {
        Number { value: 255 }
      } else {
        any_number(symbol - 257, 4, edit rng)
      }

      distance = any_number(distance_symbol, 2, edit rng)
      if distance.value >= bytes.size { continue }
      out.put_code(code)
      out.put(length.extra, length.extra_size)
      out.put_code(distance_code)
      out.put(distance.extra, distance.extra_size)
      for _ in 0..length.value + 3 { bytes.push(bytes[bytes.size - 1 - distance.value]) }
    }
  }

  out.put_code(Huffman(symbol_sizes).code_of(end_of_block))
}

data Number { value: Size, extra: Size = 0, extra_size: Size = 0 }

fn any_number(symbol: Size, group: Size, edit rng: random.Rng) -> Number {
  if symbol < group { return Number { value: symbol } }
  extra_size = symbol / group - 1
  extra = rng.below(1 << extra_size)
  Number { value: ((group + symbol % group) << extra_size) + extra, extra, extra_size }
}

// Each new symbol takes half of an earlier one's share, so the code stays complete.
fn any_sizes(count: Size, first_symbols: [Int], edit rng: random.Rng) -> List<u8> {
  var sizes = List.filled(count, u8(0)), used: List<Int> = [first_symbols[0]]
  is_even = rng.below(3) == 0
  for symbol in first_symbols.list() + List.filled_by(rng.below(count), _ => rng.below(count)) {
    halved = if is_even and used.min_by(other => sizes[other]) is some(widest) {
      widest
    } else {
      used[rng.below(used.size)]
    }

    if used.has(symbol) or sizes[halved] == max_code_size { continue }
    sizes[halved] += 1
    sizes[symbol] = sizes[halved]
    used.push(symbol)
  }

  sizes
}

fn codes_of(sizes: [u8]) -> List<(Size, Code)> {
  var codes = List<(Size, Code)>()
  Huffman(sizes).each_code(max_code_size, (symbol, code) => codes.push((symbol, code)))
  codes
}
