// Packs bytes as DEFLATE blocks that don't refer to anything before them.
//
// Grain seldom repeats, so it packs about as well with no matches, and that's many times faster.
import gzip
import masks
import cpu/simd512
import ../wide { Octets, Words, as_octets, as_words, load_octets, octets, words }
import ./bit_writer { BitWriter }
import ./format { Code, Huffman, end_of_block, max_code_size, size_code_order }

// A code is chosen from this many evenly spaced runs of bytes. Being prime, they fall in different
// columns of a picture.
const sampled_runs = 127
const run_size = 32
const sample_size = sampled_runs * run_size

// A literal takes at least a bit. Bytes that come near that are mostly alike, and need matches.
const min_literal_bits = 1.5

type LiteralCodes = [Code; end_of_block + 1]

// It only looks for matches if literals would take over `max_bits` for each byte.
pub fn pack(bytes: [u8], max_bits: F64, edit out: BitWriter) {
  if bytes.is_empty() { return }
  if bytes.size < sample_size { return pack_with_matches(bytes, edit out) }
  counts = sampled_counts(bytes)

  // A byte that the sample missed needs a code too.
  sizes = code_sizes(counts.map(count => 4 * count + 1))
  var sample_bits = 0
  for byte, count in counts { sample_bits += count * sizes[byte] }
  if not (min_literal_bits <= F64(sample_bits) / F64(sample_size) <= max_bits) {
    return pack_with_matches(bytes, edit out)
  }

  codes = start_block(sizes, edit out)
  put_literals(bytes, codes, edit out)
  out.put_code(codes[end_of_block])
}

fn pack_with_matches(bytes: [u8], edit out: BitWriter) {
  // An empty stored block leads to the start of a byte.
  out.put(0, 3)
  out.finish_byte()
  out.put(0xffff_0000, 32)

  var compressor = gzip.Compressor.new(:raw, :fast), packed = List<u8>()
  compressor.write(bytes, edit packed)
  compressor.flush(edit packed)
  out.tape.add(packed)
}

// Adds empty blocks until the next one would start at this bit of a byte.
pub fn pad_to(bit: Size, edit out: BitWriter) {
  require bit < 8

  if (bit + out.pending_count) % 2 == 1 {
    // This block has an odd number of bits.
    sizes = List.filled_by(end_of_block + 1, symbol => u8(Int(symbol % end_of_block == 0)))
    codes = start_block(sizes, edit out)
    out.put_code(codes[end_of_block])
  }

  for _ in 0..(bit + 8 - out.pending_count) % 8 / 2 { put_empty_block(false, edit out) }
}

pub fn put_empty_block(is_last: Bool, edit out: BitWriter) { out.put(0b010 | Int(is_last), 10) }

fn sampled_counts(bytes: [u8]) -> [Int; end_of_block + 1] {
  var counts = [0; end_of_block + 1]
  for run in 0..sampled_runs {
    start = run * (bytes.size / sampled_runs)
    for byte in bytes[start..start + run_size] { counts[byte] += 1 }
  }

  counts
}

// Evens out the weights until no code is too long.
fn code_sizes(weights: [Int]) -> List<u8> {
  sizes = huffman_sizes(weights)
  if sizes.all(size => size <= max_code_size) {
    sizes
  } else {
    code_sizes(weights.map(weight => weight / 2 + 1))
  }
}

// The tree's nodes are the leaves, lightest first, and then the branches in the order they're made.
fn huffman_sizes(weights: [Int]) -> List<u8> {
  leaf_count = weights.size
  var symbols = List.filled_by(leaf_count, symbol => symbol)
  symbols.sort_by_int(symbol => weights[symbol])

  var nodes = symbols.map(symbol => weights[symbol]), parents = List.filled(2 * leaf_count - 2, 0)
  var leaf = 0, branch = leaf_count
  for parent in leaf_count..2 * leaf_count - 1 {
    var weight = 0
    for _ in 0..2 {
      is_leaf = leaf < leaf_count and (branch == parent or nodes[leaf] <= nodes[branch])
      child = if is_leaf { leaf } else { branch }
      (leaf, branch) = (leaf + Int(is_leaf), branch + Int(not is_leaf))
      parents[child] = parent
      weight += nodes[child]
    }

    nodes.push(weight)
  }

  var depths = List.filled(nodes.size, u8(0)), sizes = List.filled(leaf_count, u8(0))
  for node, parent in reverse parents { depths[node] = depths[parent] + 1 }
  for node, symbol in symbols { sizes[symbol] = depths[node] }
  sizes
}

// The header simply gives each size in four bits.
fn start_block(sizes: [u8], edit out: BitWriter) -> LiteralCodes {
  distance_sizes = [u8(1), 1]
  out.put(0b100, 3)
  out.put(sizes.size - 257, 5)
  out.put(distance_sizes.size - 1, 5)
  out.put(size_code_order.size - 4, 4)
  for symbol in size_code_order {
    out.put(if symbol < 16 { 4 } else { 0 }, 3)
  }

  for size in concat([sizes, distance_sizes]) { out.put(size.reverse_bits() >> 4, 4) }

  var codes = [Code {}; end_of_block + 1]
  Huffman(sizes).each_code(max_code_size, (symbol, code) => { codes[symbol] = code })
  codes
}

// A BitWriter's state while it's in registers: the next bit, and the earlier bits of its byte.
data Pen { bit: u64, pending: u64 }

// A batch's codes take under 64 KB, so a place in this much room fits 16 bits and needs no guard.
const batch_size = 32 << 10
const room_size = (1 << 16) + 8

type Longs = [u64; 8]

// Eight words to write, in order. Some are held back, since a vector that has only just been
// stored is slow to read a lane at a time.
data Stores { places: Longs, words: Longs }
const held_stores = 32

simd fn put_literals(bytes: [u8], codes: LiteralCodes, edit out: BitWriter) {
  simd512.enable()

  // These are for the differences from -32 to 31, by their low six bits.
  low = octets(k => u8.wrap(codes[k + k / 32 * 192].bits))
  high = octets(k => u8(codes[k + k / 32 * 192].bits >> 8))
  sizes = octets(k => codes[k + k / 32 * 192].size)

  var stores = [Stores { places: [0; 8], words: [0; 8] }; held_stores]
  for batch in bytes.chunks(batch_size) {
    out.tape.reserve(room_size)
    start = out.tape.end - out.tape.start
    edit room = out.tape.buffer[start..start + room_size]
    var pen = Pen { bit: u64(out.pending_count), pending: out.pending }, at: Size = 0
    while at < batch.size {
      var held: Size = 0, bit = longs(_ => pen.bit), pending = longs(_ => pen.pending)
      while held < held_stores and at + 64 <= batch.size {
        row = load_octets(batch, at)
        (bits, counts) = joined(
          octets(k => low[row[k] & 63]),
          octets(k => high[row[k] & 63]),
          octets(k => sizes[row[k] & 63]),
        )

        var too_long: u64 = 0
        for k in 0..8 {
          too_long |= if counts[k] > 56 { u64(1) << k } else { 0 }
        }

        if masks.bitmask_x64(k => row[k] +% 32 >= 64) | too_long != 0 { break }
        stores[held] = placed(bits, counts, edit bit, edit pending)
        (at, held) = (at + 64, held + 1)
      }

      for i in 0..held {
        for k in 0..8 {
          room.store_le64(u16.wrap(stores[i].places[k]), stores[i].words[k])
        }
      }

      pen = Pen { bit: bit[0], pending: pending[7] }
      if held < held_stores {
        pen = put_singly(batch[at..].first_items(64), codes, pen, edit room)
        at += 64
      }
    }

    out.tape.end += Int(pen.bit / 8)
    (out.pending, out.pending_count) = (pen.pending, Int(pen.bit % 8))
  }
}

// Each lane has from 8 to 56 bits, so it shares its first byte with just the lane before it. The
// pen's `bit` is in every lane, and its `pending` in the last.
inline fn placed(bits: Longs, counts: Longs, edit bit: Longs, edit pending: Longs) -> Stores {
  sums = plus_earlier(plus_earlier(plus_earlier(counts, 1), 2), 4)
  starts = longs(k => bit[k] +% sums[k] -% counts[k])
  shifted = longs(k => bits[k] <<% Int(starts[k] & 7))
  left_over = longs(k => shifted[k] >> Int(((starts[k] & 7) +% counts[k]) & 56))
  carried = longs(k => if k == 0 { pending[7] } else { left_over[(k + 7) % 8] })
  (bit, pending) = (longs(k => bit[k] +% sums[7]), left_over)
  Stores { places: longs(k => starts[k] >> 3), words: longs(k => shifted[k] | carried[k]) }
}

inline fn plus_earlier(row: Longs, gap: Int) -> Longs {
  earlier = longs(k => if k < gap { 0 } else { row[(k + 8 - gap) % 8] })
  longs(k => row[k] +% earlier[k])
}

fn put_singly(bytes: [u8], codes: LiteralCodes, start: Pen, edit room: [u8]) -> Pen {
  require room.size == room_size

  var pen = start
  for at in 0..bytes.size - 2 by 3 {
    (first, second, third) = (codes[bytes[at]], codes[bytes[at + 1]], codes[bytes[at + 2]])
    rest = second.bits | (u64(third.bits) << second.size)
    pen.put(
      first.bits | (rest << first.size),
      u64(first.size) + second.size + third.size,
      edit room,
    )
  }

  for byte in bytes.last_items(bytes.size % 3) {
    pen.put(codes[byte].bits, codes[byte].size, edit room)
  }

  pen
}

inline fn Pen.put(edit self, bits: u64, count: u64, edit room: [u8]) {
  used = @bit & 7
  all = @pending | (bits <<% Int(used))
  room.store_le64(u16.wrap(@bit >> 3), all)
  (@bit, @pending) = (@bit + count, all >> Int((used + count) & 56))
}

// Joins each eight codes end to end. Where they don't fit, the count of their bits is over 56.
inline fn joined(low_bytes: Octets, high_bytes: Octets, size_bytes: Octets) -> (Longs, Longs) {
  (low, high, sizes) = (as_words(low_bytes), as_words(high_bytes), as_words(size_bytes))
  pair_sizes = words(k => sizes[k] +% (sizes[k] >> 8))
  fours = words(k => {
    even = (low[k] & 0x00ff_00ff) | ((high[k] <<% 8) & 0xff00_ff00)
    odd = ((low[k] >> 8) & 0x00ff_00ff) | (high[k] & 0xff00_ff00)
    first = (even & 0xffff) | ((odd & 0xffff) <<% Int(sizes[k] & 31))
    second = (even >> 16) | ((odd >> 16) <<% Int((sizes[k] >> 16) & 31))
    first | (second <<% Int(pair_sizes[k] & 31))
  })

  four_sizes = as_longs(words(k => {
    size = (pair_sizes[k] +% (pair_sizes[k] >> 16)) & 0xff
    if size > 32 { 57 } else { size }
  }))

  pairs = as_longs(fours)
  (
    longs(k => (pairs[k] & 0xffff_ffff) | ((pairs[k] >> 32) <<% Int(four_sizes[k] & 63))),
    longs(k => (four_sizes[k] & 63) +% (four_sizes[k] >> 32)),
  )
}

inline fn longs(lane: fn(Int) -> u64) -> Longs {
  var row: Longs = [0; 8]
  for k in 0..8 { row[k] = lane(k) }
  row
}

inline fn as_longs(row: Words) -> Longs {
  bytes = as_octets(row)
  longs(k => bytes.load_le64(8 * k))
}
