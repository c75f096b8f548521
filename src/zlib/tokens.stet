// A token is what a few of a block's codes stand for: up to three literal bytes, and then perhaps a
// match, which repeats earlier bytes. It's packed in two words, so that a vector can hold sixteen.
import masks
import cpu/simd512
import ./format { Unreadable, max_match, window_size }
import ./tape { Tape }

part proofs/tokens

pub data Token {
  // From the top: their count (2 bits), the token's bits in the stream (6), and them.
  literals: u32,
  repeat: u32,  // The match's distance is in the high half, and its size in the low.
}

pub const count_shift = 30
pub const bits_shift = 24

// Even an empty match is copied, to save a branch. That would stall on bytes that were just
// written.
pub const no_match: u32 = 1024 << 16

// A token may scribble this far past where it starts.
const reach = 3 + max_match + 32

pub inline fn bit_count(literals: u32) -> Size { Int((literals >> bits_shift) & 63) }

// Where each of a run of tokens writes its literals, and copies its match from and to. The places
// count from a window's size before the run, so they fit 16 bits and need no test when they're
// used.
pub type Moves {
  literals: [u16; max_moves] = [0; max_moves],
  from: [u16; max_moves] = [0; max_moves],
  to: [u16; max_moves] = [0; max_moves],
}

pub const planned_at_once = 32
const max_moves = 512
const moves_reach = (1 << 16) + 16

pub fn Moves.new() -> Moves { Moves {} }

// Adds the bytes of the first `count` tokens. At least `planned_at_once` more have to follow them.
pub simd fn Moves.expand(
  edit self,
  literals: [u32],
  repeats: [u32],
  count: Size,
  edit output: Tape,
) {
  claim output.extends(old output)

  simd512.enable()
  var done: Size = 0
  while done < count {
    output.reserve(moves_reach - min(output.end, window_size))
    origin = max(output.end - output.start - window_size, 0)
    start = output.end - output.start - origin
    (planned, end) =
      @plan(literals[done..], repeats[done..], min(count - done, max_moves - 1), u16(start))
    @run(
      literals[done..done + planned],
      edit output.buffer[origin..origin + moves_reach],
      proof_only(u16(start)),
    )
    output.end += end - start
    done += planned
    while done < count {
      Token { literals: literals[done], repeat: repeats[done] }.expand(edit output)
      done += 1
      if is_short(repeats[done]) { break }
    }
  }
}

// Whether one copy of 16 bytes makes the match.
inline fn is_short(repeat: u32) -> Bool { repeat & 0xffff <= min(repeat >> 16, 16) }

// Stops at a match that isn't short or that starts before the window. Returns the number of tokens
// before that, and where their bytes end.
inline fn Moves.plan(
  edit self,
  literals: [u32],
  repeats: [u32],
  count: Size,
  start: u16,
) -> (Size, Size) {
  proved require start <= window_size and count < max_moves
  claim result.0 <= count and result.1 >= start and @write_from(start, result.0)

  var first: Size = 0, before = halves(_ => start)
  loop {
    invariant first <= count and @write_from(start, first)
    invariant every k in 0..planned_at_once { start <= before[k] <= start + max_short_size * first }

    tops = halves_of(literals, first, 1)
    (size, distance) = (halves_of(repeats, first, 0), halves_of(repeats, first, 1))
    literal_count = halves(k => tops[k] >> (count_shift - 16))
    sizes = halves(k => literal_count[k] +% size[k])
    sums = running_sums(sizes)
    to = halves(k => before[k] +% sums[k] -% size[k])
    store_halves(edit @literals, first, halves(k => to[k] -% literal_count[k]))
    store_halves(edit @from, first, halves(k => to[k] -% distance[k]))
    store_halves(edit @to, first, to)
    hard = masks.bitmask_x32(k => (size[k] > min(distance[k], 16)) | (distance[k] > to[k]))
    spec easy = hard.trailing_zeros()
    proof low_bits_are_clear(hard)
    prove every k in 0..easy { size[k] <= 16 }
    prove every k in 0..=easy { sum_before(sizes, k) <= max_short_size * k }
    prove every k in 0..easy { start <= to[k] }
    prove every k in 0..min(easy + 1, planned_at_once) { start <= to[k] -% literal_count[k] }
    if hard != 0 or first + planned_at_once > count {
      planned = min(first + hard.trailing_zeros(), count)
      return (planned, @literals[planned])
    }

    before = halves(k => before[k] +% sums[planned_at_once - 1])
    first += planned_at_once
  }
}

type Halves = [u16; planned_at_once]

inline fn halves(lane: fn(Int) -> u16) -> Halves {
  var row: Halves = [0; planned_at_once]
  for k in 0..planned_at_once { row[k] = lane(k) }
  row
}

// Takes the low half (0) or the high half (1) of each word.
inline fn halves_of(words: [u32], first: Size, half: Int) -> Halves {
  part = words[first..first + planned_at_once]
  halves(k => u16.wrap(part[k] >> (16 * half)))
}

inline fn running_sums(row: Halves) -> Halves {
  claim every k in 0..planned_at_once { result[k] == u16.wrap(sum_before(row, k + 1)) }

  plus_earlier(plus_earlier(plus_earlier(plus_earlier(plus_earlier(row, 1), 2), 4), 8), 16)
}

inline fn plus_earlier(row: Halves, gap: Int) -> Halves {
  claim every items: Halves {
    if 0 < gap <= 16 and are_sums(row, items, gap) { are_sums(result, items, 2 * gap) }
  }

  earlier =
    halves(k => if k < gap { 0 } else { row[(k + planned_at_once - gap) % planned_at_once] })
  halves(k => row[k] +% earlier[k])
}

inline fn store_halves(edit places: [u16], first: Size, row: Halves) {
  edit part = places[first..first + planned_at_once]
  for k in 0..planned_at_once { part[k] = row[k] }
}

fn Moves.run(self, literals: [u32], edit bytes: [u8], start: ProofOnly<u16>) {
  require literals.size <= max_moves, bytes.size == moves_reach
  proved require @write_from(start, literals.size)
  claim every at in 0..start { bytes[at] == (old bytes)[at] }

  var first: Size = 0
  while first + 4 <= literals.size {
    for k in 0..4 { @run_one(first + k, literals[first + k], edit bytes) }
    first += 4
  }

  for i in first..literals.size { @run_one(i, literals[i], edit bytes) }
}

inline fn Moves.run_one(self, i: Size, literals: u32, edit bytes: [u8]) {
  bytes.store_le32(@literals[i], literals)
  bytes.copy16(@from[i], @to[i])
}

pub inline fn Token.expand(self, edit output: Tape) {
  claim output.extends(old output)

  output.reserve(reach)
  (distance, size) = (Int(@repeat >> 16), Int(@repeat & 0xffff))
  at = output.end - output.start
  to = at + Int(@literals >> count_shift)
  output.buffer.store_le32(at, @literals)
  if size > 0 {
    if distance > to { fail Unreadable {} }
    repeat_bytes(edit output.buffer, to, distance, size)
  }

  output.end += to + size - at
}

fn repeat_bytes(edit buffer: [u8], start: Size, distance: Size, size: Size) {
  claim every at in 0..min(start, buffer.size) { buffer[at] == (old buffer)[at] }

  // Each copy of a short pattern doubles it, until it's as long as a copy.
  from = start - distance
  var to = start
  while to - from < 16 and to < start + size {
    buffer.copy16(from, to)
    to += to - from
  }

  for offset in 0..start + size - to by 16 { buffer.copy16(from + offset, to + offset) }
}
