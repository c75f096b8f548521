// A token is what a few of a block's codes stand for: up to three literal bytes, and then perhaps a
// match, which repeats earlier bytes. It's packed in two words, so that a vector can hold sixteen.
import hint
import ./format { Unreadable, max_match }
import ./tape { Tape }

pub data Token {
  // From the top: their count (2 bits), the token's bits in the stream (6), and them.
  literals: u32,
  repeat: u32,  // The match's distance is in the high half, and its size in the low.
}

pub const count_shift = 30
pub const bits_shift = 24

// Even an empty match is copied, to save a branch. That would stall on bytes that were just
// written.
pub const no_match: u32 = 1024 << 16

// A token may scribble this far past where it starts.
const reach = 3 + max_match + 32

pub inline fn bit_count(literals: u32) -> Size { Int((literals >> bits_shift) & 63) }

// Adds the bytes that the tokens stand for.
pub fn expand(literals: [u32], repeats: [u32], edit output: Tape) {
  var done: Size = 0
  while done < literals.size {
    output.reserve(reach)
    (count, end) =
      expand_short(literals[done..], repeats[done..], edit output.buffer, output.end - output.start)
    output.end = output.start + end
    done += count
    if done < literals.size {
      Token { literals: literals[done], repeat: repeats[done] }.expand(edit output)
      done += 1
    }
  }
}

// Stops at a match that one copy of 16 bytes can't make, or when the buffer is full. Returns the
// number of tokens that were done, and where their bytes end.
fn expand_short(literals: [u32], repeats: [u32], edit buffer: [u8], start: Size) -> (Size, Size) {
  require literals.size == repeats.size

  hint.no_inline()

  last = buffer.size - 19
  var at: Size = start
  for i in 0..literals.size {
    (distance, size) = (Int(repeats[i] >> 16), Int(repeats[i] & 0xffff))
    to = at + Int(literals[i] >> count_shift)
    from = to - distance
    if at > last or from < 0 or size > 16 or size > distance { return (i, at) }
    buffer.store_le32(at, literals[i])
    buffer.copy16(from, to)
    at = to + size
  }

  (literals.size, at)
}

pub fn Token.expand(self, edit output: Tape) {
  output.reserve(reach)
  (distance, size) = (Int(@repeat >> 16), Int(@repeat & 0xffff))
  at = output.end - output.start
  to = at + Int(@literals >> count_shift)
  output.buffer.store_le32(at, @literals)
  if size > 0 {
    if distance > to { fail Unreadable {} }
    repeat_bytes(edit output.buffer, to, distance, size)
  }

  output.end += to + size - at
}

fn repeat_bytes(edit buffer: [u8], start: Size, distance: Size, size: Size) {
  // Each copy of a short pattern doubles it, until it's as long as a copy.
  from = start - distance
  var to = start
  while to - from < 16 and to < start + size {
    buffer.copy16(from, to)
    to += to - from
  }

  for offset in 0..start + size - to by 16 { buffer.copy16(from + offset, to + offset) }
}
