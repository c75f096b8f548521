// Writes a stream of bits, the lowest of each byte first.
import ./format { Code, bits_at, low_bits }
import ./tape { Tape }

pub data BitWriter {
  tape: Tape = Tape {},  // the whole bytes
  pending: u64 = 0,      // and the bits after them
  pending_count: Size = 0,
}

pub inline fn BitWriter.put(edit self, bits: Size, count: Size) {
  require count <= 56

  @tape.reserve(8)
  all = @pending | (u64(bits) << @pending_count)
  total = @pending_count + count
  @tape.buffer.store_le64(@tape.end - @tape.start, all)
  @tape.end += total / 8
  (@pending, @pending_count) = (all >> (total / 8 * 8), total % 8)
}

pub fn BitWriter.put_code(edit self, code: Code) { @put(code.bits, code.size) }
pub fn BitWriter.finish_byte(edit self) { @put(0, (8 - @pending_count) % 8) }

// Copies some bits of another stream, which have to start at the same place in a byte.
pub fn BitWriter.put_from(edit self, input: Tape, start: Size, end: Size) {
  require start % 8 == @pending_count

  (first_whole, after_whole) = (start.ceil_div(8), end / 8)
  @put_few_from(input, start, min(8 * first_whole, end))
  if first_whole <= after_whole {
    @tape.add(input.between(first_whole, after_whole))
    @put_few_from(input, 8 * after_whole, end)
  }
}

fn BitWriter.put_few_from(edit self, input: Tape, start: Size, end: Size) {
  @put(low_bits(bits_at(input.buffer, start - 8 * input.start), end - start), end - start)
}
