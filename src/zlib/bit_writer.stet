// Writes a stream of bits, the lowest of each byte first.
import ./format { Code, bits_at, low_bits }
import ./tape { Tape }

part proofs/bit_writer

pub data BitWriter {
  tape: Tape = Tape {},  // the whole bytes
  pending: u64 = 0,      // and the bits after them
  pending_count: Size = 0,
}

spec fn BitWriter.size(self) -> Int { 8 * @tape.end + @pending_count }

spec fn BitWriter.bit(self, at: Int) -> Bool {
  if at < 8 * @tape.end { bit_of(@tape, at) } else { has_bit(@pending, at - 8 * @tape.end) }
}

spec fn bit_of(tape: Tape, at: Int) -> Bool {
  at >= 0 and has_bit(tape.buffer.get(at / 8 - tape.start) else 0, at % 8)
}

// Whether it has no stray bits above the pending ones.
spec fn BitWriter.is_clean(self) -> Bool {
  @pending_count < 8
    and @pending >> @pending_count == 0
    and @tape.end - @tape.start <= @tape.buffer.size
}

spec fn BitWriter.extends(self, earlier: BitWriter, count: Int) -> Bool {
  @is_clean()
    and @size() == earlier.size() + count
    and every at in 0..earlier.size() { @bit(at) == earlier.bit(at) }
}

spec fn BitWriter.has_copied(self, earlier: BitWriter, input: Tape, start: Int, end: Int) -> Bool {
  start <= end and @extends(earlier, end - start) and every at in earlier.size()..@size() {
    @bit(at) == bit_of(input, at - earlier.size() + start)
  }
}

pub inline fn BitWriter.put(edit self, bits: Size, count: Size) {
  require count <= 56
  spec does_fit = (old self).is_clean() and bits >> count == 0
  claim if does_fit {
    @extends(old self, count) and every at in (old self).size()..@size() {
      @bit(at) == has_bit(u64(bits), at - (old self).size())
    }
  }

  @tape.reserve(8)
  all = @pending | (u64(bits) << @pending_count)
  total = @pending_count + count
  @tape.buffer.store_le64(@tape.end - @tape.start, all)
  proof if does_fit {
    bits_of_join(@pending, @pending_count, u64(bits), count)
    bits_of_rest(all, total)
  }

  @tape.end += total / 8
  (@pending, @pending_count) = (all >> (total / 8 * 8), total % 8)
  prove if does_fit {
    every at in 8 * old @tape.end..@size() { @bit(at) == has_bit(all, at - 8 * old @tape.end) }
  }
}

pub fn BitWriter.put_code(edit self, code: Code) { @put(code.bits, code.size) }
pub fn BitWriter.finish_byte(edit self) { @put(0, (8 - @pending_count) % 8) }

// Copies some bits of another stream, which have to start at the same place in a byte.
pub fn BitWriter.put_from(edit self, input: Tape, start: Size, end: Size) {
  require start % 8 == @pending_count
  claim if (old self).is_clean() { @has_copied(old self, input, start, end) }

  (first_whole, after_whole) = (start.ceil_div(8), end / 8)
  @put_few_from(input, start, min(8 * first_whole, end))
  if first_whole <= after_whole {
    @tape.add(input.between(first_whole, after_whole))
    @put_few_from(input, 8 * after_whole, end)
  }
}

fn BitWriter.put_few_from(edit self, input: Tape, start: Size, end: Size) {
  claim if (old self).is_clean() and end - start < 8 {
    @has_copied(old self, input, start, end)
  } by {
    bits_of_word(input.buffer, start / 8 - input.start)
    bits_of_field(input.buffer.load_le64(start / 8 - input.start), start % 8, end - start)
  }

  @put(low_bits(bits_at(input.buffer, start - 8 * input.start), end - start), end - start)
}
