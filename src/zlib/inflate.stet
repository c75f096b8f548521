// Unpacks a zlib stream a step at a time, and says where in it each step ended.
import ./adler
import ./codes { Codes }
import ./format { Code, Unreadable, bits_at, low_bits, window_size }
import ./scouts { Scouts, Trail }
import ./tape { Tape }
import ./tokens { Moves, bit_count }

// A step reads no further than this, which is enough for a stored block, or for codes and a view.
const lookahead = 65 << 10

// Fewer bits than this aren't worth the scouts' table.
const min_scouted_span = 4096

// A step ends soon after it has written this many bytes.
const max_step_output = 192 << 10

// A place where the stream can be cut.
pub data Cut {
  bit: Size,        // in the input
  position: Size,   // in the output
  checksum: u32,    // of the output before it
  end_code: Code?,  // In the middle of a block, this would end it.
}

type Place = at_start | between_blocks | in_block | after_blocks

pub type Inflater {
  // No block that has been read is still flagged as the last, so any can be copied to a new stream.
  pub readonly input: Tape = Tape {},
  pub readonly output: Tape = Tape {},
  pub readonly cuts: List<Cut> = [],                            // where each step ended
  pub readonly unpacked: ProofOnly<List<u8>> = proof_only([]),  // all of the output so far
  bit: Size = 0,
  place: Place = :at_start,
  is_last_block: Bool = false,
  checksum: u32 = adler.of_nothing,
  codes: Codes,
  scouts: Scouts,
  moves: Moves,
  do_scouts_know_codes: Bool = false,
  block_bits: Size = 0,
  last_block_bits: Size = 0,
}

// Whether no byte of the output has changed since the checksums took it in.
pub spec fn Inflater.is_sound(self) -> Bool {
  @output.holds(@unpacked)
    and (not @is_finished()
      or @cuts.last() is some(last) and last.position == @output.end and last.end_code is none)
    and adler.is_checksum(@checksum, @unpacked)
    and every cut in @cuts { cut.is_in(@unpacked) }
}

pub spec fn Inflater.goes_on_from(self, earlier: Inflater) -> Bool {
  earlier.unpacked.is_prefix_of(@unpacked) and (@is_sound() or not earlier.is_sound())
}

pub spec fn Cut.is_in(self, unpacked: [u8]) -> Bool {
  @position <= unpacked.size and adler.is_checksum(@checksum, unpacked[..@position])
}

pub fn Inflater.new() -> Inflater {
  claim result.is_sound() and result.unpacked.is_empty()

  Inflater { codes: Codes(), scouts: Scouts(), moves: Moves() }
}

// Before each step, add input until this is false or there's no more.
pub fn Inflater.wants_input(self) -> Bool { @input.end < @bit / 8 + lookahead }
pub fn Inflater.add_input(edit self, bytes: [u8]) { @input.add(bytes) }

pub fn Inflater.is_finished(self) -> Bool { @place is :after_blocks }

// Lets go of the stream as far as the last cut that isn't after this position of the output.
pub fn Inflater.release(edit self, position: Size) {
  // A later match may still reach this far back.
  claim @output.start <= max(old @output.start, max(@output.end - 32_768, 0))
  claim if (old self).is_sound() { @is_sound() }

  @cuts.remove_range(0, @cuts.partition_point(cut => cut.position <= position) - 1)
  @input.release(@cuts[0].bit / 8)
  @output.release(min(@cuts[0].position, max(@output.end - window_size, 0)))
}

// How well the part that hasn't been released was packed.
pub fn Inflater.recent_bits_per_byte(self) -> F64 {
  F64(@bit - @cuts[0].bit) / F64(max(@output.end - @cuts[0].position, 1))
}

// Lets the output be read this far past its end.
pub fn Inflater.pad_output(edit self, size: Size) {
  claim if (old self).is_sound() { @is_sound() }

  @output.reserve(size)
}

// Reads the stream's header, or a block, or part of a long block.
pub fn Inflater.step(edit self) {
  require not @is_finished()
  claim if succeeds { @goes_on_from(old self) }

  // The decoding isn't proved, but it only finishes if the stream ends with the output's checksum.
  claim if succeeds and @is_finished() {
    @input.between(@input.end - 4, @input.end) == @checksum.be_bytes()
  }

  first_new = @output.end
  @decode_more()
  added = @output.between(first_new, @output.end)
  @checksum = adler.update(@checksum, added)
  proof adler.goes_on(adler.of_nothing, @unpacked, old @checksum, added, @checksum)
  @unpacked = proof_only(@unpacked + added)
  if @is_finished() and @input.between(@bit.ceil_div(8), @input.end) != @checksum.be_bytes() {
    fail Unreadable {}
  }

  // Empty blocks, of which there may be any number, share one cut.
  if @output.end == first_new { _ = @cuts.pop() }
  end_code: Code? = if @place is :in_block { @codes.end_code() } else { none }
  @cuts.push(Cut { bit: @bit, position: @output.end, checksum: @checksum, end_code })
}

fn Inflater.decode_more(edit self) {
  claim @output.extends(old @output)

  @input.reserve(max(@bit / 8 + lookahead - @input.end, 0))
  base = 8 * @input.start
  var bit = @bit - base
  if @place is :at_start {
    bit = @read_stream_header()
  } else {
    if @place is :between_blocks { bit = @start_block(bit) }
    if @place is :in_block { bit = @continue_block(bit) }
  }

  @bit = base + bit
  if @bit > 8 * @input.end { fail Unreadable {} }
}

// This function and the next ones count bits from the start of the input's buffer, and return the
// one after what they've read.
fn Inflater.read_stream_header(edit self) -> Size {
  header = @input.buffer.load_be16(0)

  // It has to name DEFLATE, a window of at most 32 KB, and no dictionary.
  if header & 0x8f20 != 0x0800 or header % 31 != 0 { fail Unreadable {} }
  @place = :between_blocks
  16
}

fn Inflater.start_block(edit self, bit: Size) -> Size {
  claim @output.extends(old @output)

  header = bits_at(@input.buffer, bit)
  @is_last_block = header & 1 == 1
  @input.buffer[bit / 8] &= ~(u8(1) << (bit % 8))
  @place = :in_block
  match low_bits(header >> 1, 2) {
    0 => @read_stored((bit + 3).ceil_div(8))
    1 => {
      @codes.use_fixed()
      bit + 3
    }
    2 => @codes.read(@input.buffer, bit + 3)
    else => fail Unreadable {}
  }
}

fn Inflater.read_stored(edit self, at: Size) -> Size {
  size = @input.buffer.load_le16(at)
  if @input.buffer.load_le16(at + 2) != ~size { fail Unreadable {} }
  @output.add(@input.buffer[at + 4..at + 4 + size])
  @end_block()
  8 * (at + 4 + size)
}

fn Inflater.continue_block(edit self, start: Size) -> Size {
  claim @output.extends(old @output)

  (origin, full) = (start / 8 * 8, @output.end + max_step_output)
  view = @input.buffer[origin / 8..origin / 8 + scouts.view_size]
  span = min(min(@likely_rest_of_block(), scouts.max_span), 8 * (@input.end - @input.start) - start)
  var bit = start - origin
  if span < min_scouted_span {
    bit = walk(view, bit, min_scouted_span, @codes, edit @output)
  } else {
    if not @do_scouts_know_codes { @scouts.learn(@codes) }
    @do_scouts_know_codes = true
    @scouts.explore(view, bit, span, @codes)
    for scout in 0..scouts.count {
      if @output.end < full {
        bit = follow(@scouts.trail(scout), view, bit, @codes, edit @moves, edit @output)
      }
    }
  }

  @block_bits += origin + bit - start
  if @codes.token_at(view, bit) is not none { return origin + bit }
  (@last_block_bits, @block_bits, @do_scouts_know_codes) = (@block_bits, 0, false)
  end = origin + @codes.skip_end(view, bit)
  @end_block()
  end
}

// A block doesn't say how long it is, but it's usually much like the last. What the scouts read
// past its end is wasted.
fn Inflater.likely_rest_of_block(self) -> Size {
  max(@last_block_bits + @last_block_bits / 32 - @block_bits, @block_bits / 4)
}

// Decodes from this bit until it meets the trail, and takes the rest of that as it is. Returns the
// bit that it got to.
fn follow(
  take trail: Trail,
  view: [u8],
  start: Size,
  codes: Codes,
  edit moves: Moves,
  edit output: Tape,
) -> Size {
  claim output.extends(old output)

  var bit = start
  loop {
    trail.skip_to(bit)
    if trail.count == 0 { return bit }
    if trail.start == bit { break }

    // Codes that are nearly all of one size may never fall into step, so it looks ever less often.
    goal = min(trail.start + (bit - start) / 8, trail.end)
    bit = walk(view, bit, goal, codes, edit output)
    if bit < goal { return bit }
  }

  moves.expand(trail.literals, trail.repeats, trail.count, edit output)
  trail.end
}

// Decodes a symbol at a time, until it has reached the goal or the block's end. Returns that bit.
fn walk(view: [u8], start: Size, goal: Size, codes: Codes, edit output: Tape) -> Size {
  claim output.extends(old output)

  var bit = start
  while bit < goal {
    bit = codes.copy_literals(view, bit, goal, edit output)
    if bit >= goal { break }
    token = codes.token_at(view, bit) else break
    token.expand(edit output)
    bit += bit_count(token.literals)
  }

  bit
}

fn Inflater.end_block(edit self) {
  @place = if @is_last_block { :after_blocks } else { :between_blocks }
}
