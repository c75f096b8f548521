// Writes an edited copy of the stream that an Inflater is reading. Only the parts near an edit are
// packed again, and the rest is copied bit for bit.
import ./adler
import ./bit_writer { BitWriter }
import ./deflate
import ./format { Code, window_size }
import ./inflate { Inflater, Cut }

// To save time, a part that's packed again may take about this much more room than it did.
const max_growth = 1.5

// Shorter parts, such as a narrow picture's bands, are gathered and packed together.
const min_packed_size = 64 << 10

const stream_header = 0x0178
const first_block = Cut { bit: 16, position: 0, checksum: adler.of_nothing, end_code: none }

// How far the new stream has got.
type Progress = copied(Cut) | packed(position: Size, last_edit_end: Size)

pub type Splicer {
  out: BitWriter,
  pub readonly checksum: u32,
  progress: Progress,
  unpacked: List<u8> = [],
  // What the bits in `out` stand for, and the code that would end the block that they stop in.
  // Only `put_packed`, `put_copy` and `end_block` set these, and their bits are only tested.
  pub readonly written: ProofOnly<List<u8>> = proof_only([]),
  end_code: ProofOnly<Code?> = proof_only(none),
}

// The bytes of the new stream so far.
pub spec fn Splicer.content(self) -> [u8] { @written + @unpacked }

// Whether it's ready to go on with a source that has unpacked these bytes.
pub spec fn Splicer.follows(self, source: [u8]) -> Bool {
  opaque
  adler.is_checksum(@checksum, @content()) and match @progress {
    :copied(cut) => @can_copy(cut, source)
    :packed(position, last_edit_end) => @content().size == position
      and @end_code is none
      and agree_from(last_edit_end, @content(), source)
  }
}

// Copied bits only mean the same in the same kind of block, and after the same window of bytes.
spec fn Splicer.can_copy(self, from: Cut, source: [u8]) -> Bool {
  from.is_in(source)
    and @unpacked.is_empty()
    and @written.size == from.position
    and @end_code == from.end_code
    and agree_from(from.position - 32_768, @written, source)
}

spec fn agree_from(start: Int, bytes: [u8], source: [u8]) -> Bool {
  bytes.size <= source.size and every at in max(start, 0)..bytes.size { bytes[at] == source[at] }
}

pub fn Splicer.new() -> Splicer {
  claim result.follows([]) and result.content().is_empty()

  var out = BitWriter {}
  out.put(stream_header, 16)
  Splicer { out, checksum: adler.of_nothing, progress: :copied(first_block) }
}

// Says that nothing more will be edited before this position, so the inflater may release it.
pub fn Splicer.keep_until(edit self, end: Size, source: Inflater) {
  spec done = (old self).content()
  proved require source.is_sound()
    and @follows(source.unpacked)
    and done.size <= end <= source.unpacked.size
  claim @follows(source.unpacked) and done.size <= @content().size <= end
  claim @content() == done + source.unpacked[done.size..@content().size]
  claim if @progress is :packed(_, _) or source.cuts.last()?.position == end {
    @content().size == end
  }

  if @progress is :packed(position, last_edit_end) {
    // Copying can resume at a block whose matches can't reach an edit.
    resumed = source.cuts.first_where(cut => {
      cut.end_code is none and max(position, last_edit_end + window_size) <= cut.position <= end
    })

    @pack(source.output.between(position, resumed?.position else end), source)
    @progress = :packed(end, last_edit_end)
    if resumed is some(cut) {
      @pack_gathered(source)
      deflate.pad_to(cut.bit % 8, edit @out)
      @progress = :copied(cut)
    }
  }

  if @progress is :copied(from) and source.cuts.last_where(cut => cut.position <= end) is some(to) {
    @put_copy(from, to, source)
    @progress = :copied(to)
  }
}

// Puts these bytes in place of as many at `start`. Edits have to come in order.
pub fn Splicer.replace(edit self, start: Size, bytes: [u8], source: Inflater) {
  spec done = (old self).content()
  proved require source.is_sound() and @follows(source.unpacked)
  proved require done.size <= start and start + bytes.size <= source.unpacked.size
  claim @follows(source.unpacked) and @content() == done + source.unpacked[done.size..start] + bytes

  @keep_until(start, source)
  if @progress is :copied(cut) {
    if cut.end_code is some(code) { @end_block(code) }
    @pack(source.output.between(cut.position, start), source)
  }

  @pack(bytes, source)
  @progress = :packed(start + bytes.size, start + bytes.size)
}

pub fn Splicer.finish(edit self, source: Inflater) {
  require source.is_finished()
  spec done = (old self).content()
  proved require source.is_sound() and @follows(source.unpacked)
  claim @written == done + source.unpacked[done.size..] and adler.is_checksum(@checksum, @written)

  @keep_until(source.output.end, source)
  @pack_gathered(source)
  deflate.put_empty_block(true, edit @out)
  @out.finish_byte()
  @out.put(@checksum.swap_bytes(), 32)
}

fn Splicer.pack(edit self, bytes: [u8], source: Inflater) {
  proved require @end_code is none and adler.is_checksum(@checksum, @content())
  claim @content() == (old self).content() + bytes and adler.is_checksum(@checksum, @content())

  @checksum = adler.update(@checksum, bytes)
  proof adler.goes_on(adler.of_nothing, @content(), old @checksum, bytes, @checksum)
  if @unpacked.size + bytes.size >= min_packed_size { @pack_gathered(source) }
  if bytes.size < min_packed_size { return @unpacked.extend(bytes) }
  put_packed(bytes, source, edit @out, edit @written)
}

fn Splicer.pack_gathered(edit self, source: Inflater) {
  proved require @end_code is none
  claim @written == (old self).content() and @unpacked.is_empty()

  put_packed(@unpacked, source, edit @out, edit @written)
  @unpacked.clear()
}

fn put_packed(
  bytes: [u8],
  source: Inflater,
  edit out: BitWriter,
  edit written: ProofOnly<List<u8>>,
) {
  claim written == old written + bytes

  deflate.pack(bytes, max_growth * source.recent_bits_per_byte(), edit out)
  written = proof_only(written + bytes)
}

fn Splicer.put_copy(edit self, from: Cut, to: Cut, source: Inflater) {
  proved require @can_copy(from, source.unpacked) and to.is_in(source.unpacked)
  proved require adler.is_checksum(@checksum, @written)
  claim from.position <= to.position
    and @written == old @written + source.unpacked[from.position..to.position]
  claim @can_copy(to, source.unpacked) and adler.is_checksum(@checksum, @written)

  @out.put_from(source.input, from.bit, to.bit)
  @checksum = adler.update_like(@checksum, from.checksum, to.checksum, to.position - from.position)

  spec (before, bytes) =
    (source.unpacked[..from.position], source.unpacked[from.position..to.position])
  proof adler.goes_on(adler.of_nothing, before, from.checksum, bytes, to.checksum)
  (@written, @end_code) = (proof_only(@written + bytes), proof_only(to.end_code))
}

fn Splicer.end_block(edit self, code: Code) {
  proved require @end_code == code

  @out.put_code(code)
  @end_code = proof_only(none)
}

// Returns what has been written since `clear_output`.
pub fn Splicer.output(self) -> [u8] { @out.tape.between(@out.tape.start, @out.tape.end) }

pub fn Splicer.clear_output(edit self) { @out.tape.release(@out.tape.end) }

pub spec fn Splicer.matches_but_for_output(self, other: Splicer) -> Bool {
  self == Splicer { ..other, out: @out }
}
