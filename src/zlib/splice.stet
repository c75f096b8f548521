// Writes an edited copy of the stream that an Inflater is reading. Only the parts near an edit are
// packed again, and the rest is copied bit for bit.
import ./adler
import ./bit_writer { BitWriter }
import ./deflate
import ./format { window_size }
import ./inflate { Inflater, Mark }

// To save time, a part that's packed again may take about this much more room than it did.
const max_growth = 1.5

// Shorter parts, such as a narrow picture's bands, are gathered and packed together.
const min_packed_size = 64 << 10

const stream_header = 0x0178
const first_block = Mark { bit: 16, position: 0, checksum: adler.of_nothing, end_code: none }

// How far the new stream has got.
type Progress = copied(Mark) | packed(position: Size, last_edit_end: Size)

pub type Splicer { out: BitWriter, checksum: u32, progress: Progress, unpacked: List<u8> = [] }

pub fn Splicer.new() -> Splicer {
  var out = BitWriter {}
  out.put(stream_header, 16)
  Splicer { out, checksum: adler.of_nothing, progress: :copied(first_block) }
}

// Says that nothing more will be edited before this position, so the inflater may release it.
pub fn Splicer.keep_until(edit self, end: Size, source: Inflater) {
  if @progress is :packed(position, last_edit_end) {
    // Copying can resume at a block whose matches can't reach an edit.
    resumed = source.marks.first_where(mark => {
      mark.end_code is none and max(position, last_edit_end + window_size) <= mark.position <= end
    })

    @pack(source.output.between(position, resumed?.position else end), source)
    @progress = :packed(end, last_edit_end)
    if resumed is some(mark) {
      @pack_gathered(source)
      deflate.pad_to(mark.bit % 8, edit @out)
      @progress = :copied(mark)
    }
  }

  if @progress is :copied(from)
      and source.marks.last_where(mark => mark.position <= end) is some(to) {
    @out.put_from(source.input, from.bit, to.bit)
    @checksum =
      adler.update_like(@checksum, from.checksum, to.checksum, to.position - from.position)
    @progress = :copied(to)
  }
}

// Puts these bytes in place of as many at `start`. Edits have to come in order.
pub fn Splicer.replace(edit self, start: Size, bytes: [u8], source: Inflater) {
  @keep_until(start, source)
  if @progress is :copied(mark) {
    if mark.end_code is some(code) { @out.put_code(code) }
    @pack(source.output.between(mark.position, start), source)
  }

  @pack(bytes, source)
  @progress = :packed(start + bytes.size, start + bytes.size)
}

pub fn Splicer.finish(edit self, source: Inflater) {
  require source.is_finished()

  @keep_until(source.output.end, source)
  @pack_gathered(source)
  deflate.put_empty_block(true, edit @out)
  @out.finish_byte()
  @out.put(@checksum.swap_bytes(), 32)
}

fn Splicer.pack(edit self, bytes: [u8], source: Inflater) {
  @checksum = adler.update(@checksum, bytes)
  if @unpacked.size + bytes.size >= min_packed_size { @pack_gathered(source) }
  if bytes.size < min_packed_size { return @unpacked.extend(bytes) }
  deflate.pack(bytes, allowed_bits(source), edit @out)
}

fn Splicer.pack_gathered(edit self, source: Inflater) {
  deflate.pack(@unpacked, allowed_bits(source), edit @out)
  @unpacked.clear()
}

fn allowed_bits(source: Inflater) -> F64 { max_growth * source.recent_bits_per_byte() }

// Returns what has been written since `clear_output`.
pub fn Splicer.output(self) -> [u8] { @out.tape.between(@out.tape.start, @out.tape.end) }

pub fn Splicer.clear_output(edit self) { @out.tape.release(@out.tape.end) }
