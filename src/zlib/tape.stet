// The recent part of a long stream of bytes. Positions count from the start of the stream.

// Room that's never touched takes no memory, while each buffer that's outgrown does.
const usual_capacity = 1 << 20

pub data Tape {
  buffer: List<u8> = [],
  start: Size = 0,  // The position of the buffer's first byte.
  end: Size = 0,    // What's in the buffer after this is stale, and may be read or overwritten.
}

// Whether this is the recent part of that stream.
pub spec fn Tape.holds(self, stream: [u8]) -> Bool {
  @start <= @end
    and @end == stream.size
    and @end - @start <= @buffer.size
    and @buffer[..@end - @start] == stream[@start..]
}

// Whether it has only been added to. Code that scribbles past the end has to keep to this.
pub spec fn Tape.extends(self, earlier: Tape) -> Bool {
  @start == earlier.start
    and @end >= earlier.end
    and @buffer.size >= earlier.buffer.size
    and every i in 0..min(earlier.end - @start, earlier.buffer.size) {
      @buffer[i] == earlier.buffer[i]
    }
}

pub fn Tape.between(self, from: Size, to: Size) -> [u8] { @buffer[from - @start..to - @start] }

// Makes room for `size` bytes after the end.
pub inline fn Tape.reserve(edit self, size: Size) {
  claim @extends(old self) and @end == old @end and @end - @start + size <= @buffer.size

  if @end - @start + size > @buffer.size { @grow(size) }
}

fn Tape.grow(edit self, size: Size) {
  if @buffer.is_empty() { @buffer.reserve(usual_capacity) }
  @buffer.grow_to(@end - @start + size, 0)
}

// Lets go of what's before this position. The rest is only moved up once that frees enough room.
pub fn Tape.release(edit self, position: Size) {
  claim @end == old @end and (@start == old @start or @start == position)
  claim if @start != old @start { old @start <= @start <= @end }
  claim @buffer.size == old @buffer.size
  claim every at in @start..@end {
    @buffer.get(at - @start) == (old @buffer).get(at - old @start)
  }

  (dropped, kept) = (position - @start, @end - position)
  if dropped < 2 * kept { return }
  @buffer.copy_items(dropped, 0, kept)
  @start = position
}

pub fn Tape.add(edit self, bytes: [u8]) {
  claim @extends(old self) and @between(old @end, @end) == bytes

  @reserve(bytes.size)
  at = @end - @start
  @buffer[at..at + bytes.size].copy_from(bytes)
  @end += bytes.size
}

test "keeps what's needed, and little more" (pieces: List<List<u8>>, kept: u8) {
  var tape = Tape {}, all = List<u8>(), needed: Size = 0
  for piece in pieces {
    tape.add(piece)
    all.extend(piece)
    expect tape.between(needed, tape.end) == all[needed..]
    needed = max(tape.end - kept, 0)
    tape.release(needed)
  }

  expect tape.buffer.size <= 3 * (kept + (pieces.map(piece => piece.size).max() else 0))
}
