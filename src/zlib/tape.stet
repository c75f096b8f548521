// The recent part of a long stream of bytes. Positions count from the start of the stream.

// Room that's never touched takes no memory, while each buffer that's outgrown does.
const usual_capacity = 1 << 20

pub data Tape {
  buffer: List<u8> = [],
  start: Size = 0,  // The position of the buffer's first byte.
  end: Size = 0,    // What's in the buffer after this is stale, and may be read or overwritten.
}

pub fn Tape.between(self, from: Size, to: Size) -> [u8] { @buffer[from - @start..to - @start] }

// Makes room for `size` bytes after the end.
pub inline fn Tape.reserve(edit self, size: Size) {
  if @end - @start + size > @buffer.size { @grow(size) }
}

fn Tape.grow(edit self, size: Size) {
  if @buffer.is_empty() { @buffer.reserve(usual_capacity) }
  @buffer.grow_to(@end - @start + size, 0)
}

// Lets go of what's before this position. The rest is only moved up once that frees enough room.
pub fn Tape.release(edit self, position: Size) {
  (dropped, kept) = (position - @start, @end - position)
  if dropped < 2 * kept { return }
  @buffer.copy_items(dropped, 0, kept)
  @start = position
}

pub fn Tape.add(edit self, bytes: [u8]) {
  @reserve(bytes.size)
  at = @end - @start
  @buffer[at..at + bytes.size].copy_from(bytes)
  @end += bytes.size
}

test "keeps what's needed, and little more" (pieces: List<List<u8>>, kept: u8) {
  var tape = Tape {}, all = List<u8>(), needed: Size = 0
  for piece in pieces {
    tape.add(piece)
    all.extend(piece)
    expect tape.between(needed, tape.end) == all[needed..]
    needed = max(tape.end - kept, 0)
    tape.release(needed)
  }

  expect tape.buffer.size <= 3 * (kept + (pieces.map(piece => piece.size).max() else 0))
}
