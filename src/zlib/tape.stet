// The recent part of a long stream of bytes. Positions count from the start of the stream.

pub data Tape {
  buffer: List<u8> = [],
  start: Size = 0,   // The position of the buffer's first byte.
  needed: Size = 0,  // What's before this may be dropped to make room.
  end: Size = 0,     // What's in the buffer after this is stale, and may be read or overwritten.
}

pub fn Tape.between(self, from: Size, to: Size) -> [u8] { @buffer[from - @start..to - @start] }

// Makes room for `size` bytes after the end.
pub inline fn Tape.reserve(edit self, size: Size) {
  if @end - @start + size > @buffer.size { @make_room(size) }
}

fn Tape.make_room(edit self, size: Size) {
  kept = @end - @needed
  if @needed > @start { @buffer.copy_items(@needed - @start, 0, kept) }
  @start = @needed

  // With room to spare, the bytes that are kept are seldom moved.
  spare = min(2 * kept, max(kept / 4, 256 << 10))
  if kept + size + spare / 2 > @buffer.size { @buffer.grow_to(kept + size + spare, 0) }
}

pub fn Tape.add(edit self, bytes: [u8]) {
  @reserve(bytes.size)
  at = @end - @start
  @buffer[at..at + bytes.size].copy_from(bytes)
  @end += bytes.size
}

// Drops everything so far.
pub fn Tape.clear(edit self) { (@start, @needed) = (@end, @end) }

test "keeps what's needed, and little more" (pieces: List<List<u8>>, kept: u8) {
  var tape = Tape {}, all = List<u8>()
  for piece in pieces {
    tape.add(piece)
    all.extend(piece)
    expect tape.between(tape.needed, tape.end) == all[tape.needed..]
    tape.needed = max(tape.end - kept, 0)
  }

  expect tape.buffer.size <= 3 * (kept + (pieces.map(piece => piece.size).max() else 0))
}
