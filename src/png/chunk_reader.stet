// Reads a file's chunks in order, a buffer at a time. chunks.stet splits a file that's in memory.
//
// `source` fills a buffer from an offset in the file, and returns how many bytes there were.
import crc
import ./chunks { signature }
import ./problem { Problem }

const buffer_size = 64 << 10

pub type ChunkReader {
  pub readonly name: [u8; 4] = [0; 4],
  unread: Size = 0,  // how much of the chunk's body is still to come
  checksum: u32 = 0,
  buffer: List<u8>,
  offset: Size = 0,  // where the buffer starts in the file
  at: Size = 0,
  end: Size = 0,
}

// Starts at the first chunk.
pub fn ChunkReader.open<E>(source: fn(Size, edit [u8]) -> Size fails E) -> ChunkReader {
  var reader = ChunkReader { buffer: List.filled(buffer_size, u8(0)) }
  reader.load(signature.size, source)
  if not reader.buffer.starts_with(signature) { fail Problem.not_png }
  reader.at = signature.size
  reader.begin_chunk(source)
  reader
}

// Returns more of the chunk's body, or nothing at its end.
pub fn ChunkReader.next_piece<E>(
  edit self,
  source: fn(Size, edit [u8]) -> Size fails E,
) -> edit [u8] fails E | Problem {
  @load(1, source)
  (start, size) = (@at, min(@unread, @end - @at))
  @checksum = crc.crc32(@checksum, @buffer[start..start + size])
  (@at, @unread) = (start + size, @unread - size)
  @buffer[start..start + size]
}

// Returns the rest of the chunk's body once its checksum is known to be right, and moves on to the
// next chunk, unless this is the last.
pub fn ChunkReader.finish_chunk<E>(
  edit self,
  source: fn(Size, edit [u8]) -> Size fails E,
) -> List<u8> {
  var body = List<u8>()
  while @unread > 0 { body.extend(@next_piece(source)) }
  @load(4, source)
  if @buffer.load_be32(@at) != @checksum { fail Problem.bad_checksum }
  @at += 4
  if not @is_at("IEND") { @begin_chunk(source) }
  body
}

pub fn ChunkReader.is_at(self, name: [u8]) -> Bool { @name[..] == name }

fn ChunkReader.begin_chunk<E>(edit self, source: fn(Size, edit [u8]) -> Size fails E) {
  @load(8, source)
  @unread = @buffer.load_be32(@at)
  @name = @buffer.load_be32(@at + 4).be_bytes()
  @checksum = crc.crc32(0, @name)
  @at += 8
}

// Sees that the buffer has at least this many more bytes.
fn ChunkReader.load<E>(edit self, size: Size, source: fn(Size, edit [u8]) -> Size fails E) {
  if @end - @at >= size { return }
  (@offset, @at) = (@offset + @at, 0)
  @end = source(@offset, edit @buffer)
  if @end < size { fail Problem.truncated }
}
