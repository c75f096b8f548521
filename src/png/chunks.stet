// A PNG file is a signature and then chunks, each with a length, a name, a body and a checksum.
import crc
import ./problem { Problem }

must not panic

pub data Chunk { name: [u8], body: [u8] } where name.size == 4

pub const signature: [u8; 8] = [0x89, 'P', 'N', 'G', '\r', '\n', 0x1a, '\n']
pub const max_body_size = (1 << 31) - 1

// A reader that doesn't know a critical chunk can't read the picture.
pub fn Chunk.is_critical(self) -> Bool { @name[0] is not 'a'..='z' }

// Such a chunk is still true after the pixels have been edited.
pub fn Chunk.is_safe_to_copy(self) -> Bool { @name[3] is 'a'..='z' }

// Returns the chunks that come before IEND.
pub fn split(file: [u8]) -> List<Chunk> {
  var rest = file.strip_prefix(signature) else fail Problem.not_png
  var chunks = List<Chunk>()
  loop {
    end = 8 + Int(rest.be32(0) else fail Problem.truncated)
    checksum = rest.be32(end) else fail Problem.truncated
    if crc.crc32(0, rest[4..end]) != checksum { fail Problem.bad_checksum }
    chunk = Chunk { name: rest[4..8], body: rest[8..end] }
    if chunk.name == "IEND" { return chunks }
    chunks.push(chunk)
    rest = rest[end + 4..]
  }
}

pub fn append(edit file: List<u8>, name: [u8], body: [u8]) {
  require name.size == 4, body.size <= max_body_size

  file.put_be32(u32(body.size))
  file.extend(name)
  file.extend(body)
  file.put_be32(crc.crc32(crc.crc32(0, name), body))
}
