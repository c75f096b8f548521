// Vectors of 64 bytes. Inside a `simd fn`, each of these helpers is an instruction or none at all.

pub const lanes = 16

pub type Words = [u32; lanes]
pub type Row = [i32; lanes]
pub type Octets = [u8; 4 * lanes]
pub type Tile = [Words; lanes]

pub inline fn words(lane: fn(Int) -> u32) -> Words {
  var row: Words = [0; lanes]
  for k in 0..lanes { row[k] = lane(k) }
  row
}

pub inline fn row_of(lane: fn(Int) -> i32) -> Row {
  var row: Row = [0; lanes]
  for k in 0..lanes { row[k] = lane(k) }
  row
}

pub inline fn octets(lane: fn(Int) -> u8) -> Octets {
  var row: Octets = [0; 4 * lanes]
  for k in 0..4 * lanes { row[k] = lane(k) }
  row
}

pub spec fn byte_of(word: u32, place: Int) -> u8 {
  u8.wrap(match place {
    0 => word
    1 => word >> 8
    2 => word >> 16
    else => word >> 24
  })
}

pub spec fn are_same_bytes(row: Words, bytes: Octets) -> Bool {
  every k in 0..lanes {
    every place in 0..4 { byte_of(row[k], place) == bytes[4 * k + place] }
  }
}

pub inline fn as_words(row: Octets) -> Words {
  claim are_same_bytes(result, row)

  words(k => row.load_le32(4 * k))
}

pub inline fn as_octets(row: Words) -> Octets {
  claim are_same_bytes(row, result)
  claim every k in 0..4 * lanes { result[k] == byte_of(row[k / 4], k % 4) }

  octets(k => u8.wrap(row[k / 4] >> (8 * (k % 4))))
}

pub inline fn load_words(items: [u32], at: Int) -> Words {
  part = items[at..at + lanes]
  words(k => part[k])
}

pub inline fn load_octets(bytes: [u8], at: Int) -> Octets {
  part = bytes[at..at + 4 * lanes]
  octets(k => part[k])
}

pub inline fn store_words(edit items: [u32], at: Int, row: Words) {
  edit part = items[at..at + lanes]
  for k in 0..lanes { part[k] = row[k] }
}

pub inline fn store_octets(edit bytes: [u8], at: Int, row: Octets) {
  edit part = bytes[at..at + 4 * lanes]
  for k in 0..4 * lanes { part[k] = row[k] }
}

// This one takes 64 shuffles.
pub inline fn transposed(tile: Tile) -> Tile {
  claim every i in 0..lanes {
    every k in 0..lanes { result[i][k] == tile[k][i] }
  }

  woven(woven(woven(woven(tile))))
}

inline fn woven(tile: Tile) -> Tile {
  claim every i in 0..lanes {
    every k in 0..lanes { result[i][k] == tile[i / 2 + k % 2 * 8][k / 2 + i % 2 * 8] }
  }

  var next: Tile = [[0; lanes]; lanes]
  for i in 0..8 {
    next[2 * i] = words(k => if k % 2 == 0 { tile[i][k / 2] } else { tile[i + 8][k / 2] })
    next[2 * i + 1] =
      words(k => if k % 2 == 0 { tile[i][8 + k / 2] } else { tile[i + 8][8 + k / 2] })
  }

  next
}

test "transposing exchanges rows and columns" (tile: Tile) {
  turned = transposed(tile)
  for i in 0..lanes { expect turned[i] == words(k => tile[k][i]) }
}
