// Adler-32, the checksum at the end of a zlib stream.
import cpu/simd512

pub const of_nothing: u32 = 1

const modulus = 65_521

// Bytes are added up in 64 columns. A column's sums fit 16 bits for the rows of a group, and 32
// bits for the groups of a batch. So the wrapping operators here never wrap.
const columns = 64
const group_rows = 16
const group_size = columns * group_rows
const batch_size = 256 * group_size

// Returns the checksum of some earlier bytes, whose own is `sum`, followed by these.
pub fn update(sum: u32, bytes: [u8]) -> u32 {
  tested claim same as plain_update

  grouped = bytes.size - bytes.size % group_size
  var total = sum
  for batch in bytes[..grouped].chunks(batch_size) { total = add_batch(total, batch) }

  var low = Int(total & 0xffff), high = Int(total >> 16)
  for byte in bytes[grouped..] {
    low += byte
    high += low
  }

  joined(low, high)
}

// Like `update`, for `size` bytes that took some other checksum from `before` to `after`.
pub fn update_like(sum: u32, before: u32, after: u32, size: Size) -> u32 {
  low_lead = Int(sum & 0xffff) + modulus - (before & 0xffff)
  high_lead = Int(sum >> 16) + modulus - (before >> 16) + size % modulus * low_lead
  joined(low_lead + (after & 0xffff), high_lead + (after >> 16))
}

fn plain_update(sum: u32, bytes: [u8]) -> u32 {
  var low = (sum & 0xffff) % modulus, high = (sum >> 16) % modulus
  for byte in bytes {
    low = (low + byte) % modulus
    high = (high + low) % modulus
  }

  (high << 16) | low
}

fn joined(low: Int, high: Int) -> u32 { u32(((high % modulus) << 16) | (low % modulus)) }

// `running` adds up what `total` was after each row.
data Sums<T> { total: [T; columns / 2], running: [T; columns / 2] }

simd fn add_batch(sum: u32, batch: [u8]) -> u32 {
  simd512.enable()
  var even = Sums { total: [u32(0); 32], running: [u32(0); 32] }, odd = copy even
  for number in 0..batch.size / group_size {
    group = batch.chunk(number, group_size)
    var near = Sums { total: [u16(0); 32], running: [u16(0); 32] }, far = copy near
    for row in 0..group_rows {
      for k in 0..32 {
        pair = group.load_le16(row * columns + 2 * k)
        near.total[k] = near.total[k] +% (pair & 0xff)
        far.total[k] = far.total[k] +% (pair >> 8)
        near.running[k] = near.running[k] +% near.total[k]
        far.running[k] = far.running[k] +% far.total[k]
      }
    }

    add_group(edit even, near)
    add_group(edit odd, far)
  }

  var low = Int(sum & 0xffff), high = Int(sum >> 16) + batch.size * low
  for k in 0..32 {
    low += Int(even.total[k]) + odd.total[k]
    high += columns * (Int(even.running[k]) + odd.running[k])
      - 2 * k * even.total[k]
      - (2 * k + 1) * odd.total[k]
  }

  joined(low, high)
}

inline fn add_group(edit sums: Sums<u32>, group: Sums<u16>) {
  for k in 0..32 {
    sums.running[k] = sums.running[k] +% sums.total[k] *% group_rows +% u32(group.running[k])
    sums.total[k] = sums.total[k] +% u32(group.total[k])
  }
}
