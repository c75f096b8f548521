// Adler-32, the checksum at the end of a zlib stream.
import cpu/simd512

part proofs/adler

pub const of_nothing: u32 = 1

const modulus = 65_521

// Bytes are added up in 64 columns. A column's sums fit 16 bits for the rows of a group, and 32
// bits for the groups of a batch. So the wrapping operators here never wrap.
const columns = 64
const group_rows = 16
const group_size = columns * group_rows
const batch_size = 256 * group_size

// Whether these bytes take a checksum from `before` to `after`, as RFC 1950 defines it.
pub spec fn leads(before: u32, bytes: [u8], after: u32) -> Bool {
  opaque
  low = Int(before & 0xffff)
  has_halves(
    after,
    low + total_to(bytes, bytes.size),
    (before >> 16) + bytes.size * low + running_to(bytes, bytes.size),
  )
}

pub spec fn is_checksum(sum: u32, bytes: [u8]) -> Bool { leads(of_nothing, bytes, sum) }

// A checksum can be taken in parts.
pub proof fn goes_on(start: u32, first: [u8], middle: u32, second: [u8], end: u32) {
  claim if leads(start, first, middle) {
    leads(middle, second, end) == leads(start, first + second, end)
  }

  sums_of_join(first, second, first.size + second.size)
  product_of_remainder(second.size, (start & 0xffff) + total_to(first, first.size))
}

// Returns the checksum of some earlier bytes, whose own is `sum`, followed by these.
pub fn update(sum: u32, bytes: [u8]) -> u32 {
  claim leads(sum, bytes, result)
  claim same as plain_update

  grouped = bytes.size - bytes.size % group_size
  var total = joined(sum & 0xffff, sum >> 16), at: Size = 0
  while at < grouped {
    invariant at <= grouped and at % group_size == 0 and leads(sum, bytes[..at], total)

    end = min(at + batch_size, grouped)
    next = add_batch(total, bytes[at..end])
    proof goes_on(sum, bytes[..at], total, bytes[at..end], next)
    (total, at) = (next, end)
  }

  whole = add_singly(total, bytes[at..])
  proof goes_on(sum, bytes[..at], total, bytes[at..], whole)
  prove bytes == bytes[..at] + bytes[at..]
  whole
}

fn add_singly(sum: u32, bytes: [u8]) -> u32 {
  require bytes.size < group_size
  claim leads(sum, bytes, result)

  var low = Int(sum & 0xffff), high = Int(sum >> 16)
  for i, byte in bytes {
    invariant high == (sum >> 16) + i * (sum & 0xffff) + running_to(bytes, i)

    low += byte
    high += low
  }

  joined(low, high)
}

pub spec data Stretch { bytes: List<u8> }

// Like `update`, for `size` bytes that took some other checksum from `before` to `after`.
pub fn update_like(sum: u32, before: u32, after: u32, size: Size) -> u32 {
  claim every part: Stretch {
    if part.bytes.size == size
        and leads(before, part.bytes, after)
        and before & 0xffff < modulus
        and before >> 16 < modulus {
      leads(sum, part.bytes, result)
    }
  }

  low_lead = Int(sum & 0xffff) + modulus - (before & 0xffff)
  high_lead = Int(sum >> 16) + modulus - (before >> 16) + size % modulus * low_lead
  proof product_of_remainder(low_lead, size)
  joined(low_lead + (after & 0xffff), high_lead + (after >> 16))
}

fn plain_update(sum: u32, bytes: [u8]) -> u32 {
  claim leads(sum, bytes, result)

  var low = (sum & 0xffff) % modulus, high = (sum >> 16) % modulus
  for i, byte in bytes {
    invariant low == ((sum & 0xffff) + total_to(bytes, i)) % modulus
    invariant high == ((sum >> 16) + i * (sum & 0xffff) + running_to(bytes, i)) % modulus

    low = (low + byte) % modulus
    high = (high + low) % modulus
  }

  (high << 16) | low
}

fn joined(low: Int, high: Int) -> u32 {
  claim if low >= 0 and high >= 0 { has_halves(result, low, high) }

  u32(((high % modulus) << 16) | (low % modulus))
}

// `running` adds up what `total` was after each row.
data Sums<T> { total: [T; columns / 2], running: [T; columns / 2] }

simd fn add_batch(sum: u32, batch: [u8]) -> u32 {
  proved require batch.size <= batch_size and batch.size % group_size == 0
  claim leads(sum, batch, result)

  simd512.enable()
  var even = Sums { total: [u32(0); 32], running: [u32(0); 32] }, odd = copy even
  for number in 0..batch.size / group_size {
    spec above = number * group_rows

    invariant are_batch_sums(even, batch, 0, above) and are_batch_sums(odd, batch, 1, above)

    group = batch.chunk(number, group_size)
    var near = Sums { total: [u16(0); 32], running: [u16(0); 32] }, far = copy near
    for row in 0..group_rows {
      invariant are_group_sums(near, group, 0, row) and are_group_sums(far, group, 1, row)

      add_row(group, row, edit near, edit far)
    }

    prove every column in 0..columns {
      column_total(batch, column, above + group_rows)
          == column_total(batch, column, above) + column_total(group, column, group_rows)
        and column_running(batch, column, above + group_rows)
          == column_running(batch, column, above)
            + group_rows * column_total(batch, column, above)
            + column_running(group, column, group_rows)
    } by {
      column_of_group(batch, above, group, column, group_rows)
    }

    add_group(edit even, near)
    add_group(edit odd, far)
  }

  spec rows = batch.size / columns
  prove are_batch_sums(even, batch, 0, rows) and are_batch_sums(odd, batch, 1, rows)
  var low = Int(sum & 0xffff), high = Int(sum >> 16) + batch.size * low
  for k in 0..32 {
    invariant low == (sum & 0xffff) + low_share(batch, rows, 2 * k)
    invariant high == (sum >> 16) + batch.size * (sum & 0xffff) + high_share(batch, rows, 2 * k)

    low += Int(even.total[k]) + odd.total[k]
    high += columns * (Int(even.running[k]) + odd.running[k])
      - 2 * k * even.total[k]
      - (2 * k + 1) * odd.total[k]
  }

  proof columns_add_up(batch, rows)
  joined(low, high)
}

inline fn add_row(group: [u8], row: Size, edit near: Sums<u16>, edit far: Sums<u16>) {
  proved require row < group_rows
    and are_group_sums(near, group, 0, row)
    and are_group_sums(far, group, 1, row)
  claim are_group_sums(near, group, 0, row + 1) and are_group_sums(far, group, 1, row + 1)

  for k in 0..32 {
    pair = group.load_le16(row * columns + 2 * k)
    near.total[k] = near.total[k] +% (pair & 0xff)
    far.total[k] = far.total[k] +% (pair >> 8)
    near.running[k] = near.running[k] +% near.total[k]
    far.running[k] = far.running[k] +% far.total[k]
  }
}

inline fn add_group(edit sums: Sums<u32>, group: Sums<u16>) {
  claim every k in 0..32 {
    sums.total[k] == (old sums).total[k] +% u32(group.total[k])
      and sums.running[k]
        == (old sums).running[k] +% (old sums).total[k] *% group_rows +% u32(group.running[k])
  }

  for k in 0..32 {
    sums.running[k] = sums.running[k] +% sums.total[k] *% group_rows +% u32(group.running[k])
    sums.total[k] = sums.total[k] +% u32(group.total[k])
  }
}
