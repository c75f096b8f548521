// What reading and writing share of DEFLATE (RFC 1951): its numbers and its Huffman codes.

// The stream is damaged, or is of a rare kind that's left to the gzip library.
pub data Unreadable {}

pub const window_size = 1 << 15
pub const min_match = 3
pub const max_match = 258
pub const max_code_size = 15
pub const end_of_block = 256

// A block's header lists the sizes of its codes, in a code whose own sizes come in this order.
pub const size_code_order: [u8; 19] = [
  16, 17, 18, 0, 8, 7, 9, 6, 10, 5, 11, 4, 12, 3, 13, 2, 14, 1, 15,
]

// Some bits as they lie in the stream, with the first one lowest.
pub data Code { bits: u16 = 0, size: CodeSize = 0 }
pub type CodeSize = u8 where it <= max_code_size

// Returns at least 57 bits from this bit of the input.
pub inline fn bits_at(input: [u8], bit: Size) -> u64 { input.load_le64(bit >> 3) >> (bit & 7) }

pub inline fn low_bits(bits: u64, count: Int) -> Int { Int(bits & ((u64(1) << count) - 1)) }

pub type Huffman {
  counts: [u16; max_code_size + 1],  // how many codes there are of each size
  symbols: [u16; 288],               // in the order of their codes
}

// Takes the size of each symbol's code, which is 0 if it has none.
pub fn Huffman.new(sizes: [u8]) -> Huffman {
  var counts = [u16(0); max_code_size + 1], used = [u16(0); 288], used_count = 0
  for symbol, size in sizes {
    used[used_count] = u16(symbol)
    used_count += Int(size > 0)
  }

  for symbol in used[..used_count] { counts[sizes[symbol]] += 1 }

  var places = [u16(0); max_code_size + 1], symbols = [u16(0); 288]
  for size in 1..max_code_size { places[size + 1] = places[size] + counts[size] }
  for symbol in used[..used_count] {
    edit place = places[sizes[symbol]]
    symbols[place] = symbol
    place += 1
  }

  Huffman { counts, symbols }
}

// Whether any bits begin with exactly one of the codes.
pub fn Huffman.is_complete(self) -> Bool {
  var covered = 0
  for size, count in @counts { covered += Int(count) << (max_code_size - size) }
  covered == 1 << max_code_size
}

// Visits each symbol whose code has at most `max_size` bits, the shortest first.
pub inline fn Huffman.each_code(self, max_size: Int, visit: fn(Size, Code)) {
  var next: u32 = 0, first = 0
  for size in 1..=max_size {
    for symbol in @symbols[first..first + @counts[size]] {
      visit(symbol, Code { bits: u16(next.reverse_bits() >> (32 - size)), size: u8(size) })
      next += 1
    }

    first += @counts[size]
    next *= 2
  }
}

// Returns the symbol that the bits begin with, and the size of its code.
pub fn Huffman.decode(self, bits: u64) -> (Size, Size)? {
  var rank = 0, first = 0
  for size in 1..=max_code_size {
    rank = 2 * rank + Int((bits >> (size - 1)) & 1)
    if rank < @counts[size] { return (@symbols[first + rank], size) }
    rank -= @counts[size]
    first += @counts[size]
  }

  none
}

pub fn Huffman.code_of(self, wanted: Size) -> Code {
  var found = Code {}
  @each_code(max_code_size, (symbol, code) => {
    if symbol == wanted { found = code }
  })

  found
}

test "the standard's own example" {
  huffman = Huffman([3, 3, 3, 3, 3, 2, 4, 4])
  expect huffman.is_complete()
  expect huffman.code_of(1) == Code { bits: 0b110, size: 3 }
  expect huffman.decode(0b1_0111) == (6, 4)
}

expect not Huffman([1, 2]).is_complete() and not Huffman([1, 1, 1]).is_complete()
