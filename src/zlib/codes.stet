// Reads a block's Huffman codes, and decodes its symbols one at a time.
import ./format {
  Code, Huffman, Unreadable, bits_at, end_of_block, low_bits, max_code_size, min_match,
  size_code_order,
}
import ./tape { Tape }
import ./tokens { Token, bit_count, bits_shift, count_shift, no_match }

// The tables are indexed by this many of the next bits.
pub const symbol_bits = 11
pub const distance_bits = 10

// An entry is laid out like a token's literals. If it has this flag, it ends in a match, and its
// third byte is that match's size, less `min_match`. It's 0 if the table can't tell.
pub type SymbolTable = [u32; 1 << symbol_bits]
pub const match_flag: u32 = 1 << 29

// From the top, an entry has the least distance (16 bits), the size of the code with its extra
// bits (8), and its size without them (8).
pub type DistanceTable = [u32; 1 << distance_bits]
const unknown_distance: u32 = 33 << 8  // That's more bits than a scout can take at once.

pub type Codes {
  pub readonly symbols: Huffman,
  distances: Huffman,
  pub readonly symbol_table: SymbolTable,
  pub readonly distance_table: DistanceTable,
}

// A match's size or distance is `least`, plus a number of `extra` bits that follows the code.
data Range { least: u16, extra: u8 }

const size_ranges = ranges(28, first: min_match, per_extra: 4) + [Range { least: 258, extra: 0 }]
const distance_ranges = ranges(30, first: 1, per_extra: 2)

fn ranges(count: Size, first: u16, per_extra: Int) -> List<Range> {
  var all = List<Range>(), least = first
  for i in 0..count {
    extra = max(i / per_extra - 1, 0)
    all.push(Range { least, extra: u8(extra) })
    least += u16(1) << extra
  }

  all
}

pub fn Codes.new() -> Codes {
  Codes {
    symbols: Huffman([]),
    distances: Huffman([]),
    symbol_table: [0; 1 << symbol_bits],
    distance_table: [0; 1 << distance_bits],
  }
}

table fixed_size(symbol: Int) -> u8 {
  144..=255 => 9
  256..=279 => 7
  else      => 8
}

const fixed_symbols = Huffman(List.filled_by(288, fixed_size))
const fixed_distances = Huffman([5; 32])

pub fn Codes.use_fixed(edit self) {
  if @symbols != fixed_symbols or @distances != fixed_distances {
    @use(fixed_symbols, fixed_distances)
  }
}

// Reads the codes that are listed at this bit, and returns the bit after them.
pub fn Codes.read(edit self, input: [u8], start: Size) -> Size {
  counts = bits_at(input, start)
  (symbol_count, distance_count) = (257 + low_bits(counts, 5), 1 + low_bits(counts >> 5, 5))
  if symbol_count > 286 or distance_count > 30 { fail Unreadable {} }

  var bit = start + 14, size_sizes = [u8(0); 19]
  for symbol in size_code_order[..4 + low_bits(counts >> 10, 4)] {
    size_sizes[symbol] = u8(low_bits(bits_at(input, bit), 3))
    bit += 3
  }

  var all_sizes = [u8(0); 286 + 30]
  edit sizes = all_sizes[..symbol_count + distance_count]
  bit = read_sizes(input, bit, Huffman(size_sizes), edit sizes)
  (symbols, distances) = (Huffman(sizes[..symbol_count]), Huffman(sizes[symbol_count..]))
  if sizes[end_of_block] == 0 or not symbols.is_complete() { fail Unreadable {} }

  // A block may have no distances, or a single one of one bit.
  if not distances.is_complete() and sizes[symbol_count..].sum(size => Int(size)) > 1 {
    fail Unreadable {}
  }

  @use(symbols, distances)
  bit
}

fn read_sizes(input: [u8], start: Size, huffman: Huffman, edit sizes: [u8]) -> Size {
  if not huffman.is_complete() { fail Unreadable {} }
  var decoded = [(u8(0), u8(0)); 128]
  huffman.each_code(
    7,
    (symbol, code) => fill(edit decoded, code.bits, code.size, (u8(symbol), code.size)),
  )

  var bit = start, at = 0
  while at < sizes.size {
    bits = bits_at(input, bit)
    (symbol, code_size) = decoded[low_bits(bits, 7)]
    bit += code_size
    if symbol < 16 {
      sizes[at] = symbol
      at += 1
      continue
    }

    (size, least, extra): (u8, Int, Int) = match symbol {
      16 => (sizes.get(at - 1) else fail Unreadable {}, 3, 2)
      17 => (0, 3, 3)
      else => (0, 11, 7)
    }

    end = at + least + low_bits(bits >> code_size, extra)
    if end > sizes.size { fail Unreadable {} }
    sizes[at..end].fill(size)
    (at, bit) = (end, bit + extra)
  }

  bit
}

fn Codes.use(edit self, symbols: Huffman, distances: Huffman) {
  (@symbols, @distances) = (symbols, distances)
  tabulate(edit @symbol_table, symbols, 0, (symbol, size) => {
    if symbol < end_of_block { literal(symbol, size) } else { 0 }
  })

  each_entry(symbols, symbol_bits, (bits, size, entry) => {
    if entry & match_flag != 0 { fill(edit @symbol_table, bits, size, entry) }
  })

  tabulate(edit @distance_table, distances, unknown_distance, (symbol, size) => {
    range = distance_ranges.get(symbol) else return unknown_distance
    (u32(range.least) << 16) | (u32(size + range.extra) << 8) | size
  })
}

// Each code is entered once, in a table just large enough for it, which is then doubled.
inline fn tabulate(
  edit entries: [u32],
  huffman: Huffman,
  unknown: u32,
  entry_of: fn(Size, u8) -> u32,
) {
  entries[0] = unknown
  var filled = 1
  huffman.each_code(entries.size.trailing_zeros(), (symbol, code) => {
    double_until(edit entries, edit filled, 1 << code.size)
    entries[code.bits] = entry_of(symbol, code.size)
  })

  double_until(edit entries, edit filled, entries.size)
}

inline fn double_until(edit entries: [u32], edit filled: Int, size: Size) {
  while filled < size {
    entries.copy_items(0, filled, filled)
    filled *= 2
  }
}

// Visits the bits, the size and the entry of all that a table of `max_size` bits can decode. A
// match's size has an entry for each value of its extra bits.
pub inline fn each_entry(symbols: Huffman, max_size: Size, visit: fn(Size, Size, u32)) {
  symbols.each_code(max_size, (symbol, code) => {
    if symbol < end_of_block {
      return visit(code.bits, code.size, literal(symbol, code.size))
    }

    range = size_ranges.get(symbol - end_of_block - 1) else return
    size = code.size + range.extra
    if size > max_size { return }
    for extra in 0..1 << range.extra {
      entry = match_flag | (u32(size) << bits_shift) | (u32(range.least + extra - min_match) << 16)
      visit(code.bits + (extra << code.size), size, entry)
    }
  })
}

// Sets each entry whose index has these as its low bits.
pub inline fn fill<T: Plain>(edit entries: [T], bits: Size, size: Size, entry: T) {
  step = 1 << size
  var index = bits
  while index < entries.size {
    entries[index] = entry
    index += step
  }
}

fn literal(byte: Size, code_size: Size) -> u32 {
  u32((1 << count_shift) | (code_size << bits_shift) | byte)
}

pub fn Codes.end_code(self) -> Code { @symbols.code_of(end_of_block) }

// Returns the bit after the code that ends the block, which has to be at this one.
pub fn Codes.skip_end(self, input: [u8], bit: Size) -> Size {
  (symbol, size) = @symbols.decode(bits_at(input, bit)) else fail Unreadable {}
  if symbol != end_of_block { fail Unreadable {} }
  bit + size
}

// Adds the literals from `start`, as far as the goal or anything else. Returns the bit after them.
pub inline fn Codes.copy_literals(
  self,
  input: [u8],
  start: Size,
  goal: Size,
  edit output: Tape,
) -> Size {
  claim output.extends(old output)

  output.reserve(goal - start)
  edit room = output.buffer[output.end - output.start..]
  var bit = start, count = 0, bits: u64 = 0, refill_at = start
  while bit < goal {
    if bit >= refill_at {
      (bits, refill_at) = (bits_at(input, bit), bit + 57 - max_code_size)
    }

    entry = @symbol_table[low_bits(bits, symbol_bits)]
    if entry >> count_shift == 0 { break }
    room[count] = u8.wrap(entry)
    (count, bit, bits) = (count + 1, bit + bit_count(entry), bits >> bit_count(entry))
  }

  output.end += count
  bit
}

// Returns the literal or the match at this bit, or none if there's anything else.
pub inline fn Codes.token_at(self, input: [u8], bit: Size) -> Token? {
  bits = bits_at(input, bit)
  entry = @symbol_table[low_bits(bits, symbol_bits)]
  if entry & match_flag != 0 {
    return @match_token(bits, bit_count(entry ^ match_flag), min_match + Int((entry >> 16) & 0xff))
  }

  if entry != 0 { return Token { literals: entry, repeat: no_match } }
  (symbol, used) = try @symbols.decode(bits)
  if symbol < end_of_block {
    return Token { literals: literal(symbol, used), repeat: no_match }
  }

  range = try size_ranges.get(symbol - end_of_block - 1)
  @match_token(bits, used + range.extra, range.least + low_bits(bits >> used, range.extra))
}

// The match's distance comes after the first `used` bits.
inline fn Codes.match_token(self, bits: u64, used: Size, size: Size) -> Token? {
  (distance, distance_used) = try @distance_in(bits >> used)
  Token {
    literals: u32((used + distance_used) << bits_shift),
    repeat: u32((distance << 16) | size),
  }
}

inline fn Codes.distance_in(self, bits: u64) -> (Size, Size)? {
  entry = Int(@distance_table[low_bits(bits, distance_bits)])
  if entry != unknown_distance {
    used = (entry >> 8) & 0xff
    return ((entry >> 16) + (low_bits(bits, used) >> (entry & 0xff)), used)
  }

  (symbol, code_size) = try @distances.decode(bits)
  range = try distance_ranges.get(symbol)
  (range.least + low_bits(bits >> code_size, range.extra), code_size + range.extra)
}
