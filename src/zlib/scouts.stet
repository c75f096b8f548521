// Decodes many stretches of one block at once, one in each lane of a vector.
//
// Only the first scout is known to start where a symbol does. The others read nonsense at first,
// but a Huffman code soon falls into step by itself. So a scout's trail is only a proposal, which
// the inflater takes up from the first token that starts on a bit that it has reached for certain.
import masks
import cpu/simd
import cpu/simd512
import ../wide { Tile, Words, lanes, load_words, store_words, transposed, words }
import ./codes {
  Codes, DistanceTable, SymbolTable, distance_bits, each_entry, fill, match_flag, symbol_bits,
}
import ./format { max_code_size, min_match }
import ./tokens { bit_count, bits_shift, count_shift, no_match }

// One vector works while another waits for its table.
pub const count = 2 * lanes

// A number for each scout.
type Row = [u32; count]

inline fn row_of(lane: fn(Int) -> u32) -> Row {
  var row: Row = [0; count]
  for k in 0..count { row[k] = lane(k) }
  row
}

// The scouts run for `lanes` tokens at a time, and then any that's stuck is helped over a few more.
const helped_tokens = 3
const max_legs = 48
const trail_size = max_legs * (lanes + helped_tokens) + tokens.planned_at_once

// They see this many bytes. Even the last one can't leave those, at 6 bytes to a token.
pub const view_size = 1 << 16
pub const max_span = 8 * (view_size - 6 * trail_size - 16)

// A scout goes on for about this many tokens of the next one's stretch.
const overlap_tokens = 12

// Long codes start with a run of ones. After this many, the next bits index a table of their own,
// which follows the short codes' table.
const run_bits = 5
const run_of_ones = (1 << run_bits) - 1
const long_bits = max_code_size - run_bits
const table_size = (1 << symbol_bits) + (1 << long_bits)

type JoinedTable = [u32; table_size]

inline fn symbol_index(bits: u32) -> u32 {
  long = (1 << symbol_bits) | ((bits >> run_bits) % (1 << long_bits))
  if bits & run_of_ones == run_of_ones { long } else { bits % (1 << symbol_bits) }
}

// The next `lanes` tokens of every scout.
type Leg {
  literals: [Row; lanes] = [[0; count]; lanes],
  repeats: [Row; lanes] = [[0; count]; lanes],
}

pub type Scouts {
  leg: Leg = Leg {},
  joined_table: JoinedTable = [0; table_size],
  literals: List<u32> = [],
  repeats: List<u32> = [],
  trail_sizes: Row = [0; count],
  starts: Row = [0; count],
  ends: Row = [0; count],
}

// The tokens that one scout read, and the bits where they start and end. The words after the first
// `count` mean nothing.
pub data Trail { start: Size, end: Size, count: Size, literals: [u32], repeats: [u32] }

pub fn Scouts.new() -> Scouts { Scouts {} }

pub fn Scouts.trail(self, scout: Size) -> Trail {
  Trail {
    start: @starts[scout],
    end: @ends[scout],
    count: @trail_sizes[scout],
    literals: @literals.chunk(scout, trail_size),
    repeats: @repeats.chunk(scout, trail_size),
  }
}

// Drops the tokens that start before this bit.
pub inline fn Trail.skip_to(edit self, bit: Size) {
  var skipped = 0, start = @start
  while skipped < @count and start < bit {
    start += bit_count(@literals[skipped])
    skipped += 1
  }

  (@start, @count) = (start, @count - skipped)
  (@literals, @repeats) = (@literals[skipped..], @repeats[skipped..])
}

// Makes a table whose entries hold as many symbols as their bits and a token have room for.
pub simd fn Scouts.learn(edit self, codes: Codes) {
  simd512.enable()
  simd.enable_gathers()
  for first in 0..1 << symbol_bits by lanes {
    bits = words(k => u32.wrap(first) +% u32(k))
    single = load_words(codes.symbol_table, first)
    double = joined(single, bits, codes.symbol_table, 1)
    store_words(edit @joined_table, first, joined(double, bits, codes.symbol_table, 2))
  }

  edit long = @joined_table[1 << symbol_bits..]
  long.fill(0)
  each_entry(codes.symbols, max_code_size, (bits, size, entry) => {
    in_run = min(size, run_bits)
    if bits & run_of_ones == (1 << in_run) - 1 {
      fill(edit long, bits >> run_bits, size - in_run, entry)
    }
  })
}

// Adds the next symbol to each entry that is `known` literals, if all of its bits are there.
inline fn joined(entries: Words, bits: Words, singles: SymbolTable, known: Int) -> Words {
  used = words(k => entry_bits(entries[k]))
  next = words(k => singles[Int((bits[k] >> Int(used[k] & 15)) % (1 << symbol_bits))])
  words(k => {
    is_open = entries[k] >> (count_shift - 1) == u32(2 * known)
    fits = (next[k] != 0) & (used[k] +% entry_bits(next[k]) <= symbol_bits)
    added = (next[k] & 0xffff_ff00) | ((next[k] & 0xff) <<% (8 * known))
    if is_open & fits { entries[k] +% added } else { entries[k] }
  })
}

inline fn entry_bits(entry: u32) -> u32 { (entry >> bits_shift) & 15 }

// Divides `span` bits among the scouts, from the bit `start` of the view's first byte.
pub fn Scouts.explore(edit self, view: [u8], start: Size, span: Size, codes: Codes) {
  require view.size == view_size, start < 8, span <= max_span

  @literals.grow_to(count * trail_size, 0)
  @repeats.grow_to(count * trail_size, 0)
  stretch = u32(span / count)
  @starts = row_of(k => u32(start) + u32(k) * stretch)
  (@ends, @trail_sizes) = (@starts, [0; count])

  var stopped: u32 = 0
  for legs in 1..=max_legs {
    @leg.run(lanes, edit @ends, view, @joined_table, codes.distance_table)
    (arrived, halted) = @record_leg(stretch + stretch * overlap_tokens / u32(legs * lanes))
    var stuck = u64(halted & ~stopped)
    while stuck != 0 {
      scout = masks.first_set_bit(stuck)
      stuck = masks.clear_first_set_bit(stuck)
      if not @help(scout, view, codes) { stopped |= u32(1) << scout }
    }

    if ~(arrived | stopped) == 0 { break }
  }
}

// Moves each scout on from its bit in `ends`. One whose token the tables can't decode stays put,
// and reads empty tokens. `steps` is a parameter so that the loop isn't unrolled.
simd fn Leg.run(
  edit self,
  steps: Size,
  edit ends: Row,
  view: [u8],
  symbols: JoinedTable,
  distances: DistanceTable,
) {
  require steps <= lanes, view.size == view_size

  simd512.enable()
  simd.enable_gathers()
  var at = copy ends, low = word_near(view, at, 0), high = word_near(view, at, 1)
  for step in 0..steps {
    bits = row_of(k => (low[k] >> Int(at[k] & 31)) | ((high[k] <<% 1) <<% Int(~at[k] & 31)))
    symbol = row_of(k => symbols[symbol_index(bits[k])])
    ahead = word_near(view, at, 2)
    rest = row_of(k => bits[k] >> Int(entry_bits(symbol[k])))
    found = row_of(k => distances[rest[k] % (1 << distance_bits)])
    range = row_of(k => if symbol[k] & match_flag != 0 { found[k] } else { no_match })
    range_bits = row_of(k => (range[k] >> 8) & 0xff)
    used = row_of(k => entry_bits(symbol[k]) +% range_bits[k])
    after = row_of(k => if used[k] <= 32 { at[k] +% used[k] } else { at[k] })
    low = row_of(k => if (after[k] ^ at[k]) & 32 != 0 { high[k] } else { low[k] })
    high = row_of(k => if (after[k] ^ at[k]) & 32 != 0 { ahead[k] } else { high[k] })
    at = after

    @literals[step] = row_of(k => if used[k] <= 32 {
      (symbol[k] & ~match_flag) +% (range_bits[k] <<% bits_shift)
    } else {
      0
    })

    @repeats[step] = row_of(k => {
      extra = (rest[k] & ~(u32.max_value() <<% Int(range_bits[k] & 31))) >> Int(range[k] & 31)
      size = if symbol[k] & match_flag != 0 { ((symbol[k] >> 16) & 0xff) +% min_match } else { 0 }
      ((range[k] & 0xffff_0000) | size) +% (extra <<% 16)
    })
  }

  ends = at
}

// Returns the word of the view that has each of these bits, or one that's `ahead` of it.
inline fn word_near(view: [u8], at: Row, ahead: u32) -> Row {
  row_of(k => view.load_le32(Int(((at[k] >> 3) +% 4 * ahead) & (view_size - 4))))
}

// Adds the leg to the trails, but for its empty tokens. Returns masks of the scouts that have gone
// `goal` bits, and of those that are stuck.
simd fn Scouts.record_leg(edit self, goal: u32) -> (u32, u32) {
  simd512.enable()
  append(edit @literals, @trail_sizes, @leg.literals)
  append(edit @repeats, @trail_sizes, @leg.repeats)
  var sizes = @trail_sizes
  for step in 0..lanes {
    sizes = row_of(k => sizes[k] +% min(@leg.literals[step][k], 1))
  }

  @trail_sizes = sizes

  arrived = masks.bitmask_x32(k => @ends[k] -% @starts[k] >= goal)
  (arrived, masks.bitmask_x32(k => @leg.literals[lanes - 1][k] == 0))
}

// Writes each scout's words of a leg after the end of its trail.
inline fn append(edit trails: [u32], sizes: Row, steps: [Row; lanes]) {
  for first in 0..count by lanes {
    var tile: Tile = [[0; lanes]; lanes]
    for step in 0..lanes { tile[step] = load_words(steps[step], first) }
    by_scout = transposed(tile)
    for k in 0..lanes {
      store_words(edit trails, (first + k) * trail_size + sizes[first + k], by_scout[k])
    }
  }
}

// Gets a scout past a code that's too long for the tables. Returns false if it can't go on.
fn Scouts.help(edit self, scout: Size, view: [u8], codes: Codes) -> Bool {
  for _ in 0..helped_tokens {
    token = codes.token_at(view, @ends[scout]) else return false
    at = scout * trail_size + @trail_sizes[scout]
    (@literals[at], @repeats[at]) = (token.literals, token.repeat)
    @trail_sizes[scout] += 1
    @ends[scout] += u32(bit_count(token.literals))
    if token.repeat != no_match { break }
  }

  true
}
