// What the unpacked bytes of an 8-bit RGB or RGBA file stand for, as the PNG standard has it. The
// claims about reading and writing in bands are in these terms.
import ../color { Pixel, alpha_of }
import ../wide { byte_of }

// Whether the stream starts with these rows.
pub spec fn stores(stream: [u8], rows: [List<Pixel>], width: Size, channels: Channels) -> Bool {
  opaque
  line_start(rows.size, width, channels) <= stream.size and every y, row in rows {
    row.size == width
      and stores_row(line_at(stream, y, width, channels), row, row_at(rows, y - 1, width), channels)
  }
}

pub type Channels = Int where 3 <= it <= 4

pub spec fn line_start(y: Int, width: Size, channels: Channels) -> Int {
  y * (1 + channels * width)
}

pub spec fn line_at(stream: [u8], y: Int, width: Size, channels: Channels) -> [u8] {
  (start, end) = (line_start(y, width, channels), line_start(y + 1, width, channels))
  if 0 <= start <= end <= stream.size { stream[start..end] } else { [] }
}

pub spec fn row_at(rows: [List<Pixel>], y: Int, width: Size) -> [Pixel] {
  if 0 <= y < rows.size { rows[y] } else { range_list(0, width).map(_ => Pixel(0)) }
}

// A line is a filter's code, and then each level's difference from that filter's guess.
pub spec fn stores_row(line: [u8], row: [Pixel], above: [Pixel], channels: Channels) -> Bool {
  opaque
  line.size == 1 + channels * row.size
    and line[0] <= 4
    and fits(row, channels)
    and every x in 0..row.size {
      every channel in 0..channels {
        level_at(row, x, channel)
          == line[1 + channels * x + channel] +% guess(
            line[0],
            level_at(row, x - 1, channel),
            level_at(above, x, channel),
            level_at(above, x - 1, channel),
          )
      }
    }
}

// With no channel for alpha, every pixel is opaque.
pub spec fn fits(row: [Pixel], channels: Channels) -> Bool {
  channels == 4 or every pixel in row { alpha_of(pixel) == 255 }
}

// Whatever is off the picture counts as zero.
pub spec fn level_at(row: [Pixel], x: Int, channel: Int) -> u8 {
  if 0 <= x < row.size { byte_of(row[x], channel) } else { 0 }
}

pub spec fn guess(code: Int, left: u8, above: u8, corner: u8) -> u8 {
  opaque

  claim if left == 0 and above == 0 and corner == 0 { result == 0 }

  match code {
    1 => left
    2 => above
    3 => u8((Int(left) + above) / 2)
    4 => nearest_to(Int(left) + above - corner, left, above, corner)
    else => 0
  }
}

// A tie goes to the earlier one.
spec fn nearest_to(goal: Int, first: u8, second: u8, third: u8) -> u8 {
  (to_first, to_second, to_third) =
    ((goal - first).abs(), (goal - second).abs(), (goal - third).abs())
  if to_first <= to_second and to_first <= to_third {
    first
  } else if to_second <= to_third {
    second
  } else {
    third
  }
}

pub proof fn lines_are_in_order(first: Int, second: Int, width: Size, channels: Channels) {
  about line_start(first, width, channels), line_start(second, width, channels)
  claim if first < second {
    line_start(first, width, channels) + 1 + channels * width <= line_start(second, width, channels)
  }
}

pub proof fn stores_more(
  start: [u8],
  first_rows: [List<Pixel>],
  stream: [u8],
  rows: [List<Pixel>],
  width: Size,
  channels: Channels,
) {
  require stores(start, first_rows, width, channels), first_rows.is_prefix_of(rows)
  require line_start(rows.size, width, channels) <= stream.size
  require every at in 0..line_start(first_rows.size, width, channels) {
    stream.get(at) == start.get(at)
  }

  require every y in first_rows.size..rows.size {
    rows[y].size == width
      and stores_row(
        line_at(stream, y, width, channels),
        rows[y],
        row_at(rows, y - 1, width),
        channels,
      )
  }

  claim stores(stream, rows, width, channels)

  prove every y in 0..first_rows.size {
    line_at(stream, y, width, channels) == line_at(start, y, width, channels)
  }
}

// So any reader that follows the standard finds these rows in the stream, and no others.
pub proof fn a_stream_stores_one_picture(
  stream: [u8],
  a: [List<Pixel>],
  b: [List<Pixel>],
  width: Size,
  channels: Channels,
) {
  require a.size == b.size, stores(stream, a, width, channels), stores(stream, b, width, channels)
  claim a == b

  prove every y in -1..a.size { row_at(a, y, width) == row_at(b, y, width) } by {
    if y >= 0 {
      a_line_stores_one_row(
        line_at(stream, y, width, channels),
        a[y],
        b[y],
        row_at(a, y - 1, width),
        channels,
      )
    }
  }
}

proof fn a_line_stores_one_row(
  line: [u8],
  a: [Pixel],
  b: [Pixel],
  above: [Pixel],
  channels: Channels,
) {
  require stores_row(line, a, above, channels), stores_row(line, b, above, channels)
  claim a == b

  prove every x in 0..a.size { a[x] == b[x] } by { same_levels(a[x], b[x]) }
}

proof fn same_levels(a: Pixel, b: Pixel) {
  require every channel in 0..3 { byte_of(a, channel) == byte_of(b, channel) }
  require byte_of(a, 3) == byte_of(b, 3) or alpha_of(a) == alpha_of(b)
  claim a == b by bits
}
