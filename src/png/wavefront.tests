import random

fn samples_of(row: [Pixel], width: Size, channels: Size) -> List<u8> {
  row[margin..margin + width].flat_map(pixel => pixel.le_bytes()[..channels].list())
}

type Width = Int where 1 <= it <= 50
type Height = Int where 1 <= it <= lanes

test "matches the plain filters" (
  width: Width,
  height: Height,
  has_alpha: Bool,
  has_paeth: Bool,
  seed: u64,
) {
  var rng = random.new(seed)
  channels = 3 + Int(has_alpha)
  (line_size, row_size) = (1 + channels * width, padded_size(width))
  row_filters = List.filled_by(height, _ => Filter.all[rng.below(4 + Int(has_paeth))])
  stored = List.filled_by(lanes * line_size + overrun, _ => u8(rng.below(256)))
  var above = List.filled_by(row_size, x => if x < margin { 0 } else { u32.wrap(rng.next()) })
  var rows = List.filled(lanes * row_size, Pixel(0))
  undo(row_filters, stored, width, has_alpha, above, edit rows)

  for y, filter in row_filters {
    row = rows.chunk(y, row_size)
    (samples, samples_above) =
      (samples_of(row, width, channels), samples_of(above, width, channels))
    var expected = stored.chunk(y, line_size)[1..].list()
    filters.undo(filter, edit expected, samples_above, channels)
    expect samples == expected
    expect has_alpha or row[margin..margin + width].all(pixel => pixel >> 24 == 255)

    var line = List.filled(line_size + overrun, u8(0))
    apply_paeth(row, above, width, has_alpha, edit line)
    filters.apply_paeth(samples, samples_above, channels, edit expected)
    expect line[..line_size] == [u8(4)] + expected
    above = row.list()
  }
}
