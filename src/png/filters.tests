fn undone(filter: Filter) -> List<u8> {
  var row: List<u8> = [1, 2, 3, 250]
  undo(filter, edit row, [10, 20, 200, 19], 2)
  row
}

test "each filter, worked by hand" {
  expect undone(:unfiltered) == [1, 2, 3, 250]
  expect undone(:left) == [1, 2, 4, 252]
  expect undone(:above) == [11, 22, 203, 13]
  expect undone(:average) == [6, 12, 106, 9]
  expect undone(:paeth) == [11, 22, 203, 16]
}

type Level = u8 where it < 6 or it > 249

test "Paeth's guess is the standard's, where a tie goes to the left and then above" (
  left: Level,
  above: Level,
  corner: Level,
) {
  estimate = Int(left) + above - corner
  neighbors = [left, above, corner]
  expect neighbors.min_by(level => (estimate - level).abs()) == paeth_guess(left, above, corner)
}

test "undoing Paeth's filter gives back the row" (pairs: List<(u8, u8)>, stride: Stride) {
  first = List.filled(stride, u8(7))
  (row, above) = (first + pairs.map(pair => pair.0), first + pairs.map(pair => pair.1))
  var stored = List.filled(row.size, u8(0))
  apply_paeth(row, above, stride, edit stored)
  undo(:paeth, edit stored, above, stride)
  expect stored == row
}
