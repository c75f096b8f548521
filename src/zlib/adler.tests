import random

expect update(of_nothing, "Wikipedia") == 0x11e6_0398

test "matches the plain checksum on whole groups and a rest" (sum: u32, size: u16, seed: u64) {
  var rng = random.new(seed)
  bytes = List.filled_by(size % (4 * group_size), _ => u8(rng.below(256)))
  expect update(sum, bytes) == plain_update(sum, bytes)
}

test "the largest bytes overflow no column" {
  bytes = List.filled(2 * batch_size + group_size + 1, u8(255))
  expect update(0xfff0_fff0, bytes) == plain_update(0xfff0_fff0, bytes)
}

test "a stretch's checksum can follow other bytes" (first: List<u8>, other: List<u8>, size: u16) {
  stretch = List.filled_by(2 * Int(size), i => u8.wrap(i * i))
  (before, sum) = (update(of_nothing, first), update(of_nothing, other))
  expect update_like(sum, before, update(before, stretch), stretch.size)
    == plain_update(sum, stretch)
}
