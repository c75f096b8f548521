import random

fn any_token(edit rng: random.Rng, written: Size) -> Token {
  count = 1 + rng.below(3)
  literals = u32((count << count_shift) | rng.below(1 << count_shift))
  distance = 1 + rng.below(min(written + count, [20, window_size, window_size][rng.below(3)]))
  size = 3 + rng.below(if rng.below(40) == 0 { 256 } else { 15 })
  Token {
    literals,
    repeat: if rng.below(3) == 0 { no_match } else { u32((distance << 16) | size) },
  }
}

test "moves give the bytes that copying one at a time does" (count: u16, seed: u64) {
  var rng = random.new(seed), all = List<Token>(), expected = List<u8>()
  for _ in 0..count % 4000 {
    token = any_token(edit rng, expected.size)
    expected.extend(token.literals.le_bytes()[..token.literals >> count_shift])
    for _ in 0..token.repeat & 0xffff {
      expected.push(expected[expected.size - (token.repeat >> 16)])
    }

    all.push(token)
  }

  padded = all + List.filled(planned_at_once, Token { literals: 0, repeat: 0 })
  var moves = Moves(), output = Tape {}
  moves.expand(
    padded.map(token => token.literals),
    padded.map(token => token.repeat),
    all.size,
    edit output,
  )
  expect output.between(0, output.end) == expected
}

test "a match can't reach back before the stream" {
  var moves = Moves(), output = Tape {}
  expect moves.expand(
    [3 << count_shift; 33],
    [(4 << 16) | 3; 33],
    1,
    edit output,
  ) fails Unreadable {}
}
