fn file_with(body: [u8]) -> List<u8> {
  var file = copy signature[..]
  append(edit file, "tEXt", body)
  append(edit file, "IEND", [])
  file
}

test "a file ends with the bytes that every PNG does" {
  expect file_with([]).ends_with([0, 0, 0, 0, 'I', 'E', 'N', 'D', 0xae, 0x42, 0x60, 0x82])
}

test "a chunk reads back" (body: List<u8>) {
  file = file_with(body)
  expect split(file) == [Chunk { name: "tEXt", body }]
}

test "a file that's cut short or has a flipped bit is refused" {
  var file = file_with("a coat")
  at = each(signature.size..file.size)
  expect split(file[..at]) fails Problem.truncated
  file[at] ^= 4
  expect split(file) fails Problem.truncated | Problem.bad_checksum
}

expect split("GIF89a") fails Problem.not_png
