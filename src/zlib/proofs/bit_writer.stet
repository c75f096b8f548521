// What loading, joining and storing a word do to each of its bits.
part of bit_writer

proof fn bits_of_word(bytes: [u8], at: Int) {
  require 0 <= at, at + 8 <= bytes.size
  claim every k in 0..64 {
    has_bit(bytes.load_le64(at), k) == has_bit(bytes[at + k / 8], k % 8)
  }
}

proof fn bits_of_join(low: u64, count: Int, high: u64, high_count: Int) {
  require 0 <= count < 8, 0 <= high_count <= 56, low >> count == 0, high >> high_count == 0
  claim high << count < 1 << 63 and (low | (high <<% count)) >> (count + high_count) == 0 by bits
  claim every k in 0..64 {
    has_bit(low | (high <<% count), k)
      == if k < count { has_bit(low, k) } else { has_bit(high, k - count) }
  } by bits
}

proof fn bits_of_rest(word: u64, count: Int) {
  require 0 <= count < 64, word >> count == 0
  claim (word >> (count / 8 * 8)) >> (count % 8) == 0 by bits
  claim every k in 0..8 {
    has_bit(word >> (count / 8 * 8), k) == has_bit(word, count / 8 * 8 + k)
  } by bits
}

proof fn bits_of_field(word: u64, start: Int, count: Int) {
  require 0 <= start < 8, 0 <= count < 8
  claim low_bits(word >> start, count) >> count == 0 by bits
  claim every k in 0..8 {
    if k < count {
      has_bit(u64(low_bits(word >> start, count)), k) == has_bit(word, start + k)
    }
  } by bits
}
