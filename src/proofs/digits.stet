// Why adding vectors of bits, as a circuit would, gives 512 exact sums.
part of common

spec fn bit_of(word: u16, bit: Int) -> Int {
  opaque

  claim 0 <= result <= 1, word != 0 or result == 0

  if 0 <= bit < lane_bits { Int((word >> bit) & 1) } else { 0 }
}

// One of the sums that the digits hold.
spec fn sum_at(digits: Digits, lane: Int, bit: Int) -> Int {
  if not (0 <= lane < lanes) { return 0 }
  bit_of(digits[0][lane], bit)
    + 2 * bit_of(digits[1][lane], bit)
    + 4 * bit_of(digits[2][lane], bit)
    + 8 * bit_of(digits[3][lane], bit)
    + 16 * bit_of(digits[4][lane], bit)
    + 32 * bit_of(digits[5][lane], bit)
    + 64 * bit_of(digits[6][lane], bit)
}

spec fn neighbor_bit(bits: [Vector], neighbor: Int, lane: Int, bit: Int) -> Int {
  if 0 <= neighbor < bits.size and 0 <= lane < lanes {
    bit_of(bits[neighbor][lane], bit)
  } else {
    0
  }
}

// How many of a list's neighbors have a bit set.
spec fn having(list: [Neighbor], bits: [Vector], lane: Int, bit: Int) -> Int {
  claim 0 <= result <= list.size

  list.sum(neighbor => neighbor_bit(bits, neighbor, lane, bit))
}

proof fn three_bits_add_up(a: u16, b: u16, c: u16, low: u16, high: u16, bit: Int) {
  require 0 <= bit < lane_bits, low == a ^ b ^ c, high == (b & c) | (~low & (b | c))
  claim bit_of(low, bit) + 2 * bit_of(high, bit) == bit_of(a, bit) + bit_of(b, bit) + bit_of(c, bit)
}

proof fn a_group_has_eight(group: [Neighbor], bits: [Vector], lane: Int, bit: Int) {
  require group.size == group_size
  claim having(group, bits, lane, bit)
    == neighbor_bit(bits, group[0], lane, bit)
      + neighbor_bit(bits, group[1], lane, bit)
      + neighbor_bit(bits, group[2], lane, bit)
      + neighbor_bit(bits, group[3], lane, bit)
      + neighbor_bit(bits, group[4], lane, bit)
      + neighbor_bit(bits, group[5], lane, bit)
      + neighbor_bit(bits, group[6], lane, bit)
      + neighbor_bit(bits, group[7], lane, bit)
}

spec fn are_fields(width: Int, even_fields: u16) -> Bool {
  (width == 1 and even_fields == 0x5555)
    or (width == 2 and even_fields == 0x3333)
    or (width == 4 and even_fields == 0x0f0f)
}

// The even fields of two words, and their odd ones.
spec fn evens(a: u16, b: u16, width: Int, even_fields: u16) -> u16 {
  if 0 <= width < lane_bits { (a & even_fields) | ((b <<% width) & ~even_fields) } else { 0 }
}

spec fn odds(a: u16, b: u16, width: Int, even_fields: u16) -> u16 {
  if 0 <= width < lane_bits { ((a >> width) & even_fields) | (b & ~even_fields) } else { 0 }
}

// Whether a row or a bit is in an odd field.
spec fn is_odd(at: Int, width: Int) -> Bool {
  if width == 1 { at % 2 == 1 } else if width == 2 { at % 4 >= 2 } else { at % 8 >= 4 }
}

proof fn fields_are_swapped(a: u16, b: u16, width: Int, even_fields: u16, bit: Int) {
  require are_fields(width, even_fields), 0 <= bit < lane_bits
  claim bit_of(evens(a, b, width, even_fields), bit)
    == if is_odd(bit, width) { bit_of(b, bit - width) } else { bit_of(a, bit) }

  claim bit_of(odds(a, b, width, even_fields), bit)
    == if is_odd(bit, width) { bit_of(b, bit) } else { bit_of(a, bit + width) }
}

spec fn pair_of(row: Int, width: Int) -> Int {
  if width == 1 { row / 2 } else if width == 2 { row / 4 * 2 + row % 2 } else { row % 4 }
}

proof fn a_pair_has_two_rows(pair: Int, width: Int) {
  require 0 <= pair < 4, width == 1 or width == 2 or width == 4

  spec row = pair / width * 2 * width + pair % width
  claim not is_odd(row, width), is_odd(row + width, width)
  claim every each in 0..8 {
    (pair_of(each, width) == pair) == (each == row or each == row + width)
  }
}

spec fn word_at(rows: [Vector; 8], row: Int, lane: Int) -> u16 {
  if 0 <= row < 8 and 0 <= lane < lanes { rows[row][lane] } else { 0 }
}

spec fn woven(rows: [Vector; 8], width: Int, even_fields: u16, row: Int, lane: Int) -> u16 {
  if is_odd(row, width) {
    odds(word_at(rows, row - width, lane), word_at(rows, row, lane), width, even_fields)
  } else {
    evens(word_at(rows, row, lane), word_at(rows, row + width, lane), width, even_fields)
  }
}

spec fn is_woven(before: [Vector; 8], rows: [Vector; 8], width: Int, even_fields: u16) -> Bool {
  every row in 0..8 {
    every lane in 0..lanes {
      rows[row][lane] == woven(before, width, even_fields, row, lane)
    }
  }
}

// How far a weave moves a bit. It swaps one binary digit of its row with that of its place.
spec fn shift_of(row: Int, bit: Int, width: Int) -> Int {
  (if is_odd(bit, width) { width } else { 0 }) - (if is_odd(row, width) { width } else { 0 })
}

proof fn weave_moves_a_bit(
  before: [Vector; 8],
  rows: [Vector; 8],
  width: Int,
  even_fields: u16,
  row: Int,
  lane: Int,
  bit: Int,
) {
  spec shift = shift_of(row, bit, width)

  require are_fields(width, even_fields), is_woven(before, rows, width, even_fields)
  require 0 <= row < 8, 0 <= lane < lanes, 0 <= bit < lane_bits

  claim 0 <= row + shift < 8, 0 <= bit - shift < lane_bits
  claim bit_of(rows[row][lane], bit) == bit_of(before[row + shift][lane], bit - shift)

  even = if is_odd(row, width) { row - width } else { row }
  fields_are_swapped(before[even][lane], before[even + width][lane], width, even_fields, bit)
}

spec fn byte_of(word: u16, shift: Int) -> Int {
  if shift == 0 { word % 256 } else { word / 256 }
}

proof fn a_byte_has_eight_bits(word: u16, shift: Int) {
  require shift == 0 or shift == 8
  claim byte_of(word, shift)
    == bit_of(word, shift)
      + 2 * bit_of(word, shift + 1)
      + 4 * bit_of(word, shift + 2)
      + 8 * bit_of(word, shift + 3)
      + 16 * bit_of(word, shift + 4)
      + 32 * bit_of(word, shift + 5)
      + 64 * bit_of(word, shift + 6)
      + 128 * bit_of(word, shift + 7)
}

proof fn three_weaves_transpose(
  ones: [Vector; 8],
  twos: [Vector; 8],
  fours: [Vector; 8],
  eights: [Vector; 8],
  lane: Int,
  forest: Int,
  digit: Int,
) {
  spec (row, bit) = (forest % 8, forest / 8 * 8 + digit)

  require is_woven(ones, twos, 1, 0x5555),
    is_woven(twos, fours, 2, 0x3333),
    is_woven(fours, eights, 4, 0x0f0f)
  require 0 <= lane < lanes, 0 <= forest < lane_bits, 0 <= digit < 8

  claim bit_of(eights[row][lane], bit) == bit_of(ones[digit][lane], forest)

  last = shift_of(row, bit, 4)
  both = last + shift_of(row + last, bit - last, 2)
  weave_moves_a_bit(fours, eights, 4, 0x0f0f, row, lane, bit)
  weave_moves_a_bit(twos, fours, 2, 0x3333, row + last, lane, bit - last)
  weave_moves_a_bit(ones, twos, 1, 0x5555, row + both, lane, bit - both)
}

proof fn bytes_are_sums(
  digits: Digits,
  ones: [Vector; 8],
  twos: [Vector; 8],
  fours: [Vector; 8],
  eights: [Vector; 8],
  lane: Int,
  forest: Int,
) {
  require is_woven(ones, twos, 1, 0x5555),
    is_woven(twos, fours, 2, 0x3333),
    is_woven(fours, eights, 4, 0x0f0f)
  require 0 <= lane < lanes, 0 <= forest < lane_bits
  require ones[7][lane] == 0,
    every digit in 0..digit_count { ones[digit][lane] == digits[digit][lane] }
  claim byte_of(eights[forest % 8][lane], forest / 8 * 8) == sum_at(digits, lane, forest)

  (word, shift) = (eights[forest % 8][lane], forest / 8 * 8)
  prove every bit in shift..shift + 8 {
    bit_of(word, bit) == bit_of(ones[bit - shift][lane], forest)
  } by {
    three_weaves_transpose(ones, twos, fours, eights, lane, forest, bit - shift)
  }

  a_byte_has_eight_bits(word, shift)
}
