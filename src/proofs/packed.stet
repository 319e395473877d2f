// Why counts come back from their 16 bits and spills, and from their packed rows, as they were.
part of packed

spec fn spilled_from(spills: [Spill], cell: Int) -> Int {
  spills.sum(spill => if spill.cell == cell { spill.high * 65_536 } else { 0 })
}

spec fn row_of(spilled: Map<Int, Row>, cell: u32) -> Row { spilled.get(cell) else [0; batch_size] }

// Whether the rows have the first lanes' spills, and no others.
spec fn are_spills(spilled: Map<Int, Row>, forests: [Totals], lanes: Int) -> Bool {
  every cell: u32 {
    every lane in 0..batch_size {
      row_of(spilled, cell)[lane]
        == if lane < lanes
            and forests.get(if lane < forests.size { lane } else { 0 }) is some(totals) {
              spilled_from(totals.spills, cell)
            } else {
              0
            }
    }
  }
}

proof fn rows_are_counts(
  rows: [Row],
  low_rows: [Row],
  forests: [Totals],
  series: [u32],
  spilled: Map<Int, Row>,
) {
  require forests.size > 0,
    rows.size == series.size,
    low_rows.size == series.size,
    are_spills(spilled, forests, batch_size)
  require every at, cell in series {
    every lane in 0..batch_size {
      forests[if lane < forests.size { lane } else { 0 }].lows.get(cell) is some(low)
        and rows[at][lane] == low + row_of(spilled, cell)[lane]
    }
  }

  claim are_counts(rows, forests, series)
}

spec fn bit_of(number: Int, bit: Int) -> Int {
  opaque

  claim 0 <= result <= 1

  if 0 <= bit < 64 and 0 <= number <= Int.max_value() { (number >> bit) % 2 } else { 0 }
}

// The number that the bits from `low` up to `high` make.
spec fn field_of(number: Int, low: Int, high: Int) -> Int {
  opaque

  claim if low == high { result == 0 }

  if 0 <= low <= high < 64 and 0 <= number <= Int.max_value() {
    Int((u64(number) >> low) & ((u64(1) << (high - low)) - 1))
  } else {
    0
  }
}

spec fn header_at(words: [u32], at: Int) -> Int {
  i32.wrap(words.get(at + 1) else 0) * (1 << 32) + (words.get(at) else 0)
}

spec fn row_end(words: [u32], at: Int) -> Int {
  at + 2 + header_at(words, at).floor_mod(width_limit)
}

// Whether each word has one bit of each lane's excess.
spec fn are_bits(words: [u32], row: Row, least: Int) -> Bool {
  every bit, word in words {
    every lane in 0..batch_size { bit_of(word, lane) == bit_of(row[lane] - least, bit) }
  }
}

spec fn holds_row(words: [u32], at: Int, row: Row) -> Bool {
  opaque
  (least, width) =
    (header_at(words, at).floor_div(width_limit), header_at(words, at).floor_mod(width_limit))
  0 <= at
    and at + 2 + width <= words.size
    and are_bits(words[at + 2..at + 2 + width], row, least)
    and every lane in 0..batch_size { 0 <= row[lane] - least < 1 << width }
}

spec fn rows_end(words: [u32], start: Int, rows: Int) -> Int {
  if rows <= 0 { start } else { row_end(words, rows_end(words, start, rows - 1)) }
}

spec fn holds_rows(words: [u32], start: Int, rows: [Row]) -> Bool {
  opaque
  last = rows.last() else return true
  holds_rows(words, start, rows[..rows.size - 1])
    and holds_row(words, rows_end(words, start, rows.size - 1), last)
}

proof fn row_is_held(words: [u32], start: Int, rows: [Row], at: Int) {
  require holds_rows(words, start, rows), 0 <= at < rows.size
  claim holds_row(words, rows_end(words, start, at), rows[at])

  if at < rows.size - 1 { row_is_held(words, start, rows[..rows.size - 1], at) }
}

proof fn rows_stay(earlier: [u32], words: [u32], start: Int, rows: [Row]) {
  require earlier.is_prefix_of(words), holds_rows(earlier, start, rows)
  claim holds_rows(words, start, rows),
    rows_end(words, start, rows.size) == rows_end(earlier, start, rows.size)

  if rows.last() is some(last) { rows_stay(earlier, words, start, rows[..rows.size - 1]) }
}

proof fn row_is_appended(earlier: [u32], words: [u32], start: Int, rows: [Row], row: Row) {
  require earlier.is_prefix_of(words), holds_rows(earlier, start, rows)
  require earlier.size == rows_end(earlier, start, rows.size), holds_row(words, earlier.size, row)
  claim holds_rows(words, start, rows + [row]),
    rows_end(words, start, rows.size + 1) == row_end(words, earlier.size)

  rows_stay(earlier, words, start, rows)
}

proof fn word_has_bit(word: u32, lane: Int) {
  require 0 <= lane < 32
  claim bit_of(word, lane) == (word >> lane) & 1, bit_of(word, lane) == (u64(word) >> lane) & 1
}

proof fn digit_has_bit(excess: Int, first_bit: Int, bit: Int) {
  require 0 <= excess <= Int.max_value(),
    0 <= first_bit,
    0 <= bit < digit_bits,
    first_bit + bit < 64
  claim (u16.wrap(excess >> first_bit) & (u16(1) << bit) != 0)
    == (bit_of(excess, first_bit + bit) == 1)

  prove (u16.wrap(excess >> first_bit) & (u16(1) << bit) != 0)
    == ((excess >> (first_bit + bit)) % 2 == 1) by bits
}

proof fn field_grows(excess: Int, bit: Int, end: Int, higher: u16) {
  require 0 <= excess <= Int.max_value(), 0 <= bit < end < 64, end - bit <= digit_bits
  require higher == field_of(excess, bit + 1, end)
  claim field_of(excess, bit, end)
    == if bit_of(excess, bit) == 1 { (higher <<% 1) | 1 } else { higher <<% 1 }
}

proof fn fields_join(excess: Int, first_bit: Int, end: Int, digit: u16) {
  require 0 <= excess <= Int.max_value(),
    0 <= first_bit < end < 64,
    digit == field_of(excess, first_bit, end)
  claim field_of(excess, 0, end) == field_of(excess, 0, first_bit) + (Int(digit) <<% first_bit)
}

proof fn field_is_whole(excess: Int, width: Int) {
  require 0 <= width < 64, 0 <= excess < 1 << width
  claim field_of(excess, 0, width) == excess
}
