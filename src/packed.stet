// Keeps the counts of many forests in little memory. There's one for each forest, pair of species
// and distance, and all are needed until the last forest has been counted.
part proofs/packed

import masks

// Forests are counted and kept in batches of this many, with one in each lane of a vector.
pub const batch_size = 32

// The same count, in each forest of a batch.
pub type Row = [Int; batch_size]

// One forest's counts in the making, by cell. Nearly all of them fit in 16 bits.
pub type Totals { lows: List<i16>, spills: List<Spill> = [] }

// A multiple of 2 to the 16th that was moved out of a cell because it didn't fit.
data Spill { cell: u32, high: i32 }

pub spec fn Totals.size(self) -> Int { @lows.size }

// The count in a cell.
pub spec fn Totals.at(self, cell: Int) -> Int {
  opaque
  (@lows.get(cell) else 0) + spilled_from(@spills, cell)
}

pub fn Totals.new(cells: Size) -> Totals {
  claim result.size() == cells, every cell in 0..cells { result.at(cell) == 0 }

  Totals { lows: List.filled(cells, i16(0)) }
}

pub inline fn Totals.add(edit self, cell: Size, amount: Int) {
  claim @size() == (old self).size()
  claim every each in 0..@size() {
    @at(each) == (old self).at(each) + if each == cell { amount } else { 0 }
  }

  total = @lows[cell] + amount
  if i16.of(total) is some(low) { @lows[cell] = low } else { @spill(cell, total) }
}

// Adds a multiple of each count to a row of cells.
pub inline fn Totals.add_row(edit self, first: Size, counts: [u16; 32], times: i16) {
  claim @size() == (old self).size()
  claim every cell in 0..@size() {
    @at(cell)
      == (old self).at(cell)
        + if first <= cell < first + 32 { counts[cell - first] * times } else { 0 }
  }

  var totals = [i32(0); 32]
  lows = @lows[first..first + 32]
  for lane in 0..32 {
    totals[lane] = i32(lows[lane]) + i32(counts[lane]) * i32(times)
  }

  if masks.bitmask_x32(lane => i32(i16.wrap(totals[lane])) != totals[lane]) == 0 {
    prove every lane in 0..32 { i16.wrap(totals[lane]) == totals[lane] }
    edit fitting = @lows[first..first + 32]
    for lane in 0..32 { fitting[lane] = i16.wrap(totals[lane]) }
  } else {
    for lane, count in counts {
      invariant every cell in 0..@size() {
        @at(cell)
          == (old self).at(cell)
            + if first <= cell < first + lane { counts[cell - first] * times } else { 0 }
      }

      @add(first + lane, Int(count) * times)
    }
  }
}

pub inline fn Totals.prefetch(self, cell: Size) { @lows.prefetch(cell) }

fn Totals.spill(edit self, cell: Size, total: Int) {
  claim @lows == (old @lows).with_item_at(cell, i16.wrap(total))
  claim every each in 0..@size() {
    spilled_from(@spills, each)
      == spilled_from(old @spills, each) + if each == cell { total - i16.wrap(total) } else { 0 }
  }

  low = i16.wrap(total)
  @lows[cell] = low
  var rest = (total - low) >> 16
  while rest != 0 {
    invariant every each in 0..@size() {
      spilled_from(@spills, each)
        == spilled_from(old @spills, each)
          + if each == cell { total - low - rest * 65_536 } else { 0 }
    }

    high = i32(rest.clamp(i32.min_value(), i32.max_value()))
    @spills.push(Spill { cell: u32(cell), high })
    rest -= high
  }
}

// Series of rows, all of one length. Shuffles have much the same counts, so a row is kept as its
// least count and each forest's excess over that.
pub type Packed {
  length: Size,

  // Each row's least count and the excess's width take two words. Then each bit of the excess takes
  // one, which has that bit of every forest.
  words: List<u32>,
  starts: List<Size>,  // Each series' first word.
  pub readonly series: ProofOnly<List<List<Row>>>,
}
  claim @starts.size == @series.size
  claim every at, rows in @series {
    rows.size == @length and holds_rows(@words, @starts[at], rows)
  }

const width_limit = 64
const digit_bits = 16

// Packs these cells of a batch's totals, in this order, with `length` in each series.
pub simd fn Packed.new(forests: [Totals], cells: [u32], length: Size) -> Packed {
  require 0 < forests.size <= batch_size, length > 0, cells.size % length == 0

  // Nothing is lost, however large the counts are.
  claim result.series.size == cells.size / length
  claim every at, rows in result.series {
    are_counts(rows, forests, cells[at * length..at * length + length])
  }

  spilled = spilled_rows(forests)
  lows = List.filled_by(batch_size, lane => forests[lane_forest(lane, forests.size)].lows[..])
  var words = List<u32>(), starts = List<Size>(), rows = List.filled(length, [0; batch_size])
  spec var all = List<List<Row>>()
  for number in 0..cells.size / length {
    invariant all.size == number and starts.size == number and rows.size == length

    series = cells.chunk(number, length)
    gather_lows(lows, series, edit rows)
    spec low_rows = rows
    add_spills(spilled, series, edit rows)
    proof rows_are_counts(rows, low_rows, forests, series, spilled)
    spec earlier = words
    starts.push(words.size)
    push_rows(rows, edit words)
    prove every at, each in all { holds_rows(words, starts[at], each) } by {
      rows_stay(earlier, words, starts[at], each)
    }

    spec all = all + [rows]
  }

  words.shrink_to_fit()
  Packed { length, words, starts, series: proof_only(all) }
}

// Whether each row has one cell's count in each forest.
pub spec fn are_counts(rows: [Row], forests: [Totals], cells: [u32]) -> Bool {
  rows.size == cells.size and every at, row in rows {
    every lane in 0..batch_size {
      forests.get(if lane < forests.size { lane } else { 0 }) is some(totals)
        and row[lane] == totals.at(cells[at])
    }
  }
}

fn spilled_rows(forests: [Totals]) -> Map<Int, Row> {
  claim are_spills(result, forests, batch_size)

  var spilled = Map<Int, Row>()
  for lane in 0..batch_size {
    invariant are_spills(spilled, forests, lane)

    spills = forests[lane_forest(lane, forests.size)].spills[..]
    spec before = spilled
    for at, spill in spills {
      invariant every cell: u32 {
        every each in 0..batch_size {
          row_of(spilled, cell)[each]
            == row_of(before, cell)[each]
              + if each == lane { spilled_from(spills[..at], cell) } else { 0 }
        }
      }

      spilled.get_or_insert(spill.cell, [0; batch_size])[lane] += Int(spill.high) << 16
    }
  }

  spilled
}

inline fn gather_lows(lows: [[i16]], series: [u32], edit rows: [Row]) {
  proved require rows.size == series.size, lows.size == batch_size
  claim every at, cell in series {
    every lane in 0..batch_size { lows[lane].get(cell) is some(low) and rows[at][lane] == low }
  }

  for lane, own in lows[..batch_size] {
    for at, cell in series {
      rows[at][lane] = own[cell]
      own.prefetch(Int(cell) + 32)
    }
  }
}

inline fn add_spills(spilled: Map<Int, Row>, series: [u32], edit rows: [Row]) {
  proved require rows.size == series.size
  claim every at, cell in series {
    every lane in 0..batch_size {
      rows[at][lane] == (old rows)[at][lane] + row_of(spilled, cell)[lane]
    }
  }

  if spilled.is_empty() { return }
  for at, cell in series {
    invariant every i in at..rows.size { rows[i] == (old rows)[i] }

    more = spilled.get(cell) else continue
    edit row = rows[at]
    for lane in 0..batch_size { row[lane] += more[lane] }
  }
}

// If a batch isn't full, its first forest fills the other lanes.
pub fn lane_forest(lane: Size, forests: Size) -> Size {
  if lane < forests { lane } else { 0 }
}

inline fn push_rows(rows: [Row], edit words: List<u32>) {
  claim (old words).is_prefix_of(words), holds_rows(words, (old words).size, rows)

  spec start = words.size
  for at, row in rows {
    spec earlier = words
    push_row(row, edit words)
    proof row_is_appended(earlier, words, start, rows[..at], row)
  }
}

inline fn push_row(row: Row, edit words: List<u32>) {
  claim (old words).is_prefix_of(words), holds_row(words, (old words).size, row)
  claim words.size == row_end(words, (old words).size)

  var least = row[0], most = row[0]
  for lane, count in row {
    invariant least <= most and every each in 0..lane { least <= row[each] <= most }

    (least, most) = (min(least, count), max(most, count))
  }

  width = (most - least).bit_width()

  // No excess needs more bits than are kept.
  prove most - least < 1 << width
  header = least * width_limit + width
  spec start = words.size
  words.extend([u32.wrap(header), u32.wrap(header >> 32)])
  spec with_header = words

  var first_bit = 0
  while first_bit < width {
    invariant are_bits(words[start + 2..], row, least)

    var digits = [u16(0); batch_size]
    for lane in 0..batch_size { digits[lane] = u16.wrap((row[lane] -% least) >> first_bit) }
    bits = min(width - first_bit, digit_bits)
    for bit in 0..bits {
      invariant with_header.is_prefix_of(words) and words.size == start + 2 + first_bit + bit

      value = u16(1) << bit
      word = masks.bitmask_x32(lane => digits[lane] & value != 0)
      prove every lane in 0..batch_size {
        bit_of(word, lane) == bit_of(row[lane] - least, first_bit + bit)
      } by {
        prove row[lane] -% least == row[lane] - least
        digit_has_bit(row[lane] - least, first_bit, bit)
        word_has_bit(word, lane)
      }

      words.push(word)
    }

    first_bit += bits
  }
}

// Sets each of `sums` to the total of a series' rows up to that one.
pub simd fn Packed.running_sums(self, series: Size, edit sums: [Row]) {
  require sums.size == @length
  claim series < @series.size and sums.size == @series[series].size
  claim every at, sum in sums {
    every lane in 0..batch_size { sum[lane] == @series[series][..at + 1].sum(row => row[lane]) }
  }

  var at = @starts[series], total = [0; batch_size]
  spec rows = @series[series]
  for done, edit sum in sums {
    invariant at == rows_end(@words, @starts[series], done)
    invariant every lane in 0..batch_size { total[lane] == rows[..done].sum(row => row[lane]) }

    proof row_is_held(@words, @starts[series], rows, done)
    at = read_row(@words, at, proof_only(rows[done]), edit total)
    sum = total
  }
}

// Adds the row that starts at a word to the totals, and returns where the next one starts.
inline fn read_row(words: [u32], at: Size, row: ProofOnly<Row>, edit total: Row) -> Size {
  proved require holds_row(words, at, row)
  claim result == row_end(words, at)
  claim every lane in 0..batch_size { total[lane] == (old total)[lane] + row[lane] }

  header = Int(i32.wrap(words[at + 1])) << 32 | words[at]
  proof unfold holds_row(words, at, row)
  (least, width) = (header.floor_div(width_limit), header.floor_mod(width_limit))
  bits = words[at + 2..at + 2 + width]
  prove header == header_at(words, at)

  for lane in 0..batch_size { total[lane] += least }
  var first_bit = 0
  while first_bit < width {
    invariant 0 <= first_bit <= width
    invariant every lane in 0..batch_size {
      total[lane] == (old total)[lane] + least + field_of(row[lane] - least, 0, first_bit)
    }

    end = min(first_bit + digit_bits, width)
    var digits = [u16(0); batch_size]
    for bit in reverse first_bit..end {
      invariant every lane in 0..batch_size {
        digits[lane] == field_of(row[lane] - least, bit, end)
      }

      word = bits[bit]
      spec higher = digits
      for lane in 0..batch_size {
        shifted = digits[lane] <<% 1
        digits[lane] = if (word >> lane) & 1 != 0 { shifted | 1 } else { shifted }
      }

      prove every lane in 0..batch_size {
        digits[lane] == field_of(row[lane] - least, bit, end)
      } by {
        word_has_bit(word, lane)
        field_grows(row[lane] - least, bit, end, higher[lane])
      }
    }

    spec lower = total
    for lane in 0..batch_size { total[lane] += Int(digits[lane]) <<% first_bit }
    prove every lane in 0..batch_size {
      total[lane] == (old total)[lane] + least + field_of(row[lane] - least, 0, end)
    } by {
      fields_join(row[lane] - least, first_bit, end, digits[lane])
    }

    first_bit = end
  }

  prove every lane in 0..batch_size {
    field_of(row[lane] - least, 0, width) == row[lane] - least
  } by {
    field_is_whole(row[lane] - least, width)
  }

  at + 2 + width
}
