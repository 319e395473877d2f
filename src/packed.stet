// Keeps the counts of many forests in little memory. There's one for each forest, pair of species
// and distance, and all are needed until the last forest has been counted.
import masks

// Forests are counted and kept in batches of this many, with one in each lane of a vector.
pub const batch_size = 32

// The same count, in each forest of a batch.
pub type Row = [Int; batch_size]

// One forest's counts in the making, by cell. Nearly all of them fit in 16 bits.
pub type Totals { lows: List<i16>, spills: List<Spill> = [] }

// A multiple of 2 to the 16th that was moved out of a cell because it didn't fit.
data Spill { cell: u32, high: i32 }

pub fn Totals.new(cells: Size) -> Totals { Totals { lows: List.filled(cells, i16(0)) } }

pub inline fn Totals.add(edit self, cell: Size, amount: Int) {
  total = @lows[cell] + amount
  if i16.of(total) is some(low) { @lows[cell] = low } else { @spill(cell, total) }
}

// Adds a multiple of each count to a row of cells.
pub inline fn Totals.add_row(edit self, first: Size, counts: [u16; 32], times: i16) {
  var totals = [i32(0); 32]
  lows = @lows[first..first + 32]
  for lane in 0..32 {
    totals[lane] = i32(lows[lane]) + i32(counts[lane]) * i32(times)
  }

  if masks.bitmask_x32(lane => i32(i16.wrap(totals[lane])) != totals[lane]) == 0 {
    edit fitting = @lows[first..first + 32]
    for lane in 0..32 { fitting[lane] = i16.wrap(totals[lane]) }
  } else {
    for lane, count in counts { @add(first + lane, Int(count) * times) }
  }
}

pub inline fn Totals.prefetch(self, cell: Size) { @lows.prefetch(cell) }

fn Totals.spill(edit self, cell: Size, total: Int) {
  low = i16.wrap(total)
  @lows[cell] = low
  var rest = (total - low) >> 16
  while rest != 0 {
    high = i32(rest.clamp(i32.min_value(), i32.max_value()))
    @spills.push(Spill { cell: u32(cell), high })
    rest -= high
  }
}

// Series of rows, all of one length. Shuffles have much the same counts, so a row is kept as its
// least count and each forest's excess over that.
pub type Packed {
  length: Size,

  // Each row's least count and the excess's width take two words. Then each bit of the excess takes
  // one, which has that bit of every forest.
  words: List<u32>,
  starts: List<Size>,  // Each series' first word.
}

const width_limit = 64
const digit_bits = 16

// Packs these cells of a batch's totals, in this order, with `length` in each series.
pub simd fn Packed.new(forests: [Totals], cells: [u32], length: Size) -> Packed {
  require 0 < forests.size <= batch_size, length > 0

  var spilled = Map<Int, Row>()
  for lane in 0..batch_size {
    for spill in forests[lane_forest(lane, forests.size)].spills {
      spilled.get_or_insert(spill.cell, [0; batch_size])[lane] += Int(spill.high) << 16
    }
  }

  lows = List.filled_by(batch_size, lane => forests[lane_forest(lane, forests.size)].lows[..])
  var words = List<u32>(), starts = List<Size>(), rows = List.filled(length, [0; batch_size])
  for series in cells.chunks(length) {
    for lane, own in lows[..batch_size] {
      for at, cell in series {
        rows[at][lane] = own[cell]
        own.prefetch(Int(cell) + 32)
      }
    }

    starts.push(words.size)
    for at, cell in series {
      if not spilled.is_empty() and spilled.get(cell) is some(more) {
        for lane in 0..batch_size { rows[at][lane] += more[lane] }
      }

      push_row(rows[at], edit words)
    }
  }

  words.shrink_to_fit()
  Packed { length, words, starts }
}

// If a batch isn't full, its first forest fills the other lanes.
pub fn lane_forest(lane: Size, forests: Size) -> Size {
  if lane < forests { lane } else { 0 }
}

inline fn push_row(row: Row, edit words: List<u32>) {
  var least = row[0], most = row[0]
  for count in row { (least, most) = (min(least, count), max(most, count)) }
  width = (most - least).bit_width()
  header = least * width_limit + width
  words.extend([u32.wrap(header), u32.wrap(header >> 32)])

  for first_bit in 0..width by digit_bits {
    var digits = [u16(0); batch_size]
    for lane in 0..batch_size { digits[lane] = u16.wrap((row[lane] -% least) >> first_bit) }
    for bit in 0..min(width - first_bit, digit_bits) {
      value = u16(1) << bit
      words.push(masks.bitmask_x32(lane => digits[lane] & value != 0))
    }
  }
}

// Sets each of `sums` to the total of a series' rows up to that one.
pub simd fn Packed.running_sums(self, series: Size, edit sums: [Row]) {
  require sums.size == @length

  var at = @starts[series], total = [0; batch_size]
  for edit sum in sums {
    header = Int(i32.wrap(@words[at + 1])) << 32 | @words[at]
    (least, width) = (header.floor_div(width_limit), header.floor_mod(width_limit))
    bits = @words[at + 2..at + 2 + width]
    at += 2 + width

    for lane in 0..batch_size { total[lane] += least }
    for first_bit in 0..width by digit_bits {
      var digits = [u16(0); batch_size]
      for word in reverse bits[first_bit..].first_items(digit_bits) {
        for lane in 0..batch_size {
          shifted = digits[lane] <<% 1
          digits[lane] = if (word >> lane) & 1 != 0 { shifted | 1 } else { shifted }
        }
      }

      for lane in 0..batch_size { total[lane] += Int(digits[lane]) <<% first_bit }
    }

    sum = total
  }
}
