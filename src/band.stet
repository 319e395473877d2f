// Decides where the real forest's curve stands out from those of the other forests, which may be
// shuffles, scatters or shifts.
//
// Testing each distance by itself would find a pattern in most random forests, since there are many
// distances. So whole curves are ranked by how extreme they are, the most extreme 5% are set aside,
// and the band is what the rest cover. This is the global envelope by extreme rank length, from
// Myllymäki and others, "Global envelope tests for spatial processes" (2017). It treats the real
// forest like any other, so if its pattern is only luck, it's as unlikely as any to be set aside.
part proofs/band

import sorted/numbers
import ./ripley { K }

// One forest in this many may lie outside the band.
pub const odds = 20

// Returns how many other forests it takes to be sure that a curve stands out if it's beyond them
// all at just one distance. Each distance has a lowest and a highest, and all must be set aside.
pub fn other_forests_needed(distances: Size) -> Int { 2 * distances * odds - 1 }

pub data Band { low: K, high: K }

pub type Side = below | within | above

pub fn Band.side(self, value: K) -> Side {
  if value < @low { :below } else if value > @high { :above } else { :within }
}

// Each forest's K at one distance. The real forest comes first.
pub type Column = List<K>

pub data Envelope {
  bands: List<Band>,  // There's one for each column.
  p_value: F64,       // The share of the forests that are at least as extreme as the real one.
}

spec fn is_stray(columns: [Column], bands: [Band], forest: Int) -> Bool {
  any k in 0..min(columns.size, bands.size) {
    0 <= forest < columns[k].size and bands[k].side(columns[k][forest]) != :within
  }
}

spec fn strays(columns: [Column], bands: [Band], forests: Int) -> Int {
  range_list(0, forests).count(forest => is_stray(columns, bands, forest))
}

// The definition, in which no forest is special. A value's depth is how many are at least as far
// toward its nearer end. A forest's profile is its depths, from the least, and its rank is how many
// forests' profiles come no later in a dictionary's order.
spec fn plain_depth(column: [K], value: K) -> Int {
  claim 0 <= result <= column.size

  min(column.count(other => other <= value), column.count(other => other >= value))
}

spec fn plain_depths(columns: [Column], forest: Int) -> List<Int> {
  columns.map(column => if column.get(forest) is some(value) {
    plain_depth(column, value)
  } else {
    0
  })
}

spec fn plain_profile(columns: [Column], forest: Int) -> List<Int> {
  opaque
  in_order(plain_depths(columns, forest))
}

spec fn in_order(values: [Int]) -> List<Int> {
  claim is_permutation(result, values), result.sorted((a, b) => a < b)

  last = values.last() else return []
  others = in_order(values[..values.size - 1])
  at = others.find_where(value => value > last) else others.size
  prove others == others[..at] + others[at..]
  prove values == values[..values.size - 1] + [last]
  others[..at] + [last] + others[at..]
}

spec fn plain_rank(columns: [Column], forests: Int, forest: Int) -> Int {
  range_list(0, forests).count(other => {
    plain_profile(columns, other) <= plain_profile(columns, forest)
  })
}

spec fn is_usual(columns: [Column], forests: Int, forest: Int) -> Bool {
  20 * plain_rank(columns, forests, forest) > forests
}

spec fn is_table(columns: [Column], forests: Int) -> Bool {
  0 < forests <= 1 << 56 and every column in columns { column.size == forests }
}

// A band just holds the forests that aren't among the most extreme 1 in 20.
pub spec fn is_band(columns: [Column], forests: Size, column: [K], band: Band) -> Bool {
  column.size == forests
    and (every forest in 0..forests {
      if is_usual(columns, forests, forest) { band.low <= column[forest] <= band.high }
    })
    and (any forest in 0..forests {
      is_usual(columns, forests, forest) and column[forest] == band.low
    })
    and (any forest in 0..forests {
      is_usual(columns, forests, forest) and column[forest] == band.high
    })
}

pub spec fn is_p_value(columns: [Column], forests: Size, p_value: F64) -> Bool {
  identical(p_value, F64(plain_rank(columns, forests, 0)) / F64(forests))
}

pub fn envelope(columns: [Column], forests: Size) -> Envelope {
  require forests > 0, columns.all(column => column.size == forests)

  // However many distances there are, at most 1 forest in 20 stands out at any of them.
  claim result.bands.size == columns.size
  claim 20 * strays(columns, result.bands, forests) <= forests

  // The bands and the p-value are the definition's.
  claim every k, band in result.bands { is_band(columns, forests, columns[k], band) }
  claim is_p_value(columns, forests, result.p_value)

  ranking = Ranking.new(columns, forests)
  real_rank = ranking.ranks_around(ranking.profile(0).first() else forests)[0]
  ranks = ranking.rough_ranks()
  bands = columns.map(column => band_around(column, ranks, forests / odds + 1))
  proof few_have_low_ranks(columns, forests, forests / 20)
  prove every forest in 0..forests {
    if is_stray(columns, bands, forest) { plain_rank(columns, forests, forest) <= forests / 20 }
  }

  Envelope { bands, p_value: F64(real_rank) / F64(forests) }
}

// If its pattern is only luck, the real forest is as likely to be any one of the forests. Whichever
// it changes places with, it gets the rank that that one had.
pub proof fn first_place_is_like_any_other(columns: [Column], forests: Size, forest: Size) {
  require is_table(columns, forests), forest < forests
  claim plain_rank(columns.map(column => column.swapped(0, forest)), forests, 0)
    == plain_rank(columns, forests, forest)

  swapping_keeps_ranks(columns, forests, forest)
}

// And at most `limit` of the ranks are that low. So luck gives a p-value of at most p no more than
// that share of the time.
pub proof fn few_have_low_ranks(columns: [Column], forests: Size, limit: Size) {
  claim range_list(0, forests).count(forest => plain_rank(columns, forests, forest) <= limit)
    <= limit

  low = range_list(0, forests).filter(forest => plain_rank(columns, forests, forest) <= limit)
  if low.size > 0 {
    last = least_extreme(columns, low)
    prove plain_rank(columns, forests, last) <= limit
    prove every forest in 0..forests {
      if plain_rank(columns, forests, forest) <= limit {
        plain_profile(columns, forest) <= plain_profile(columns, last)
      }
    }
  }
}

// Returns the band that just holds the forests whose rank is at least the cutoff.
fn band_around(column: Column, ranks: [Size], cutoff: Size) -> Band {
  require column.size == ranks.size
  claim every forest in 0..ranks.size {
    if ranks[forest] >= cutoff { result.low <= column[forest] <= result.high }
  }

  claim any forest in 0..ranks.size { ranks[forest] >= cutoff and column[forest] == result.low }
  claim any forest in 0..ranks.size { ranks[forest] >= cutoff and column[forest] == result.high }

  first = ranks.find_where(rank => rank >= cutoff) else panic("some forest has the last rank")
  var low = column[first], high = column[first]
  spec var lowest = first, highest = first
  for forest, value in column {
    invariant 0.0 <= low <= high

    if ranks[forest] < cutoff { continue }
    if value < low {
      low = value
      spec lowest = forest
    }

    if value > high {
      high = value
      spec highest = forest
    }
  }

  Band { low, high }
}

// Forests are compared by their least depth at any distance, then by their next least, and so on. A
// forest's rank is how many are at least as extreme, counting itself.
//
// Only two ranks matter: the real forest's, and the cutoff's. The least depth alone says which side
// of those nearly every forest is on, so only a few need their other depths.
type Ranking { columns: [Column], sorted: List<Sorted>, forests: Size }
  claim is_table(@columns, @forests), @sorted.size == @columns.size
  claim every k, column in @columns { is_sorted_copy(@sorted[k], column) }

fn Ranking.new(columns: [Column], forests: Size) -> Ranking {
  proved require is_table(columns, forests)
  claim result.forests == forests, identical(result.columns, columns)

  Ranking { columns, sorted: columns.map(column => Sorted.new(column)), forests }
}

// Returns a forest's depths, from the least.
fn Ranking.profile(self, forest: Size) -> List<Int> {
  proved require forest < @forests
  claim result == plain_profile(@columns, forest)

  var depths = List.filled_by(@columns.size, k => @sorted[k].depth(@columns[k][forest]))
  prove depths == plain_depths(@columns, forest) by {
    prove every k, column in @columns { depths[k] == plain_depth(column, column[forest]) } by {
      sorted_depth_is_plain(@sorted[k], column, column[forest])
    }
  }

  depths.sort()
  depths
}

// Returns 1 for each forest whose least depth is at most this, and 0 for the others.
fn Ranking.reaching(self, depth: Size) -> List<u32> {
  claim result.size == @forests
  claim every forest, mark in result {
    mark == Int(least_depth(@columns, @forests, forest) <= depth)
  }

  if depth >= @forests { return List.filled(@forests, u32(1)) }

  var marks = List.filled(@forests, u32(0))
  for k, column in @columns {
    invariant every forest, mark in marks { mark == Int(is_shallow(@columns, k, forest, depth)) }

    band = @sorted[k].without_ends(depth)
    prove every value in column {
      (value < band.low or value > band.high) == (plain_depth(column, value) <= depth)
    } by {
      ends_are_shallow(@sorted[k], column, depth, value)
    }

    mark_outside(column, band, edit marks)
  }

  prove every forest in 0..@forests {
    (least_depth(@columns, @forests, forest) <= depth)
      == is_shallow(@columns, @columns.size, forest, depth)
  } by {
    least_depth_is_least(@columns, @forests, forest, depth)
  }

  marks
}

simd fn mark_outside(column: [K], band: Band, edit marks: [u32]) {
  require marks.size == column.size
  claim every forest, value in column {
    marks[forest] == (old marks)[forest] | u32(value < band.low or value > band.high)
  }

  for forest, value in column {
    marks[forest] |= u32((value < band.low) | (value > band.high))
  }
}

// Returns ranks that are only right about which forests are among the most extreme 1 in 20.
fn Ranking.rough_ranks(self) -> List<Size> {
  claim result.size == @forests
  claim every forest, rank in result {
    (rank > @forests / 20) == is_usual(@columns, @forests, forest)
  }

  depth = @cutoff_depth()
  ranks = @ranks_around(depth)
  prove every forest, rank in ranks {
    (rank > @forests / 20) == is_usual(@columns, @forests, forest)
  } by {
    rank_follows_least_depth(@columns, @forests, forest, depth)
    rank_follows_least_depth(@columns, @forests, forest, depth - 1)
  }

  ranks
}

// Returns the least depth of the most extreme forest that stays in the band.
fn Ranking.cutoff_depth(self) -> Size {
  claim reached(@columns, @forests, result - 1)
    <= @forests / 20
    < reached(@columns, @forests, result)

  prove every forest in 0..@forests { least_depth(@columns, @forests, forest) > 0 } by {
    least_depth_is_least(@columns, @forests, forest, 0)
  }

  // Some forest has each depth unless there are ties, so the answer is seldom far from 1.
  var low = 0, high = 1
  while not @takes_too_many(high) {
    invariant 0 <= low < high and reached(@columns, @forests, low) <= @forests / 20

    (low, high) = (high, 2 * high)
  }

  while high - low > 1 {
    invariant reached(@columns, @forests, low) <= @forests / 20 < reached(@columns, @forests, high)

    middle = (low + high) / 2
    if @takes_too_many(middle) { high = middle } else { low = middle }
  }

  high
}

fn Ranking.takes_too_many(self, depth: Size) -> Bool {
  claim result == (reached(@columns, @forests, depth) > @forests / 20)

  @reaching(depth).count(mark => mark == 1) > @forests / odds
}

// Returns the exact ranks of the forests with this least depth. More extreme ones get 0, and less
// extreme ones the last rank.
fn Ranking.ranks_around(self, depth: Size) -> List<Size> {
  claim result.size == @forests
  claim every forest, rank in result {
    least = least_depth(@columns, @forests, forest)
    rank
      == if least == depth {
        plain_rank(@columns, @forests, forest)
      } else if least < depth {
        0
      } else {
        @forests
      }
  }

  (shallower, as_shallow) = (@reaching(depth - 1), @reaching(depth))
  var ranks = shallower.map(mark => if mark == 1 { 0 } else { @forests })
  var contenders = List<Size>()
  for forest, mark in as_shallow {
    invariant contenders
      == range_list(0, forest).filter(each => least_depth(@columns, @forests, each) == depth)

    if mark > shallower[forest] { contenders.push(forest) }
  }

  profiles = contenders.map(forest => @profile(forest))
  (passed, places) = (shallower.count(mark => mark == 1), ranks_among(profiles))
  prove passed == reached(@columns, @forests, depth - 1)
  prove profiles == contenders.map(forest => plain_profile(@columns, forest))
  prove every forest in 0..@forests {
    contenders.has(forest) == (least_depth(@columns, @forests, forest) == depth)
  } by {
    prove range_list(0, @forests)[forest] == forest
  }

  prove every at, forest in contenders {
    passed + places[at] == plain_rank(@columns, @forests, forest)
  } by {
    rank_among_contenders(@columns, @forests, forest, depth)
    prove places[at] == contenders.count(
      other => plain_profile(@columns, other) <= plain_profile(@columns, forest)
    )
  }

  spec rough = ranks
  for at, forest in contenders {
    invariant ranks.size == @forests
    invariant every each in contenders[..at] { ranks[each] == plain_rank(@columns, @forests, each) }
    invariant every each, rank in ranks { contenders.has(each) or rank == rough[each] }

    ranks[forest] = passed + places[at]
  }

  ranks
}

fn ranks_among(profiles: [List<Int>]) -> List<Size> {
  claim result.size == profiles.size
  claim every at, own in profiles { result[at] == profiles.count(other => other <= own) }

  proof profiles_can_be_sorted(profiles)
  sorted = profiles.sorted()
  ranks = profiles.map(own => Size(sorted.partition_point(other => other <= own)))
  prove every at, own in profiles { ranks[at] == profiles.count(other => other <= own) } by {
    no_later_come_first(sorted, own)
    count_is_boundary(sorted, other => other <= own)
    prove ranks[at] == sorted.count(other => other <= own)
  }

  ranks
}

// A column's values in order. Floats that aren't negative sort as their bits do.
type Sorted { bits: List<u32> }

simd fn Sorted.new(column: Column) -> Sorted {
  claim is_sorted_copy(result, column)

  var bits = column.map(value => value.abs().bits())
  numbers.sort_u32s(edit bits)
  Sorted { bits }
}

// A value's depth is how many values are at least as far toward its nearer end, counting itself. So
// a lone maximum has depth 1, and a value that most forests share is deep, even if it's the least.
fn Sorted.depth(self, value: K) -> Int {
  own = value.abs().bits()
  min(
    @bits.partition_point(bits => bits <= own),
    @bits.size - @bits.partition_point(bits => bits < own),
  )
}

// Returns the band that leaves out just the values whose depth is at most this.
fn Sorted.without_ends(self, depth: Size) -> Band {
  Band { low: F32.from_bits(@bits[depth]), high: F32.from_bits(@bits[@bits.size - 1 - depth]) }
}
