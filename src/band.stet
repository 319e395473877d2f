// Decides where the real curve stands out from the shuffles'.
//
// Testing each distance by itself would find a pattern in most random forests, since there are many
// distances. So whole curves are ranked by how extreme they are, the most extreme 5% are set aside,
// and the band is what the rest cover. This is the global envelope by extreme rank length, from
// Myllymäki and others, "Global envelope tests for spatial processes" (2017). It treats the real
// forest like any other, so if its labels are only luck, it's as unlikely as any to be set aside.
import sorted/numbers
import ./ripley { K }

// One forest in this many may lie outside the band.
pub const odds = 20

// Returns how many shuffles it takes to be sure that a curve stands out if it's beyond them all at
// just one distance. Each distance has a lowest and a highest forest, and all must be set aside.
pub fn shuffles_needed(distances: Size) -> Int { 2 * distances * odds - 1 }

pub data Band { low: K, high: K }

pub type Side = below | within | above

pub fn Band.side(self, value: K) -> Side {
  if value < @low { :below } else if value > @high { :above } else { :within }
}

// Each forest's K at one distance. The real forest comes first.
pub type Column = List<K>

pub data Envelope {
  bands: List<Band>,  // There's one for each column.
  p_value: F64,       // The share of the forests that are at least as extreme as the real one.
}

spec fn is_stray(columns: [Column], bands: [Band], forest: Int) -> Bool {
  any k in 0..min(columns.size, bands.size) {
    0 <= forest < columns[k].size and bands[k].side(columns[k][forest]) != :within
  }
}

spec fn strays(columns: [Column], bands: [Band], forests: Int) -> Int {
  range_list(0, forests).count(forest => is_stray(columns, bands, forest))
}

pub fn envelope(columns: [Column], forests: Size) -> Envelope {
  require forests > 0, columns.all(column => column.size == forests)

  // However many distances there are, at most 1 forest in 20 stands out at any of them.
  claim result.bands.size == columns.size
  claim 20 * strays(columns, result.bands, forests) <= forests

  ranking = Ranking.new(columns, forests)
  real_rank = ranking.ranks_around(ranking.profile(0).first() else forests)[0]
  Envelope {
    bands: bands_around(columns, ranking.ranks_around(ranking.cutoff_depth())),
    p_value: F64(real_rank) / F64(forests),
  }
}

// Returns the bands that just hold the forests, apart from the 1 in 20 with the lowest ranks.
// Forests that tie at the cutoff all stay in.
fn bands_around(columns: [Column], ranks: [Size]) -> List<Band> {
  require ranks.size > 0, columns.all(column => column.size == ranks.size)
  claim result.size == columns.size
  claim 20 * strays(columns, result, ranks.size) <= ranks.size

  cutoff = cutoff_rank(ranks)
  bands = columns.map(column => band_around(column, ranks, cutoff))
  prove every forest in 0..ranks.size {
    if is_stray(columns, bands, forest) { ranks[forest] < cutoff }
  }

  prove strays(columns, bands, ranks.size) <= ranks.count(rank => rank < cutoff)
  bands
}

fn cutoff_rank(ranks: [Size]) -> Size {
  require ranks.size > 0
  claim 20 * ranks.count(rank => rank < result) <= ranks.size

  sorted = ranks.sorted()
  at = ranks.size / odds
  sorted[at]
}

fn band_around(column: Column, ranks: [Size], cutoff: Size) -> Band {
  require column.size == ranks.size
  claim every forest in 0..ranks.size {
    if ranks[forest] >= cutoff { result.low <= column[forest] <= result.high }
  }

  first = ranks.find_where(rank => rank >= cutoff) else panic("some forest has the cutoff's rank")
  var low = column[first], high = column[first]
  for forest, value in column {
    invariant 0.0 <= low <= high

    if ranks[forest] < cutoff { continue }
    if value < low { low = value }
    if value > high { high = value }
  }

  Band { low, high }
}

// Forests are compared by their least depth at any distance, then by their next least, and so on. A
// forest's rank is how many are at least as extreme, counting itself.
//
// Only two ranks matter: the real forest's, and the cutoff's. The least depth alone says which side
// of those nearly every forest is on, so only a few need their other depths.
type Ranking { columns: [Column], sorted: List<Sorted>, forests: Size }

fn Ranking.new(columns: [Column], forests: Size) -> Ranking {
  claim result.forests == forests

  Ranking { columns, sorted: columns.map(column => Sorted.new(column)), forests }
}

// Returns a forest's depths, from the least.
fn Ranking.profile(self, forest: Size) -> List<Int> {
  var depths = List.filled_by(@columns.size, k => @sorted[k].depth(@columns[k][forest]))
  depths.sort()
  depths
}

// Returns 1 for each forest whose least depth is at most this, and 0 for the others.
fn Ranking.reaching(self, depth: Size) -> List<u32> {
  if depth >= @forests { return List.filled(@forests, u32(1)) }

  var marks = List.filled(@forests, u32(0))
  for k, column in @columns {
    mark_outside(column, @sorted[k].without_ends(depth), edit marks)
  }

  marks
}

simd fn mark_outside(column: [K], band: Band, edit marks: [u32]) {
  require marks.size == column.size

  for forest, value in column {
    marks[forest] |= u32((value < band.low) | (value > band.high))
  }
}

// Returns the least depth of the most extreme forest that stays in the band.
fn Ranking.cutoff_depth(self) -> Size {
  // Some forest has each depth unless there are ties, so the answer is seldom far from 1.
  var low = 0, high = 1
  while not @takes_too_many(high) { (low, high) = (high, 2 * high) }
  while high - low > 1 {
    middle = (low + high) / 2
    if @takes_too_many(middle) { high = middle } else { low = middle }
  }

  high
}

fn Ranking.takes_too_many(self, depth: Size) -> Bool {
  @reaching(depth).count(mark => mark == 1) > @forests / odds
}

// Returns the exact ranks of the forests with this least depth. More extreme ones get 0, and less
// extreme ones the last rank.
fn Ranking.ranks_around(self, depth: Size) -> List<Size> {
  claim result.size == @forests

  (shallower, as_shallow) = (@reaching(depth - 1), @reaching(depth))
  var ranks = List.filled(@forests, @forests), passed = 0, contenders = List<(List<Int>, Int)>()
  for forest, mark in as_shallow {
    if mark == 0 { continue }
    if shallower[forest] == 1 {
      ranks[forest] = 0
      passed += 1
    } else {
      contenders.push((@profile(forest), forest))
    }
  }

  contenders.sort()
  for tied in contenders.chunks_by(((profile, _)) => profile[..]) {
    passed += tied.size
    for (_, forest) in tied { ranks[forest] = passed }
  }

  ranks
}

// A column's values in order. Floats that aren't negative sort as their bits do.
type Sorted { bits: List<u32> }

simd fn Sorted.new(column: Column) -> Sorted {
  var bits = column.map(value => value.abs().bits())
  numbers.sort_u32s(edit bits)
  Sorted { bits }
}

// A value's depth is how many values are at least as far toward its nearer end, counting itself. So
// a lone maximum has depth 1, and a value that most forests share is deep, even if it's the least.
fn Sorted.depth(self, value: K) -> Int {
  own = value.abs().bits()
  min(
    @bits.partition_point(bits => bits <= own),
    @bits.size - @bits.partition_point(bits => bits < own),
  )
}

// Returns the band that leaves out just the values whose depth is at most this.
fn Sorted.without_ends(self, depth: Size) -> Band {
  Band { low: F32.from_bits(@bits[depth]), high: F32.from_bits(@bits[@bits.size - 1 - depth]) }
}
