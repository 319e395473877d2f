// Decides where the real curve stands out from the shuffles'.
//
// Testing each distance by itself would find a pattern in most random forests, since there are many
// distances. So whole curves are ranked by how extreme they are, the most extreme 5% are set aside,
// and the band is what the rest cover. This is the global envelope by extreme rank length, from
// Myllymäki and others, "Global envelope tests for spatial processes" (2017). It treats the real
// forest like any other, so if its labels are only luck, it's as unlikely as any to be set aside.
import ./ripley { K }

// One forest in this many may lie outside the band.
pub const odds = 20

// Returns how many shuffles it takes to be sure that a curve stands out if it's beyond them all at
// just one distance. Each distance has a lowest and a highest forest, and all must be set aside.
pub fn shuffles_needed(distances: Size) -> Int { 2 * distances * odds - 1 }

pub data Band { low: K, high: K }

pub type Side = below | within | above

pub fn Band.side(self, value: K) -> Side {
  if value < @low { :below } else if value > @high { :above } else { :within }
}

// Each forest's K at one distance. The real forest comes first.
pub type Column = List<K>

pub data Envelope {
  bands: List<Band>,  // There's one for each column.
  p_value: F64,       // The share of the forests that are at least as extreme as the real one.
}

spec fn is_stray(columns: [Column], bands: [Band], forest: Int) -> Bool {
  any k in 0..min(columns.size, bands.size) {
    0 <= forest < columns[k].size and bands[k].side(columns[k][forest]) != :within
  }
}

spec fn strays(columns: [Column], bands: [Band], forests: Int) -> Int {
  range_list(0, forests).count(forest => is_stray(columns, bands, forest))
}

pub fn envelope(columns: [Column], forests: Size) -> Envelope {
  require forests > 0, columns.all(column => column.size == forests)

  // However many distances there are, at most 1 forest in 20 stands out at any of them.
  claim result.bands.size == columns.size
  claim 20 * strays(columns, result.bands, forests) <= forests

  ranks = rank_forests(columns, forests)
  Envelope { bands: bands_around(columns, ranks), p_value: F64(ranks[0]) / F64(forests) }
}

// Returns the bands that just hold the forests, apart from the 1 in 20 with the lowest ranks.
// Forests that tie at the cutoff all stay in.
fn bands_around(columns: [Column], ranks: [Size]) -> List<Band> {
  require ranks.size > 0, columns.all(column => column.size == ranks.size)
  claim result.size == columns.size
  claim 20 * strays(columns, result, ranks.size) <= ranks.size

  cutoff = cutoff_rank(ranks)
  bands = columns.map(column => band_around(column, ranks, cutoff))
  prove every forest in 0..ranks.size {
    if is_stray(columns, bands, forest) { ranks[forest] < cutoff }
  }

  prove strays(columns, bands, ranks.size) <= ranks.count(rank => rank < cutoff)
  bands
}

fn cutoff_rank(ranks: [Size]) -> Size {
  require ranks.size > 0
  claim 20 * ranks.count(rank => rank < result) <= ranks.size

  sorted = ranks.sorted()
  at = ranks.size / odds
  sorted[at]
}

fn band_around(column: Column, ranks: [Size], cutoff: Size) -> Band {
  require column.size == ranks.size
  claim every forest in 0..ranks.size {
    if ranks[forest] >= cutoff { result.low <= column[forest] <= result.high }
  }

  first = ranks.find_where(rank => rank >= cutoff) else panic("some forest has the cutoff's rank")
  var low = column[first], high = column[first]
  for forest, value in column {
    invariant 0.0 <= low <= high

    if ranks[forest] < cutoff { continue }
    if value < low { low = value }
    if value > high { high = value }
  }

  Band { low, high }
}

// Returns, for each forest, how many are at least as extreme, counting itself. Forests are compared
// by their least depth at any distance, then by their next least, and so on.
fn rank_forests(columns: [Column], forests: Size) -> List<Size> {
  claim result.size == forests

  by_distance = columns.map(column => depths(column))
  profiles = List.filled_by(forests, forest => by_distance.map(each => each[forest]).sorted())
  var order = List.filled_by(forests, forest => forest)
  order.sort_with((a, b) => profiles[a] < profiles[b])

  var ranks = List.filled(forests, Size(0)), passed = 0
  for tied in order.chunks_by(forest => profiles[forest][..]) {
    passed += tied.size
    for forest in tied { ranks[forest] = passed }
  }

  ranks
}

// A value's depth is how many values are at least as far toward its nearer end, counting itself. So
// a lone maximum has depth 1, and a value that most forests share is deep, even if it's the least.
fn depths(column: Column) -> List<Size> {
  // Floats that aren't negative sort as their bits do.
  var order = List.filled_by(column.size, forest => (column[forest].abs().bits(), forest))
  order.sort_by_int(((bits, _)) => Int(bits))

  var found = List.filled(column.size, Size(0)), smaller = 0
  for tied in order.chunks_by(((bits, _)) => bits) {
    for (_, forest) in tied {
      found[forest] = min(smaller + tied.size, column.size - smaller)
    }

    smaller += tied.size
  }

  found
}
