// Ripley's K, for the real forest and for shuffles of its labels.
import parallel
import random
import ./census { Census, Label }
import ./packed { Packed, Row, Totals, batch_size }
import ./pairs { Counts, Layout }

// In square meters. There's one for each forest, pair and distance, so it's kept small.
pub type K = F32 where it >= 0.0

// Two positions in the census's species. A species with itself is a pair too.
pub data Pair { a: Size, b: Size }

// K is the plot's area, times the share of a center's possible neighbors that are in its circle.
// Two species take turns as the centers. Returns none if there's no center, or no possible
// neighbor.
pub fn k_value(census: Census, counts: Counts, pair: Pair, k: Size) -> K? {
  Pair { a, b } = pair
  (per_a, per_b) = possible_neighbors(census, pair)
  possible = counts.centers(a, k) * per_a + counts.centers(b, k) * per_b
  if possible == 0 { return none }

  found = counts.pairs(a, b, k) + (if a == b { 0 } else { counts.pairs(b, a, k) })
  K(share_of(census.plot.square_meters(), found, possible))
}

// Returns how many possible neighbors a center of each species has. A species that's paired with
// itself takes only one turn.
fn possible_neighbors(census: Census, pair: Pair) -> (u32, u32) {
  (stems_a, stems_b) = (u32(census.species[pair.a].stems), u32(census.species[pair.b].stems))
  if pair.a == pair.b { (stems_a - 1, 0) } else { (stems_b, stems_a) }
}

inline fn share_of(area: F64, found: Int, possible: Int) -> F32 {
  F32(F64(found) / F64(possible) * area)
}

// The counts of the real forest, and then of each shuffle.
pub type Forests { pub readonly size: Size, distances: Size, batches: List<Batch> }

// A series has how much a count grows at each distance.
data Batch {
  centers: Packed,  // By species.
  pairs: Packed,    // By the pair's number.
}

pub fn measure(
  census: Census,
  layout: Layout,
  wanted: [Pair],
  shuffles: Size,
  seed: Int,
) -> Forests {
  // The rarer species that no pair names are shuffled too, but aren't counted.
  species = wanted.map(pair => max(pair.a, pair.b) + 1).max() else 0
  stems = pairs.stems_of(census.labels, species)
  (size, distances) = (shuffles + 1, layout.radii.size)
  cells = List.filled_by(pairs.pairs_among(species) * distances, cell => u32(cell))

  batches = parallel.filled_by(size.ceil_div(batch_size), batch => {
    first = batch * batch_size
    forests = List.filled_by(
      min(size - first, batch_size),
      at => forest_labels(census.labels, seed, first + at),
    )
    centers = forests.map(labels => center_totals(layout, labels, stems))
    pooled = parallel.map(forests, labels => pairs.count_pooled(layout, labels, 0, species))
    Batch {
      centers: Packed.new(centers, cells[..species * distances], distances),
      pairs: Packed.new(pooled, cells, distances),
    }
  })

  Forests { size, distances, batches }
}

fn center_totals(layout: Layout, labels: [Label], stems: [Int]) -> Totals {
  centers = pairs.count_centers(layout, labels, stems)
  var totals = Totals.new(centers.size)
  for cell, count in centers {
    totals.add(cell, if cell % layout.radii.size == 0 { count } else { count - centers[cell - 1] })
  }

  totals
}

// Returns every forest's K at each distance, up to the first where some forest has none.
pub fn Forests.columns(self, census: Census, pair: Pair) -> List<List<K>> {
  (per_a, per_b) = possible_neighbors(census, pair)
  area = census.plot.square_meters()
  blank = List.filled(@distances, [0; batch_size])
  var found = copy blank, centers_a = copy blank, centers_b = copy blank
  var columns = List.filled(@distances, List<K>())
  for edit column in columns { column.reserve(@batches.size * batch_size) }

  for batch in @batches {
    batch.pairs.running_sums(pairs.pair_number(pair.a, pair.b), edit found)
    batch.centers.running_sums(pair.a, edit centers_a)
    batch.centers.running_sums(pair.b, edit centers_b)
    for k in 0..columns.size {
      if not add_ks(found[k], centers_a[k], per_a, centers_b[k], per_b, area, edit columns[k]) {
        columns.truncate(k)
        break
      }
    }
  }

  for edit column in columns { column.truncate(@size) }
  columns
}

// Returns false, and adds nothing, if some forest has no K.
simd fn add_ks(
  found: Row,
  centers_a: Row,
  per_a: u32,
  centers_b: Row,
  per_b: u32,
  area: F64,
  edit column: List<K>,
) -> Bool {
  var possible = [0; batch_size], ks: [K; batch_size] = [0.0; batch_size], least = 1
  for lane in 0..batch_size {
    possible[lane] = Int(u32(centers_a[lane])) * per_a + Int(u32(centers_b[lane])) * per_b
    least = min(least, possible[lane])
  }

  if least == 0 { return false }
  for lane in 0..batch_size { ks[lane] = share_of(area, found[lane], possible[lane]) }
  column.extend(ks)
  true
}

// Forest 0 is the real one. Each of the others has its own generator, so the answer doesn't depend
// on how the work is shared among cores.
fn forest_labels(real: [Label], seed: Int, forest: Size) -> List<Label> {
  claim is_permutation(result, real)
  claim if forest == 0 { result == real }

  var labels = copy real, rng = random.stream(seed, forest)
  if forest > 0 { rng.shuffle(edit labels) }
  labels
}
