// Ripley's K, for the real forest and for shuffles of its labels.
import parallel
import random
import ./census { AnyLabel, Census }
import ./common
import ./neighbors { Lists }
import ./packed { Packed, Row, Totals, batch_size }
import ./pairs { Counts, Layout }

// This many forests share the making of the neighbor lists, and have their labels kept meanwhile.
const forests_per_round = 32 * batch_size

// In square meters.
pub type K = F32 where it >= 0.0

// Two positions in the census's species. A species with itself is a pair too.
pub data Pair { a: Size, b: Size }

// K is the plot's area, times the share of a center's possible neighbors that are in its circle.
// Two species take turns as the centers. Returns none if there's no center, or no possible
// neighbor.
pub fn k_value(census: Census, counts: Counts, pair: Pair, k: Size) -> K? {
  Pair { a, b } = pair
  (per_a, per_b) = possible_neighbors(census, pair)
  possible = counts.centers(a, k) * per_a + counts.centers(b, k) * per_b
  if possible == 0 { return none }

  found = counts.pairs(a, b, k) + (if a == b { 0 } else { counts.pairs(b, a, k) })
  K(share_of(census.plot.square_meters(), found, possible))
}

// Returns how many possible neighbors a center of each species has. A species that's paired with
// itself takes only one turn.
fn possible_neighbors(census: Census, pair: Pair) -> (u32, u32) {
  (stems_a, stems_b) = (u32(census.species[pair.a].stems), u32(census.species[pair.b].stems))
  if pair.a == pair.b { (stems_a - 1, 0) } else { (stems_b, stems_a) }
}

inline fn share_of(area: F64, found: Int, possible: Int) -> F32 {
  F32(F64(found) / F64(possible) * area)
}

// The counts of the real forest, and then of each shuffle. Each list has an item for each batch,
// and a packed series has how much a pair's count grows at each distance.
pub type Forests {
  pub readonly size: Size,
  distances: Size,
  centers: List<List<Centers>> = [],  // By species, and then by distance.
  common: List<Packed> = [],  // By a species, and then by a common one that's no later.
  rare: List<Packed> = [],  // The pairs of the other species, by their number among those.
}

// Each forest's count of one species' centers, at one distance.
type Centers = [u32; batch_size]

pub fn measure(
  census: Census,
  layout: Layout,
  wanted: [Pair],
  shuffles: Size,
  seed: Int,
) -> Forests {
  // The rarer species that no pair names are shuffled too, but aren't counted.
  species = wanted.map(pair => max(pair.a, pair.b) + 1).max() else 0
  stems = pairs.stems_of(census.labels, species)
  labels = census.labels.map(label => u16(min(Int(label), species)))

  size = shuffles + 1
  var forests = Forests { size, distances: layout.radii.size }
  for first in 0..size by forests_per_round {
    round = Round { layout, stems, seed, first, size: min(size - first, forests_per_round) }
    if species <= u8.max_value() {
      round.count(labels.map(label => u8(label)), edit forests)
    } else {
      round.count(labels, edit forests)
    }
  }

  forests
}

// Forests that are counted together. `stems` has the size of each species that's wanted.
type Round { layout: read Layout, stems: [Int], seed: Int, first: Size, size: Size }

// A batch whose common species are being counted.
data Draft<L> { forests: List<List<L>>, totals: List<Totals> }

fn Round.count<L: AnyLabel + Plain + Equal>(self, real: [L], edit forests: Forests) {
  var drafts = parallel.filled_by(@size.ceil_div(batch_size), batch => {
    first = batch * batch_size
    size = min(@size - first, batch_size)
    Draft {
      forests: List.filled_by(size, at => forest_labels(real, @seed, @first + first + at)),
      totals: List.filled_by(size, _ => common.new_totals(@stems.size, @layout.radii.size)),
    }
  })

  // Each block is listed while the one before is counted, so that no core waits between the two.
  blocks = neighbors.blocks(@layout)
  var next: Lists? = Lists.new(@layout, blocks[0]), listed = 1
  while next.take() is some(lists) {
    (_, next) = parallel.both_complete(
      () => drafts.parallel_each((_, edit draft) => {
        common.count(lists, draft.forests, @stems, edit draft.totals)
      }),
      () => blocks.get(listed).map(block => Lists.new(@layout, block)),
    )
    listed += 1
  }

  // The totals and then the labels are freed as they're finished with, to make room for the rest.
  cells = common_cells(@stems.size, @layout.radii.size)
  bounds = List.filled_by(drafts.size + 1, at => at)
  commons = parallel.map_parts(edit drafts, bounds, (_, edit one) => {
    Packed.new(replace(edit one[0].totals, []), cells, @layout.radii.size)
  })

  rests = parallel.map_parts(edit drafts, bounds, (_, edit one) => {
    labels = replace(edit one[0].forests, [])
    (@count_centers(labels), @count_rare(labels))
  })

  forests.common.append(commons)
  for (centers, rare) in take rests {
    forests.centers.push(centers)
    forests.rare.push(rare)
  }
}

fn common_cells(species: Size, distances: Size) -> List<u32> {
  var cells = List<u32>()
  for b in 0..species {
    for a in 0..min(b + 1, common.species_limit) {
      for k in 0..distances { cells.push(u32(common.cell(species, a, b, k))) }
    }
  }

  cells
}

fn Round.count_centers<L: AnyLabel + Plain>(self, forests: [List<L>]) -> List<Centers> {
  var centers = List.filled(@stems.size * @layout.radii.size, [u32(0); batch_size])
  for lane in 0..batch_size {
    labels = forests[packed.lane_forest(lane, forests.size)]
    for cell, count in pairs.count_centers(@layout, labels, @stems) {
      centers[cell][lane] = u32(count)
    }
  }

  centers
}

fn Round.count_rare<L: AnyLabel + Plain>(self, forests: [List<L>]) -> Packed {
  (first, distances) = (common.species_limit, @layout.radii.size)
  species = max(@stems.size - first, 0)
  totals = parallel.map(forests, labels => pairs.count_pooled(@layout, labels, first, species))
  cells = List.filled_by(pairs.pairs_among(species) * distances, cell => u32(cell))
  Packed.new(totals, cells, distances)
}

// Sets `found` to a pair's pooled counts at each distance.
fn Forests.read_pair(self, batch: Size, pair: Pair, edit found: [Row]) {
  (a, b, limit) = (min(pair.a, pair.b), max(pair.a, pair.b), common.species_limit)
  if a >= limit {
    return @rare[batch].running_sums(pairs.pair_number(a - limit, b - limit), edit found)
  }

  @common[batch].running_sums(
    pairs.pair_number(a, b) - pairs.pairs_among(max(b - limit, 0)),
    edit found,
  )
  if a == b {
    for edit row in found {
      for edit count in row { count /= 2 }
    }
  }
}

// Returns every forest's K at each distance, up to the first where some forest has none.
pub fn Forests.columns(self, census: Census, pair: Pair) -> List<List<K>> {
  (per_a, per_b) = possible_neighbors(census, pair)
  area = census.plot.square_meters()
  var found = List.filled(@distances, [0; batch_size])
  var columns = List.filled(@distances, List<K>())
  for edit column in columns { column.reserve(@centers.size * batch_size) }

  for batch, centers in @centers {
    @read_pair(batch, pair, edit found)
    centers_a = centers.chunk(pair.a, @distances)
    centers_b = centers.chunk(pair.b, @distances)
    for k in 0..columns.size {
      if not add_ks(found[k], centers_a[k], per_a, centers_b[k], per_b, area, edit columns[k]) {
        columns.truncate(k)
        break
      }
    }
  }

  for edit column in columns { column.truncate(@size) }
  columns
}

// Returns false, and adds nothing, if some forest has no K.
simd fn add_ks(
  found: Row,
  centers_a: Centers,
  per_a: u32,
  centers_b: Centers,
  per_b: u32,
  area: F64,
  edit column: List<K>,
) -> Bool {
  var possible = [0; batch_size], ks: [K; batch_size] = [0.0; batch_size], least = 1
  for lane in 0..batch_size {
    possible[lane] = Int(centers_a[lane]) * per_a + Int(centers_b[lane]) * per_b
    least = min(least, possible[lane])
  }

  if least == 0 { return false }
  for lane in 0..batch_size { ks[lane] = share_of(area, found[lane], possible[lane]) }
  column.extend(ks)
  true
}

// Forest 0 is the real one. Each of the others has its own generator, so the answer doesn't depend
// on how the work is shared among cores.
fn forest_labels<L: Plain + Equal>(real: [L], seed: Int, forest: Size) -> List<L> {
  claim is_permutation(result, real)
  claim if forest == 0 { result == real }

  var labels = copy real, rng = random.stream(seed, forest)
  if forest > 0 { rng.shuffle(edit labels) }
  labels
}
