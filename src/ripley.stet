// Ripley's K, for the real forest and for shuffles of its labels.
import parallel
import random
import ./census { Census, Label }
import ./pairs { Counts, Layout }

// In square meters. There's one for each forest, pair and distance, so it's kept small.
pub type K = F32 where it >= 0.0

// Two positions in the census's species. A species with itself is a pair too.
pub data Pair { a: Size, b: Size }

// K is the plot's area, times the share of a center's possible neighbors that are in its circle.
// Two species take turns as the centers. Returns none if there's no center, or no possible
// neighbor.
pub fn k_value(census: Census, counts: Counts, pair: Pair, k: Size) -> K? {
  Pair { a, b } = pair
  (stems_a, stems_b) = (census.species[a].stems, census.species[b].stems)
  (found, possible) = if a == b {
    (counts.pairs(a, a, k), counts.centers(a, k) * (stems_a - 1))
  } else {
    (
      counts.pairs(a, b, k) + counts.pairs(b, a, k),
      counts.centers(a, k) * stems_b + counts.centers(b, k) * stems_a,
    )
  }

  if possible == 0 { return none }
  K(F32(F64(found) / F64(possible) * census.plot.square_meters()))
}

// One forest's K at each distance, for a list of pairs.
pub type Curves { values: List<K>, starts: List<Size> }

// A curve stops at the first distance that has no K.
pub fn Curves.curve(self, position: Size) -> [K] {
  @values[@starts[position]..@starts[position + 1]]
}

fn Curves.new(census: Census, counts: Counts, pairs: [Pair], distances: Size) -> Curves {
  var values = List<K>(), starts: List<Size> = [0]
  values.reserve(pairs.size * distances)
  for pair in pairs {
    for k in 0..distances { values.push(k_value(census, counts, pair, k) else break) }
    starts.push(values.size)
  }

  Curves { values, starts }
}

// Returns the real forest's curves, and then each shuffle's.
pub fn measure(
  census: Census,
  layout: Layout,
  wanted: [Pair],
  shuffles: Size,
  seed: Int,
) -> List<Curves> {
  // The rarer species that no pair names are shuffled too, but share a label to save memory.
  others = wanted.map(pair => max(pair.a, pair.b) + 1).max() else 0
  labels = census.labels.map(label => min(label, Label(others)))

  parallel.filled_by(shuffles + 1, forest => {
    counts = pairs.count(layout, forest_labels(labels, seed, forest), others + 1)
    Curves.new(census, counts, wanted, layout.radii.size)
  })
}

// Forest 0 is the real one. Each of the others has its own generator, so the answer doesn't depend
// on how the work is shared among cores.
fn forest_labels(real: [Label], seed: Int, forest: Size) -> List<Label> {
  claim is_permutation(result, real)
  claim if forest == 0 { result == real }

  var labels = copy real, rng = random.stream(seed, forest)
  if forest > 0 { rng.shuffle(edit labels) }
  labels
}
