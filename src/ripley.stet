// Works out Ripley's K from a forest's counts.
import ./census { Census }
import ./model { is_share }
import ./pairs { Counts, Layout, numbers }
import ./plot { Plot }

// In square meters.
pub type K = F32 where it >= 0.0

// Two positions in the census's species. A species with itself is a pair too.
pub data Pair { a: Size, b: Size }

pub fn k_value(census: Census, counts: Counts, pair: Pair, k: Size) -> K? {
  k_in(census.plot, stems_in(census, pair), counts, pair, k)
}

// K is the plot's area, times the share of a center's possible neighbors that are in its circle.
// Two species take turns as the centers. `stems` says how many each has. Returns none if there's no
// center, or no possible neighbor.
pub fn k_in(plot: Plot, stems: (Size, Size), counts: Counts, pair: Pair, k: Size) -> K? {
  Pair { a, b } = pair
  (per_a, per_b) = possible_neighbors(stems, pair)
  possible = counts.centers(a, k) * per_a + counts.centers(b, k) * per_b
  if possible == 0 { return none }

  found = counts.pairs(a, b, k) + (if a == b { 0 } else { counts.pairs(b, a, k) })
  K(share_of(plot.square_meters(), found, possible))
}

// So the K in the CSV is the definition's too, even for a species that's too rare for a verdict.
pub proof fn the_saved_k_is_plain(census: Census, layout: Layout, pair: Pair, k: Size) {
  require layout.plot == census.plot, layout.points == census.points
  require max(pair.a, pair.b) < census.species.size, k < layout.radii.size

  spec (real, radius) = (layout.forest(numbers(census.labels)), layout.radii[k])
  claim if pairs.count(layout, census.labels, census.species.size) returns counts {
    if k_value(census, counts, pair, k) returns saved {
      if saved is some(value) {
        real.has_k(pair.a, pair.b, radius, value)
      } else {
        real.possible(pair.a, pair.b, radius) == 0
      }
    }
  }

  trees_have_their_labels(layout, numbers(census.labels), pair.a)
  prove real.stems(pair.a) == census.species[pair.a].stems
  prove real.stems(pair.b) == census.species[pair.b].stems
}

pub fn stems_in(census: Census, pair: Pair) -> (Size, Size) {
  (census.species[pair.a].stems, census.species[pair.b].stems)
}

// Returns how many possible neighbors a center of each species has. A species that's paired with
// itself takes only one turn.
pub fn possible_neighbors(stems: (Size, Size), pair: Pair) -> (u32, u32) {
  (stems_a, stems_b) = (u32(stems.0), u32(stems.1))
  if pair.a == pair.b { (stems_a - 1, 0) } else { (stems_b, stems_a) }
}

pub inline fn share_of(area: F64, found: Int, possible: Int) -> F32 {
  claim possible <= 0 or is_share(area, found, possible, result)

  F32(F64(found) / F64(possible) * area)
}

pub proof fn trees_have_their_labels(layout: Layout, labels: [Int], species: Int) {
  require labels.size == layout.points.size
  claim layout.forest(labels).stems(species) == labels.count(label => label == species)
}
