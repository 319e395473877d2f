// Compares the real forest with chance, for each species and pair that has enough stems.
import ./census { Census, Species }
import ./finding { Finding }
import ./independence
import ./pairs { Layout, numbers }
import ./ripley { Pair }
import ./shuffles

// What the real forest is compared with. Independence means scatters and shifts.
pub type Against = shuffles | independence

// `other_forests` is how many shuffles there are, or how many scatters and how many shifts.
pub data Settings { other_forests: Size, seed: Int, min_stems: Size, against: Against = :shuffles }

// Returns a finding for each species and pair that gets a verdict.
pub fn run(census: Census, layout: Layout, settings: Settings) -> List<Finding> {
  proved require layout.plot == census.plot, layout.points == census.points

  // A species with too few stems is in no finding, and no species or pair with enough is left out.
  claim every finding in result { is_judged(census.species, finding.pair, settings.min_stems) }
  claim every pair: Pair {
    if is_judged(census.species, pair, settings.min_stems) {
      any finding in result { finding.pair == pair }
    }
  }

  // The real curve is the census's own K, from measuring every pair of its stems.
  spec real = layout.forest(numbers(census.labels))
  claim every finding in result {
    every k, reading in finding.readings {
      layout.radii.get(k) == reading.distance
        and real.has_k(finding.pair.a, finding.pair.b, reading.distance, reading.real)
    }
  }

  judged = judged_pairs(census.species, settings.min_stems)
  if judged.is_empty() { return [] }

  prove real.trees == independence.trees_of(census)
  match settings.against {
    :shuffles => shuffles.run(census, layout, judged, settings.other_forests, settings.seed)
    :independence =>
      independence.run(census, layout.radii, judged, settings.other_forests, settings.seed)
  }
}

spec fn is_judged(species: [Species], pair: Pair, min_stems: Int) -> Bool {
  pair.a <= pair.b < species.size
    and species[pair.a].stems >= min_stems
    and species[pair.b].stems >= min_stems
}

fn judged_pairs(species: [Species], min_stems: Size) -> List<Pair> {
  claim every pair: Pair { result.has(pair) == is_judged(species, pair, min_stems) }

  var judged = List<Pair>()
  for a, first in species {
    if first.stems < min_stems { continue }
    for b in a..species.size {
      invariant every pair: Pair {
        judged.has(pair)
          == (is_judged(species, pair, min_stems) and (pair.a < a or (pair.a == a and pair.b < b)))
      }

      if species[b].stems >= min_stems { judged.push(Pair { a, b }) }
    }
  }

  judged
}
