// Compares the real forest with chance, for each species and pair that has enough stems.
import parallel
import ./census { Census, Species }
import ./finding { Finding }
import ./independence
import ./model
import ./pairs { Layout, numbers }
import ./plot { Centimeters }
import ./ripley { Pair }
import ./shuffles { Forests }

// What the real forest is compared with. Independence means scatters and shifts.
pub type Against = shuffles | independence

// `shuffles` is also how many scatters and shifts there are.
pub data Settings { shuffles: Size, seed: Int, min_stems: Size, against: Against = :shuffles }

// Returns a finding for each species and pair that gets a verdict.
pub fn run(census: Census, layout: Layout, settings: Settings) -> List<Finding> {
  proved require layout.plot == census.plot, layout.points == census.points

  // A species with too few stems is in no finding, and no species or pair with enough is left out.
  claim every finding in result { is_judged(census.species, finding.pair, settings.min_stems) }
  claim every pair: Pair {
    if is_judged(census.species, pair, settings.min_stems) {
      any finding in result { finding.pair == pair }
    }
  }

  // The real curve is the census's own K, from measuring every pair of its stems.
  spec real = layout.forest(numbers(census.labels))
  claim every finding in result {
    every k, reading in finding.readings {
      layout.radii.get(k) == reading.distance
        and real.has_k(finding.pair.a, finding.pair.b, reading.distance, reading.real)
    }
  }

  judged = judged_pairs(census.species, settings.min_stems)
  if judged.is_empty() { return [] }
  if settings.against is :independence {
    findings = independence.run(census, layout.radii, judged, settings)
    prove real.trees == independence.trees_of(census)
    prove every finding in findings {
      every reading in finding.readings {
        real.has_k(finding.pair.a, finding.pair.b, reading.distance, reading.real)
      }
    } by {
      model.other_species_play_no_part(
        real, finding.pair.a, finding.pair.b, reading.distance, reading.real,
      )
    }

    return findings
  }

  forests = shuffles.measure(census, layout, judged, settings.shuffles, settings.seed)
  parallel.filled_by(judged.size, at => judge(census, judged[at], forests, layout.radii))
}

spec fn is_judged(species: [Species], pair: Pair, min_stems: Int) -> Bool {
  pair.a <= pair.b < species.size
    and species[pair.a].stems >= min_stems
    and species[pair.b].stems >= min_stems
}

fn judged_pairs(species: [Species], min_stems: Size) -> List<Pair> {
  claim every pair: Pair { result.has(pair) == is_judged(species, pair, min_stems) }

  var judged = List<Pair>()
  for a, first in species {
    if first.stems < min_stems { continue }
    for b in a..species.size {
      invariant every pair: Pair {
        judged.has(pair)
          == (is_judged(species, pair, min_stems) and (pair.a < a or (pair.a == a and pair.b < b)))
      }

      if species[b].stems >= min_stems { judged.push(Pair { a, b }) }
    }
  }

  judged
}

fn judge(census: Census, pair: Pair, forests: Forests, radii: [Centimeters]) -> Finding {
  proved require forests.trial.is_of(census),
    max(pair.a, pair.b) < forests.trial.species,
    radii == forests.trial.layout.radii
  spec real = forests.trial.layout.forest(numbers(census.labels))
  claim result.pair == pair
  claim every k, reading in result.readings {
    radii.get(k) == reading.distance and real.has_k(pair.a, pair.b, reading.distance, reading.real)
  }

  // It's ranked among the shuffles, at each distance where they all have a K.
  claim if forests.columns(census, pair) returns all { result.ranks_the_first(all, forests.size) }

  columns = forests.columns(census, pair)
  prove every k, column in columns { real.has_k(pair.a, pair.b, radii[k], column[0]) } by {
    shuffles.the_real_forest_comes_first(forests, census, pair, radii[k], column[0])
  }

  Finding.new(pair, columns, forests.size, radii)
}
