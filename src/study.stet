// Compares the real forest with its shuffles, for each species and pair that has enough stems.
import parallel
import ./band { Band, Side }
import ./census { Census, Species }
import ./pairs { Layout }
import ./plot { Centimeters }
import ./ripley { Curves, K, Pair }

pub data Settings { shuffles: Size, seed: Int, min_stems: Size }

// The real K at one distance, and what the shuffles gave there.
pub data Reading { distance: Centimeters, real: K, band: Band }

pub fn Reading.side(self) -> Side { @band.side(@real) }

pub data Finding {
  pair: Pair,
  // These stop at the first distance where the real forest or a shuffle has no center.
  readings: List<Reading>,
  p_value: F64,
}

pub fn Finding.stands_out(self) -> Bool { @readings.any(reading => reading.side() != :within) }

// Returns a finding for each species and pair that gets a verdict.
pub fn run(census: Census, layout: Layout, settings: Settings) -> List<Finding> {
  // A species with too few stems is in no finding.
  claim every finding in result {
    has_enough(census.species, finding.pair.a, settings.min_stems)
      and has_enough(census.species, finding.pair.b, settings.min_stems)
  }

  judged = judged_pairs(census.species, settings.min_stems)
  if judged.is_empty() { return [] }

  forests = ripley.measure(census, layout, judged, settings.shuffles, settings.seed)
  parallel.filled_by(judged.size, at => judge(judged[at], forests, at, layout.radii))
}

spec fn has_enough(species: [Species], position: Int, min_stems: Int) -> Bool {
  0 <= position < species.size and species[position].stems >= min_stems
}

fn judged_pairs(species: [Species], min_stems: Size) -> List<Pair> {
  var judged = List<Pair>()
  for a, first in species {
    if first.stems < min_stems { continue }
    for b in a..species.size {
      if species[b].stems >= min_stems { judged.push(Pair { a, b }) }
    }
  }

  judged
}

fn judge(pair: Pair, forests: [Curves], position: Size, radii: [Centimeters]) -> Finding {
  curves = forests.map(forest => forest.curve(position))
  distances = curves.map(curve => curve.size).min() else panic("the real forest is always there")
  columns = List.filled_by(distances, k => curves.map(curve => curve[k]))
  envelope = band.envelope(columns, forests.size)
  readings = List.filled_by(distances, k => Reading {
    distance: radii[k],
    real: curves[0][k],
    band: envelope.bands[k],
  })

  Finding { pair, readings, p_value: envelope.p_value }
}
