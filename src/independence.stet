// Compares each species with scatters of its stems, and each pair with shifts of their maps.
import parallel
import ./band { Band }
import ./census { Census }
import ./chance { Stems }
import ./overlay { Curve }
import ./pairs
import ./plot { Centimeters, Plot, Radii }
import ./ripley { Pair }
import ./study { Finding, Reading, Settings }

// The pairs are judged in batches, whose curves take about this many bytes.
const usual_batch_bytes = 500_000_000

// All that a finding depends on, apart from its own stems. `forests` counts the real one.
type Trial { plot: Plot, radii: Radii, forests: Size, seed: Int }

// Returns a finding for each of the judged, in order. Only tests lower `batch_bytes`.
pub fn run(
  census: Census,
  radii: Radii,
  judged: [Pair],
  settings: Settings,
  batch_bytes: Size = usual_batch_bytes,
) -> List<Finding> {
  trial = Trial { plot: census.plot, radii, forests: settings.shuffles + 1, seed: settings.seed }
  maps = maps_of(census)
  alone = judged.filter(pair => pair.a == pair.b)
  var findings = alone.map(pair => trial.judge_species(pair, maps[pair.a]))

  // A batch has the pairs between two groups of species. These are dealt out like cards, since the
  // commonest take most of the time, and would be counted again and again if they were together.
  groups = alone.size.ceil_div(trial.species_per_group(batch_bytes))
  batches = judged
    .filter(pair => pair.a != pair.b)
    .group_by(pair => pairs.pair_number(pair.a % groups, pair.b % groups))
  for _, batch in batches { findings.append(trial.judge_pairs(batch, maps)) }

  findings.sorted_by(finding => (finding.pair.a, finding.pair.b))
}

fn maps_of(census: Census) -> List<Stems> {
  var maps = List.filled(census.species.size, Stems())
  for stem, point in census.points { maps[census.labels[stem]].push(point) }
  maps
}

fn Trial.species_per_group(self, batch_bytes: Size) -> Int {
  curve_bytes = 4 * @radii.size + 48
  max((batch_bytes / (2 * @forests * curve_bytes)).isqrt(), 1)
}

fn Trial.judge_species(self, pair: Pair, stems: Stems) -> Finding {
  curves = parallel.filled_by(@forests, forest => {
    scatter = chance.scatter(@plot, stems, @seed, forest)
    overlay.curves(@plot, @radii, [scatter], [Pair { a: 0, b: 0 }])[0]
  })

  rank(pair, curves, @radii[..shortest(curves)])
}

// Each forest has all of the batch's species twice, as they stand and then as they've slid. So one
// count serves for both turns of every pair.
fn Trial.judge_pairs(self, batch: [Pair], maps: [Stems]) -> List<Finding> {
  species = Set.of(batch.map(pair => pair.a) + batch.map(pair => pair.b)).keys()
  turns = batch.map(pair => turn(species, pair.a, pair.b))
    + batch.map(pair => turn(species, pair.b, pair.a))
  standing = species.map(label => maps[label])
  forests = parallel.filled_by(@forests, forest => {
    shift = chance.shift(@plot, @seed, forest)
    slid = standing.map(stems => stems.map(stem => chance.slid(@plot, stem, shift)))
    overlay.curves(@plot, @radii, standing + slid, turns)
  })

  parallel.filled_by(batch.size, at => {
    first = forests.map(curves => curves[at])
    second = forests.map(curves => curves[batch.size + at])
    rank_both(batch[at], first, second, @radii)
  })
}

// Returns which two maps to measure when one species slides and the other stays.
fn turn(species: [Size], slides: Size, stays: Size) -> Pair {
  (some(a), some(b)) =
    (species.find(slides), species.find(stays)) else panic("a batch has its pairs' species")
  Pair { a: species.size + a, b }
}

// Returns at how many distances every forest has a center.
fn shortest(curves: [Curve]) -> Size {
  curves.map(curve => curve.size).min() else panic("there's always the real forest")
}

// Ranks the real forest, which comes first, at the first distances.
fn rank(pair: Pair, curves: [Curve], radii: [Centimeters]) -> Finding {
  columns = List.filled_by(radii.size, k => curves.map(curve => curve[k]))
  envelope = band.envelope(columns, curves.size)
  readings = List.filled_by(radii.size, k => Reading {
    distance: radii[k],
    real: curves[0][k],
    band: envelope.bands[k],
  })

  Finding { pair, readings, p_value: envelope.p_value }
}

// A pair stands out only where it does in both turns.
fn rank_both(pair: Pair, first: [Curve], second: [Curve], radii: [Centimeters]) -> Finding {
  shared = radii[..min(shortest(first), shortest(second))]
  (one, other) = (rank(pair, first, shared), rank(pair, second, shared))
  readings = List.filled_by(shared.size, k => Reading {
    ..one.readings[k],
    band: wider(one.readings[k].band, other.readings[k].band),
  })

  Finding { pair, readings, p_value: max(one.p_value, other.p_value) }
}

fn wider(one: Band, other: Band) -> Band {
  Band { low: min(one.low, other.low), high: max(one.high, other.high) }
}
