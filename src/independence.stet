// Compares each species with scatters of its stems, and each pair with shifts of their maps.
part proofs/independence

import parallel
import ./band { Band }
import ./census { Census }
import ./chance { Stems }
import ./finding { Finding, Reading }
import ./model { Forest, Maps, Tree, map_of }
import ./overlay { Curve, is_curve, own_maps }
import ./pairs
import ./plot { Centimeters, Plot, Point, Radii }
import ./ripley { K, Pair }

// The pairs are judged in batches, whose curves take about this many bytes.
const usual_batch_bytes = 500_000_000

// All that a finding depends on, apart from its own stems. `forests` counts the real one.
type Setup { plot: Plot, radii: Radii, forests: Size, seed: Int }

fn Setup.new(plot: Plot, radii: Radii, other_forests: Size, seed: Int) -> Setup {
  Setup { plot, radii, forests: other_forests + 1, seed }
}

// Returns a finding for each of the judged, in order. Only tests lower `batch_bytes`.
pub fn run(
  census: Census,
  radii: Radii,
  judged: [Pair],
  other_forests: Size,
  seed: Int,
  batch_bytes: Size = usual_batch_bytes,
) -> List<Finding> {
  proved require every pair in judged { max(pair.a, pair.b) < census.species.size }
  claim every finding in result { judged.has(finding.pair) }
  claim every pair in judged {
    any finding in result { finding.pair == pair }
  }

  // Each goes only by its own stems, the plot, the distances, N and the seed.
  spec real = Forest { plot: census.plot, trees: trees_of(census) }
  claim every finding in result {
    Setup.new(census.plot, radii, other_forests, seed)
        .is_finding(finding, real.maps(finding.pair.a, finding.pair.b))
      and is_real(finding, real.maps(finding.pair.a, finding.pair.b), radii)
  }

  claim every finding in result { finding.has_ks_of(real, radii) } by {
    own_maps_give_the_real_ks(finding, real, radii)
  }

  setup = Setup.new(census.plot, radii, other_forests, seed)
  maps = maps_of(census)
  alone = judged.filter(pair => pair.a == pair.b)
  var findings = alone.map(pair => setup.judge_species(pair, maps[pair.a]))
  groups = alone.size.ceil_div(setup.species_per_group(batch_bytes))
  batches = batches_of(judged.filter(pair => pair.a != pair.b), groups)
  for at, batch in batches {
    invariant every finding in findings { judged.has(finding.pair) and setup.is_own(finding, maps) }
    invariant every pair in judged {
      if pair.a == pair.b or batches[..at].any(done => done.has(pair)) {
        any finding in findings { finding.pair == pair }
      }
    }

    if not batch.is_empty() { findings.append(setup.judge_pairs(batch, maps)) }
  }

  in_order(findings)
}

// A batch has the pairs between two groups of species. These are dealt out like cards, since the
// commonest take most of the time, and would be counted again and again if they were together.
fn batches_of(all: [Pair], groups: Size) -> List<List<Pair>> {
  claim every batch in result {
    every pair in batch { all.has(pair) }
  }

  claim every pair in all { result.any(batch => batch.has(pair)) }

  var batches = List.filled(pairs.pairs_among(groups), List<Pair>())
  for pair in all { batches[batch_number(pair, groups)].push(pair) }

  batches
}

fn batch_number(pair: Pair, groups: Size) -> Size {
  pairs.pair_number(pair.a % groups, pair.b % groups)
}

fn in_order(findings: [Finding]) -> List<Finding> {
  claim every finding in result {
    any each in findings { identical(each, finding) }
  }

  claim every finding in findings {
    any each in result { identical(each, finding) }
  }

  findings.sorted_by(finding => (finding.pair.a, finding.pair.b))
}

fn maps_of(census: Census) -> List<Stems> {
  claim result.size == census.species.size
  claim every label, stems in result {
    stems == map_of(trees_of(census), label) and census.plot.holds_all(stems)
  }

  spec trees = trees_of(census)
  var maps = List.filled(census.species.size, Stems())
  for stem, point in census.points {
    invariant every label, stems in maps {
      stems == map_of(trees[..stem], label) and census.plot.holds_all(stems)
    }

    maps[census.labels[stem]].push(point)
  }

  maps
}

fn Setup.species_per_group(self, batch_bytes: Size) -> Int {
  curve_bytes = 4 * @radii.size + 48
  max((batch_bytes / (2 * @forests * curve_bytes)).isqrt(), 1)
}

fn Setup.judge_species(self, pair: Pair, stems: Stems) -> Finding {
  proved require @plot.holds_all(stems)
  spec own = Maps { plot: @plot, a: stems, b: stems, is_one_species: true }
  claim result.pair == pair, @is_finding(result, own), is_real(result, own, @radii)

  curves = parallel.filled_by(@forests, forest => @measure_scatter(stems, forest))
  finding = rank(pair, curves, @radii[..shortest(curves)])
  prove @are_scatters(curves, stems) and is_ranking(finding, curves, @radii)
  finding
}

fn Setup.measure_scatter(self, stems: Stems, forest: Size) -> Curve {
  proved require @plot.holds_all(stems), forest < @forests
  claim @is_scatter(result, stems, forest)

  scatter = chance.scatter(@plot, stems, @seed, forest)
  overlay.curves(@plot, @radii, [scatter], [Pair { a: 0, b: 0 }])[0]
}

fn Setup.judge_pairs(self, batch: [Pair], maps: [Stems]) -> List<Finding> {
  proved require every stems in maps { @plot.holds_all(stems) }
  proved require every pair in batch { pair.a != pair.b }
  claim result.size == batch.size
  claim every at, finding in result { finding.pair == batch[at] and @is_own(finding, maps) }

  species = Set.of(batch.map(pair => pair.a) + batch.map(pair => pair.b)).keys()
  standing = species.map(label => maps[label])
  places = batch.map(pair => Pair { a: place_of(species, pair.a), b: place_of(species, pair.b) })
  turns = places + places.map(pair => Pair { a: pair.b, b: pair.a })
  forests = parallel.filled_by(@forests, forest => @measure_shift(standing, turns, forest))
  parallel.filled_by(batch.size, at => {
    first = forests.map(curves => curves[at])
    second = forests.map(curves => curves[batch.size + at])
    spec own = own_maps(@plot, maps, batch[at])
    prove standing[turns[at].a] == own.a and standing[turns[at].b] == own.b
    prove standing[turns[batch.size + at].a] == own.b
      and standing[turns[batch.size + at].b] == own.a
    prove @are_shifts(first, own.a, own.b) and @are_shifts(second, own.b, own.a)
    finding = rank_both(batch[at], first, second, @radii)
    proof both_turns_make_a_finding(self, finding, own, first, second)
    finding
  })
}

fn place_of(species: [Size], label: Size) -> Size {
  claim species.get(result) == label

  species.find(label) else panic("a batch has its pairs' species")
}

// Returns a curve for each turn, in which map `a` slides and map `b` stays. Every map is laid on
// the plot twice, as it stands and as it has slid, so that one count serves for all the turns.
fn Setup.measure_shift(self, maps: [Stems], turns: [Pair], forest: Size) -> List<Curve> {
  proved require forest < @forests, every stems in maps { @plot.holds_all(stems) }
  proved require every turn in turns { max(turn.a, turn.b) < maps.size }
  claim result.size == turns.size
  claim every at, turn in turns { @is_shift(result[at], maps[turn.a], maps[turn.b], forest) }

  shift = chance.shift(@plot, @seed, forest)
  slid = maps.map(stems => stems.map(stem => chance.slid(@plot, stem, shift)))
  wanted = turns.map(turn => Pair { a: turn.a, b: maps.size + turn.b })
  overlay.curves(@plot, @radii, slid + maps, wanted)
}

// Returns at how many distances every forest has a center.
fn shortest(curves: [Curve]) -> Size {
  claim is_shortest(curves, result)

  curves.map(curve => curve.size).min() else panic("there's always the real forest")
}

// Ranks the real forest, which comes first, at the first distances.
fn rank(pair: Pair, curves: [Curve], radii: [Centimeters]) -> Finding {
  proved require every curve in curves { curve.size >= radii.size }
  claim result.pair == pair, result.readings.size == radii.size, ranks(result, curves, radii)
  claim every k, reading in result.readings { identical(reading.real, curves[0][k]) }

  columns = List.filled_by(radii.size, k => curves.map(curve => curve[k]))
  prove identical(columns, columns_of(curves, radii.size))
  Finding.new(pair, columns, curves.size, radii)
}

// A pair stands out only where it does in both turns.
fn rank_both(pair: Pair, first: [Curve], second: [Curve], radii: [Centimeters]) -> Finding {
  claim result.pair == pair, is_ranking_of_both(result, first, second, radii)
  claim every k, reading in result.readings {
    radii.get(k) == reading.distance and identical(reading.real, first[0][k])
  }

  shared = radii[..min(shortest(first), shortest(second))]
  (one, other) = (rank(pair, first, shared), rank(pair, second, shared))
  readings = List.filled_by(shared.size, k => Reading {
    ..one.readings[k],
    band: wider(one.readings[k].band, other.readings[k].band),
  })

  both = Finding { pair, readings, p_value: max(one.p_value, other.p_value) }
  prove ranks(one, first, radii) and ranks(other, second, radii) and is_join(both, one, other)
  both
}

fn wider(one: Band, other: Band) -> Band {
  // Neither turn can make a pair stand out by itself.
  claim every value: K {
    if result.side(value) != :within { one.side(value) != :within and other.side(value) != :within }
  }

  Band { low: min(one.low, other.low), high: max(one.high, other.high) }
}
