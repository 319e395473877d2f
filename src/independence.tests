import random
import ./band { Side }
import ./pairs { Layout }
import ./plain
import ./plot { Point, in_meters }
import ./ripley { K }
import ./study { Settings }

const field = Plot { width: 4000, height: 3000 }

fn census_of(named: [(Text, Stems)]) -> Census {
  rows = named.flat_map(((name, stems)) => {
    stems.map(stem => "{name},{in_meters(stem.x)},{in_meters(stem.y)}\n")
  })

  census.parse("species,x,y\n" + rows.join(""), field)
}

fn study_of(stand: Census, radii: Radii, seed: Int) -> List<Finding> {
  settings = Settings { other_forests: 39, seed, min_stems: 2, against: :independence }
  study.run(stand, Layout.new(field, stand.points, radii), settings)
}

// Returns stems in a square of this size, which is anywhere and may wrap around the edges.
fn clump(stems: Size, size: Int, edit rng: random.Rng) -> Stems {
  (x, y) = (rng.below(4001), rng.below(3001))
  List.filled_by(stems, _ => Point {
    x: (x + rng.below(size)) % 4001,
    y: (y + rng.below(size)) % 3001,
  })
}

// These are small, so that they often lose their centers, and often tie for their place in the
// census.
fn some_species(names: Str, edit rng: random.Rng) -> List<(Text, Stems)> {
  names.words().map(name => (Text(name), clump(rng.between(4, 6), rng.between(1, 3000), edit rng)))
}

const near_and_far: Radii = [5, 20, 60, 200, 500, 900]

// Returns every forest's curve, for a species' scatters or for each of a pair's turns.
fn plain_turns(maps: [Stems], seed: Int) -> List<List<List<F32>>> {
  List.filled_by(maps.size, moving => List.filled_by(40, forest => {
    var moved = copy maps
    shift = chance.shift(field, seed, forest)
    moved[moving] = if maps.size == 1 {
      chance.scatter(field, maps[0], seed, forest)
    } else {
      maps[moving].map(stem => Point { x: (stem.x + shift.x) % 4001, y: (stem.y + shift.y) % 3001 })
    }

    plain.curve(field, moved, near_and_far)
  }))
}

test "each finding is what the plain version gives for just its own stems" (seed: u32) {
  var rng = random.new(seed)
  named = some_species("ash elm oak", edit rng)
  (stand, maps) = (census_of(named), Map.of_pairs(named))
  findings = study_of(stand, near_and_far, seed)
  expect findings.map(finding => (finding.pair.a, finding.pair.b))
    == [(0, 0), (0, 1), (0, 2), (1, 1), (1, 2), (2, 2)]

  for finding in findings {
    labels = Set.of([finding.pair.a, finding.pair.b]).keys()
    own = labels.filter_map(label => maps.get(stand.species[label].name))
    turns = plain_turns(own, seed)
    distances = [0, 1, 2, 3, 4, 5].filter(k => turns.flatten().all(curve => k < curve.size))
    envelopes = turns.map(curves => {
      band.envelope(distances.map(k => curves.map(curve => K(curve[k]))), 40)
    })

    expect finding.p_value == envelopes.map(each => each.p_value).max_by(p => p)
    expect finding.readings.size == distances.size
    for k, reading in finding.readings {
      expect reading.distance == near_and_far[k] and reading.real == turns[0][0][k]
      expect reading.band.low == envelopes.map(each => each.bands[k].low).min_by(low => low)
      expect reading.band.high == envelopes.map(each => each.bands[k].high).max_by(high => high)
    }
  }
}

fn verdict_on(stand: Census, findings: [Finding], names: [Text]) -> (List<Reading>, F64) {
  finding = findings.first_where(each => {
    Set.of([stand.species[each.pair.a].name, stand.species[each.pair.b].name]) == Set.of(names)
  }) else panic("they're judged")

  (finding.readings, finding.p_value)
}

test "other species, names and the order of the rows change no finding" (seed: u32) {
  var rng = random.new(seed)
  (ash, oak) = (clump(5, 2000, edit rng), clump(5, 1000, edit rng))
  before = census_of([("ash", ash), ("oak", oak)])
  after = census_of(some_species("alder pine", edit rng) + [("oak", oak.reversed()), ("yew", ash)])
  (was, now) = (study_of(before, near_and_far, seed), study_of(after, near_and_far, seed))
  expect verdict_on(before, was, ["oak"]) == verdict_on(after, now, ["oak"])
  expect verdict_on(before, was, ["ash"]) == verdict_on(after, now, ["yew"])
  expect verdict_on(before, was, ["ash", "oak"]) == verdict_on(after, now, ["oak", "yew"])
}

test "the size of the batches changes no finding" {
  var rng = random.new(1)
  stand = census_of(some_species("a b c d e f g", edit rng))
  whole = study_of(stand, near_and_far, 1)
  judged = whole.map(finding => finding.pair)
  expect run(stand, near_and_far, judged, 39, 1, each(0, 30_000, 100_000)) == whole
}

fn sides(finding: Finding) -> List<Side> { finding.readings.map(reading => reading.side()) }

test "a species on the edge doesn't make a scattered one cluster" {
  var rng = random.new(1)
  sumac = List.filled_by(100, stem => Point { x: 10, y: 30 * stem })
  stand = census_of([("maple", clump(200, 1 << 40, edit rng)), ("sumac", sumac)])
  expect sides(study_of(stand, [200, 400, 600], 1)[0]) == [:within, :within, :within]
}

test "luck seldom stands out, for a scattered species or for a pair that's clumped" {
  set_time_limit(120s)
  var rng = random.new(1), species = 0, couples = 0
  for trial in 0..400 {
    scattered = census_of([("oak", clump(30, 1 << 40, edit rng))])
    species += Int(study_of(scattered, [600], trial)[0].stands_out())

    clumps = List.filled_by(8, _ => clump(4, 200, edit rng))
    clumped = census_of([("ash", clumps[..4].flatten()), ("oak", clumps[4..].flatten())])
    couples += Int(study_of(clumped, [600], trial)[1].stands_out())
  }

  // At most 20 of each are expected, give or take 4. Ties and a pair's two turns make it fewer.
  expect 8 <= species <= 28
  expect couples <= 20
}
