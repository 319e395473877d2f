import ./census { Label }
import ./plain
import ./plot { Plot, Point, Radii }

const square = Plot { width: 1000, height: 1000 }

test "the real forest's K is as worked out by hand" {
  stand =
    census.parse("species,x,y\noak,5,5\noak,5,6\noak,1,5\npine,6,5\npine,0,0\nash,9,9", square)
  layout = Layout.new(square, stand.points, [100, 400, 500])
  wanted = [Pair { a: 0, b: 0 }, Pair { a: 0, b: 1 }, Pair { a: 1, b: 1 }, Pair { a: 2, b: 2 }]
  real = measure(stand, layout, wanted, 0, 1)
  curves = wanted.map(pair => real.columns(stand, pair).flatten())

  // Within 1 m, three centers have 2 of their 6 possible neighbors, in 100 square meters.
  expect curves[0].map(k => k.to_fixed(2)) == ["33.33", "75.00", "100.00"]
  expect curves[1].map(k => k.to_fixed(2)) == ["22.22", "57.14", "50.00"]

  // No pine is 5 m from every edge, and a single ash has no possible neighbor.
  expect curves[2] == [0.0, 0.0]
  expect curves[3].is_empty()
}

fn plain_k(stand: Census, labels: [Label], pair: Pair, radius: Int) -> F32? {
  var found = 0, possible = 0
  for (center, neighbor) in [(pair.a, pair.b), (pair.b, pair.a)] {
    centers = plain.centers(stand.plot, stand.points, labels, center, radius)
    found += plain.pairs(stand.points, labels, centers, neighbor, radius)
    possible += plain.pairs(stand.points, labels, centers, neighbor, 1_000_000)
  }

  area = F64(stand.plot.width * stand.plot.height / 10_000)
  if possible == 0 { none } else { F32(F64(found) / F64(possible) * area) }
}

fn expect_plain_columns(species: Size, stems: Size, wanted: [Pair], shuffles: Size, seed: u32) {
  var rng = random.new(seed), text = "species,x,y\n"
  for stem in 0..stems {
    text.add("s{stem % species},{rng.below(11)},{rng.below(11)}\n")
  }

  stand = census.parse(text, square)
  radii: Radii = [100, 300, 400]
  forests = measure(stand, Layout.new(square, stand.points, radii), wanted, shuffles, seed)

  expect forests.size == shuffles + 1
  labelings = List.filled_by(forests.size, forest => forest_labels(stand.labels, seed, forest))
  for pair in wanted {
    expected = radii
      .map(radius => labelings.filter_map(labels => plain_k(stand, labels, pair, radius)))
      .filter(column => column.size == forests.size)
    expect forests.columns(stand, pair).map(column => column.map(k => F32(k))) == expected
  }
}

fn pairs_of(species: [Size]) -> List<Pair> {
  species.flat_map(b => species.filter(a => a <= b).map(a => Pair { a, b }))
}

test "each forest's curves are the plain version's, across batches" (seed: u32) {
  expect_plain_columns(4, 24, pairs_of([0, 1]), 34, seed)
}

test "the curves of common and rare species alike are the plain version's" (seed: u32) {
  expect_plain_columns(20, 240, pairs_of([0, 15, 16, 18]), 2, seed)
}

test "the curves of the forests in a second round are the plain version's" {
  expect_plain_columns(2, 40, pairs_of([0, 1]), forests_per_round + 1, 1)
}

test "the curves of more species than a byte can label are the plain version's" {
  expect_plain_columns(258, 1032, pairs_of([0, 16, each(254, 255, 256)]), 1, 1)
}

// Makes a census like a real one: 100 m by 80 m, with 22 species that each have a clump.
fn woodlot(edit rng: random.Rng) -> Census {
  var text = "species,x,y\n"
  for species in 0..22 {
    (x, y) = (rng.between(0, 10_000), rng.between(0, 8000))
    for stem in 0..25 + 200 / (species + 1) {
      spread = if stem % 2 == 0 { 2000 } else { 40_000 }
      (across, along) = ((x + rng.below(spread)) % 10_001, (y + rng.below(spread)) % 8001)
      text.add("s{species},{plot.in_meters(across)},{plot.in_meters(along)}\n")
    }
  }

  census.parse(text, Plot { width: 10_000, height: 8000 })
}

test "the curves of an ordinary run, with 25 distances and over 1,000 stems, are the plain version's" {
  seed = each(0..8)
  var rng = random.new(seed)
  stand = woodlot(edit rng)
  radii: Radii = List.filled_by(25, k => plot.Centimeters(100 * (k + 1)))
  wanted = pairs_of([0, rng.between(1, 15), rng.between(16, 20), 21])
  forests = measure(stand, Layout.new(stand.plot, stand.points, radii), wanted, 33, seed)
  for pair in wanted {
    // Checking one forest for each count reaches every lane, in far less time.
    for k, column in forests.columns(stand, pair) {
      forest = rng.below(forests.size)
      labels = forest_labels(stand.labels, seed, forest)
      expect F32(column[forest]) == plain_k(stand, labels, pair, radii[k])
    }
  }

  expect forests.columns(stand, wanted[0]).size == 25
}

test "every order of the labels is about as likely, and the seed changes them" {
  var seen = Map<List<Label>, Int>()
  for forest in 1..=6000 { seen.increment(forest_labels([Label(0), 1, 2], 1, forest)) }
  expect seen.size == 6 and seen.all((_, times) => 900 <= times <= 1100)

  labels = List.filled_by(20, label => Label(label))
  expect forest_labels(labels, 1, 1) != forest_labels(labels, 2, 1)
}
