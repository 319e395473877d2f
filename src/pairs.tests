import random
import ./chance
import ./plain
import ./stands { Stand }

const square = Plot { width: 1000, height: 1000 }

fn count_one(points: [Point], labels: List<Label>, radii: Radii) -> Counts {
  count(Layout.new(square, points, radii), labels, 2)
}

test "a stem never counts itself, but counts another at the same place" {
  // This stem is inner at 500, and on the rim at 100.
  place = Point { x: each(100, 500), y: 500 }
  expect count_one([place], [0], [100, 200]).pairs(0, 0, 0) == 0
  expect count_one([place, place], [0, 0], [100, 200]).pairs(0, 0, 0) == 2
}

test "a stem near an edge is a neighbor at distances where it's no center" {
  counts = count_one([Point { x: 150, y: 500 }, Point { x: 250, y: 500 }], [0, 1], [99, 100, 200])
  expect [0, 1, 2].map(k => counts.centers(0, k)) == [1, 1, 0]
  expect [0, 1, 2].map(k => counts.pairs(0, 1, k)) == [0, 1, 0]
  expect [0, 1, 2].map(k => counts.pairs(1, 0, k)) == [0, 1, 1]
}

fn expect_plain_counts(layout: Layout, forests: [List<Label>], species: Size, capacity: u32) {
  for labels in forests {
    counts = count(layout, labels, species, capacity)
    for k, radius in layout.radii {
      for a in 0..species {
        centers = plain.centers(layout.plot, layout.points, labels, a, radius)
        expect counts.centers(a, k) == centers.size
        for b in 0..species {
          expect counts.pairs(a, b, k) == plain.pairs(layout.points, labels, centers, b, radius)
        }
      }
    }
  }
}

type Few = Int where 1 <= it <= 3

test "one forest's counts are the plain version's" (
  stand: Stand,
  species: Few,
  fills_tallies: Bool,
  seed: u32,
) {
  var rng = random.new(seed)
  (layout, stems) = (stand.layout(edit rng), stand.stems)
  forests = List.filled_by(2, _ => List.filled_by(stems, _ => Label(rng.below(species))))
  capacity = if fills_tallies { u32(stems) } else { u32.max_value() }
  expect_plain_counts(layout, forests, species, capacity)
}

test "a dense stand, with many tiles in a strip, has the plain version's counts" {
  var rng = random.new(1)
  layout = stands.dense(each([5, 50, 200, 400], [100, 200, 300, 400]), edit rng)
  labels = List.filled_by(layout.points.size, _ => Label(rng.below(2)))
  expect_plain_counts(layout, [labels], 2, each(u32(600), u32.max_value()))
}

test "pooled counts are the plain version's, and leave out the other species" (
  stand: Stand,
  seed: u32,
) {
  var rng = random.new(seed)
  layout = stand.layout(edit rng)
  labels = List.filled_by(stand.stems, _ => Label(rng.below(4)))
  cells = List.filled_by(stand.distances * pairs_among(2), cell => u32(cell))
  pooled = packed.Packed.new([count_pooled(layout, labels, 1, 2)], cells, stand.distances)
  var rows = List.filled(stand.distances, [0; packed.batch_size])
  for (a, b) in [(1, 1), (1, 2), (2, 2)] {
    pooled.running_sums(pair_number(a - 1, b - 1), edit rows)
    for k, radius in layout.radii {
      expect rows[k][0] == Set.of([(a, b), (b, a)]).keys().sum(((center, neighbor)) => {
        centers = plain.centers(layout.plot, layout.points, labels, center, radius)
        plain.pairs(layout.points, labels, centers, neighbor, radius)
      })
    }
  }
}

test "circles that have the same centers as the next have the plain version's counts" (seed: u32) {
  var rng = random.new(seed)
  points = List.filled_by(12, _ => Point { x: rng.between(0, 1000), y: rng.between(0, 1000) })
  labels = List.filled_by(points.size, _ => Label(rng.below(2)))
  layout = Layout.new(square, points, List.filled_by(20, k => plot.Centimeters(20 * (k + 1))))
  expect_plain_counts(layout, [labels], 2, each(u32(3), u32.max_value()))
}

test "patches have the plain version's counts, however wide the gap between them" (
  gap: (u8, u8),
  is_even: Bool,
  seed: u32,
) {
  var rng = random.new(seed)
  points = List.filled_by(400, stem => Point {
    x: rng.between(0, 10) + stem % 2 * (10 + Int(gap.0)),
    y: rng.between(50, 60) + stem % 3 * (10 + Int(gap.1)),
  })

  labels = List.filled_by(points.size, _ => Label(rng.below(2)))
  layout = Layout.new(square, points, if is_even { [10, 20, 30] } else { [5, 30] })
  expect_plain_counts(layout, [labels], 2, u32.max_value())
}

// Returns how many distances it takes to find every inner stem's neighbors within 5 m.
fn distances_measured(plot: Plot, points: [Point]) -> Int {
  counter = Counter.new(Layout.new(plot, points, [500]), points.map(_ => Label(0)), 0, 1)
  search = Search { from: counter.inner, among: counter.inner, circle: 0 }
  var finds = Finds.new(1)
  finds.search(search, counter.inner_centers.get(0))
  finds.cells().size
}

type Stretch = Int where 1 <= it <= 1000

test "empty ground adds little work, wherever the maps and a stray stem lie in it" (
  stretch: (Stretch, Stretch),
  has_second_map: Bool,
  has_stray: Bool,
  seed: u32,
) {
  side = 10_000
  long = Plot { width: side * stretch.0, height: side * stretch.1 }
  var rng = random.new(seed)
  stems = List.filled_by(3000, _ => Point { x: rng.between(0, side), y: rng.between(0, side) })
  shifts = [1, 2, 3].map(forest => chance.shift(long, seed, forest))
  slid = List.filled_by(stems.size, stem => {
    map = if has_stray and stem == 0 { 2 } else if has_second_map { stem % 2 } else { 0 }
    chance.slid(long, stems[stem], shifts[map])
  })

  expect distances_measured(long, slid)
    < 5 * distances_measured(Plot { width: side, height: side }, stems)
}
